// A player for tests that need whole crossings.
import random { Rng }
import ./best_route
import ./journey { Journey, Move }
import ./rumors { ReportId }
import ./world { World }

// A lucky player takes the best route, and so sits at all six fires. A reckless one seldom arrives.
pub type Luck = lucky | reckless

// The moves of a crossing up to its journal, with each evening spent at random.
pub fn wander(world: World, luck: Luck, whim: Int) -> List<Move> {
  route = best_route.find(world.terrain) else panic("every crossing can be made")
  var rng = random.new(whim), journey = Journey(world), moves = List<Move>()
  var hunches = random.new(whim + 1)
  while journey.phase == :camp {
    for _ in 0..rng.between(4, 18) {
      move = evening_move(edit rng, journey)
      if journey.play(move) { moves.push(move) }
      if hunch(edit hunches, journey) is some(next) and journey.play(next) { moves.push(next) }
    }

    camp = journey.wagon.camp
    leg = match luck {
      :lucky => route.legs[camp.stage]
      :reckless => rng.choice(camp.legs()) else panic("every camp has a way on")
    }

    expect journey.play(:sail(leg.to)) and journey.play(:go_on)
    moves.extend([:sail(leg.to), :go_on])
  }

  moves
}

fn some_voice(edit rng: Rng, journey: Journey) -> ReportId {
  topics = journey.wagon.camp.topics()
  voices = journey.notebook.heard.filter(id => topics.has(journey.world.rumors.reports[id].topic))
  rng.choice(voices) else panic("something is always overheard")
}

fn hunch(edit rng: Rng, journey: Journey) -> Move? {
  match rng.below(6) {
    0 => :believe(some_voice(edit rng, journey), rng.chance(0.8))
    1 | 2 => :be_wary(try rng.choice(journey.world.cast)?.name, rng.chance(0.7))
    else => none
  }
}

fn evening_move(edit rng: Rng, journey: Journey) -> Move {
  topics = journey.wagon.camp.topics()
  voice = some_voice(edit rng, journey)
  match rng.below(10) {
    0..=2 => :ask(topics[rng.below(topics.size)])
    3..=7 => :trace(voice)
    8 => :doubt(voice, rng.chance(0.8))
    else => :mend
  }
}

// Plays whole crossings in three ways, to check that the game rewards what it's about.
import ./chart { Topic }
import ./journey { Journey }
import ./notebook { Witness }
import ./travelers
import ./world { World }

type Style = incurious | credulous | skeptical

fn is_sound(journey: Journey, witness: Witness) -> Bool {
  report = journey.world.rumors.reports[witness.source]
  journey.notebook.traced.has(witness.source)
    and report.basis is :own(origin)
    and origin.as_told() == :close
    and not travelers.profits(report.teller.trade, report.topic.subject(), report.condition)
}

// Traces voices until one leads to a close look by someone with nothing to gain, and then doubts
// all who disagree.
fn cross_examine(edit journey: Journey, topic: Topic) {
  for voice in journey.world.talk(journey.wagon.camp, topic) {
    _ = journey.play(:trace(voice))
    witnesses = journey.witnesses().filter(witness => witness.topic == topic)
    sound = witnesses.first_where(witness => is_sound(journey, witness)) else continue
    for witness in witnesses {
      _ = journey.play(:doubt(witness.voices[0], witness.condition != sound.condition))
    }

    return
  }
}

fn spend_evening(edit journey: Journey, style: Style) {
  if journey.wagon.hull <= 2 { _ = journey.play(:mend) }
  if style == :incurious { return }

  loop {
    if style == :skeptical {
      cross_examine(edit journey, copy journey.asked[journey.asked.size - 1])
    }

    favorite = journey.advice() else return
    topics = favorite.topics() + journey.wagon.camp.topics()
    next = topics.first_where(topic => journey.allows(:ask(topic))) else return
    _ = journey.play(:ask(next))
  }
}

fn arrives_in_time(world: World, style: Style) -> Bool {
  var journey = Journey(world)
  while journey.phase == :camp {
    spend_evening(edit journey, style)
    leg = journey.advice() else panic("every camp has a way on")
    expect journey.play(:sail(leg.to)) and journey.play(:go_on)
  }

  journey.wagon.ending == :in_time
}

test "asking beats not asking, and checking sources beats counting voices" {
  set_time_limit(120s)
  worlds = List.filled_by(150, i => world.generate(i + 1))
  wins = Style.all.map(style => worlds.count(world => arrives_in_time(world, style)))
  expect wins[0] + 20 < wins[1] and wins[1] + 20 < wins[2]
}

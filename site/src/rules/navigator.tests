import ./chart { Camp, Condition }
import ./journey { Journey, Move }
import ./travelers { Name }
import ./world { Seed }

const north = Leg { from: :gull_stones, to: :old_anchor }
const south = Leg { from: :gull_stones, to: :three_poles }
const sound = Wagon { camp: :gull_stones }

fn says(topic: Topic, condition: Condition, voices: Int = 1) -> Witness {
  Witness { source: 0, topic, condition, voices: List.filled(voices, Size(0)), is_doubted: false }
}

test "two quiet witnesses outweigh one with three voices" {
  witnesses = [
    says(:crust(north), :good, voices: 3),
    says(:crust(north), :bad),
    says(:crust(north), :bad),
  ]
  expect tally(witnesses, :crust(north)) == Tally { good: 1, bad: 2 }
  expect recommend(witnesses, sound) == south
}

test "a doubted witness isn't counted" {
  warning = says(:wind(north), :bad)
  expect recommend([warning], sound) == south
  expect recommend([Witness { ..warning, is_doubted: true }], sound) == north
}

test "a thirsty crew is sent over soft crust to a well, unless that would wreck the wagon" {
  witnesses = [says(:crust(north), :bad), says(:well(:old_anchor), :good)]
  expect recommend(witnesses, sound) == south
  expect recommend(witnesses, Wagon { ..sound, water: 3 }) == north
  expect recommend(witnesses, Wagon { ..sound, water: 3, hull: 2 }) == south
}

test "a leg that all call bad never beats one that all call good" (
  water: wagon.Water,
  hull: wagon.Hull,
) {
  witnesses =
    north.topics().map(topic => says(topic, :bad)) + south.topics().map(topic => says(topic, :good))
  expect recommend(witnesses, Wagon { ..sound, water, hull }) == south
}

// The danger from each chance of trouble, worked out by hand for each state of the stores.
fn danger_by_hand(stores: Wagon, to: Camp, soft: Int, dead: Int, dry: Int) -> Int {
  (firm, fair) = (100 - soft, 100 - dead)
  refilled = if to.is_harbor() { 100 } else { 100 - dry }

  // The chance in 10,000 that the water lasts, by the casks that are left after any digging.
  lasts = [0, fair * refilled, fair * 100 + dead * refilled, 10_000, 10_000, 10_000]
  dug_out = if stores.hull > 2 { soft * lasts[stores.water - 1] } else { 0 }
  (1_000_000 - firm * lasts[stores.water] - dug_out) / 10_000
}

// Witnesses for good and for bad, and the chance of trouble that they come to.
const sample_counts = [(0, 0, 50), (1, 0, 33), (1, 3, 66), (2, 3, 57), (5, 0, 14), (0, 5, 85)]

fn crowd(topic: Topic, good: Int, bad: Int) -> List<Witness> {
  List.filled(good, says(topic, :good)) + List.filled(bad, says(topic, :bad))
}

test "a leg's danger is the chance of wreck or thirst, whatever the stores and however late" {
  leg = each(north, Leg { from: :low_beacon, to: :reedmouth })
  stores = Wagon { camp: leg.from, water: each(1..=5), hull: each(1..=4), days: each(1, 9) }
  for (firm, soft, crust_fear) in sample_counts {
    for (fair, dead, wind_fear) in sample_counts {
      for (sweet, dry, well_fear) in sample_counts {
        witnesses = crowd(:crust(leg), firm, soft)
          + crowd(:wind(leg), fair, dead)
          + crowd(:well(leg.to), sweet, dry)
        expect danger(witnesses, stores, leg)
          == danger_by_hand(stores, leg.to, crust_fear, wind_fear, well_fear)
      }
    }
  }
}

// Sails a route with no questions asked, and then makes these moves at its last camp. Returns the
// danger of each leg out of there, from north to south, and where she'd make for.
fn outlook(number: Seed, route: [Camp], moves: [Move]) -> (List<Int>, Camp?) {
  var journey = Journey(world.generate(number))
  for camp in route { expect journey.play(:sail(camp)) and journey.play(:go_on) }
  for move in moves { expect journey.play(move) }

  dangers = journey.wagon.camp.legs().map(leg => danger(journey.witnesses(), journey.wagon, leg))
  (dangers, journey.advice()?.to)
}

test "a mended timber brings back a leg that she had set aside" {
  ask: Move = :ask(:well(:three_poles))
  expect outlook(107, [:tin_chapel], [ask]) == ([66, 50], :glass_hollow)
  expect outlook(107, [:tin_chapel], [ask, :mend]) == ([4, 12], :three_poles)
}

test "a leg that's six points above the least danger is set aside, though its risk is the least" {
  expect outlook(8, [:gull_stones], south.topics().map(topic => Move.ask(topic)))
    == ([58, 64], :old_anchor)
}

test "a leg that's five points above the least danger can still be picked" {
  moves: List<Move> = [
    :ask(:crust(Leg { from: :widows_cairn, to: :old_anchor })),
    :ask(:wind(Leg { from: :widows_cairn, to: :glass_hollow })),
  ]
  expect outlook(104, [:widows_cairn], moves) == ([33, 50, 28], :old_anchor)
}

test "she picks the less dangerous leg when the risks are equal, and when both look fatal" {
  legs = Camp.tin_chapel.legs()
  expect outlook(4, [:tin_chapel], [:ask(:wind(legs[0])), :ask(:wind(legs[1]))])
    == ([57, 50], :glass_hollow)
  expect outlook(4, [:tin_chapel], [:ask(:crust(legs[1]))]) == ([57, 66], :three_poles)
}

test "a doubted witness adds nothing to the danger" {
  leg = Leg { from: :three_poles, to: :whalebone }
  route: List<Camp> = [:gull_stones, :three_poles]
  world = world.generate(1)
  odo = world.talk(leg.from, :wind(leg))
      .first_where(id => world.rumors.reports[id].teller.name == :odo)
    else panic("Odo speaks of that wind")
  expect outlook(1, route, [:ask(:crust(leg))]) == ([85, 87, 87], :whalebone)
  expect outlook(1, route, [:ask(:crust(leg)), :doubt(odo, true)]) == ([83, 87, 87], :whalebone)
}

fn believe(number: Seed, name: Name, leg: Leg) -> Move {
  world = world.generate(number)
  voice = world.talk(leg.from, :crust(leg))
      .first_where(id => world.rumors.reports[id].teller.name == name)
    else panic("they speak of that crust")
  :believe(voice, true)
}

test "a believed witness sets the risk, however many say otherwise" {
  leg = Leg { from: :last_grass, to: :tin_chapel }
  (name, expected) = each((Name.emeka, 165), (Name.quill, 435))
  var journey = Journey(world.generate(93))
  expect journey.play(believe(93, name, leg))
  expect leg.from.legs().map(other => risk(journey.witnesses(), journey.wagon, other))
    == [300, 300, expected]
}

test "a believed witness sets the danger too" {
  legs = Camp.tin_chapel.legs()
  ask: Move = :ask(:crust(legs[1]))
  (anselm, vikram) = (believe(4, :anselm, legs[1]), believe(4, :vikram, legs[1]))
  expect outlook(4, [:tin_chapel], [ask, anselm]) == ([57, 5], :glass_hollow)
  expect outlook(4, [:tin_chapel], [ask, anselm, vikram]) == ([57, 95], :three_poles)
  expect outlook(4, [:tin_chapel], [ask, vikram, believe(4, :dunya, legs[0])])
    == ([95, 95], :three_poles)
}

test "troubles can be fatal together, but a late arrival on the last cask isn't" {
  (calm, dry) = (says(:wind(north), :bad), says(:well(north.to), :bad))
  thirsty = Wagon { ..sound, water: 2, days: 8 }
  expect warning([calm, dry], thirsty, north) == :fatal
  expect warning([calm], thirsty, north) is none and warning([dry], thirsty, north) is none

  last = Leg { from: :low_beacon, to: :reedmouth }
  expect warning([says(:wind(last), :bad)], Wagon { ..thirsty, camp: last.from }, last) is none
}

test "she warns of being late just when the troubles that she counts outrun the days to spare" {
  leg = chart.all_legs()[each(0..chart.all_legs().size)]
  for spare in -1..=2 {
    wagon = Wagon { camp: leg.from, days: 2 + leg.from.stage - spare }
    for troubles in 0..=2 {
      counted = [says(:wind(leg), :bad), says(:crust(leg), :bad)]
      expect (warning(counted[..troubles], wagon, leg) == :late) == (0 <= spare < troubles)
    }
  }
}

expect recommend([], Wagon { camp: :reedmouth }) is none
expect Tally { good: 0, bad: 0 }.majority() == :unknown
expect Tally { good: 2, bad: 2 }.majority() == :disputed
expect Tally { good: 1, bad: 2 }.majority() == :bad

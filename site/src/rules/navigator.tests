import ./chart { Condition }

const north = Leg { from: :gull_stones, to: :old_anchor }
const south = Leg { from: :gull_stones, to: :three_poles }
const sound = Wagon { camp: :gull_stones }

fn says(topic: Topic, condition: Condition, voices: Int = 1) -> Witness {
  Witness { source: 0, topic, condition, voices: List.filled(voices, Size(0)), is_doubted: false }
}

test "two quiet witnesses outweigh one with three voices" {
  witnesses = [
    says(:crust(north), :good, voices: 3),
    says(:crust(north), :bad),
    says(:crust(north), :bad),
  ]
  expect tally(witnesses, :crust(north)) == Tally { good: 1, bad: 2 }
  expect recommend(witnesses, sound) == south
}

test "a doubted witness isn't counted" {
  warning = says(:wind(north), :bad)
  expect recommend([warning], sound) == south
  expect recommend([Witness { ..warning, is_doubted: true }], sound) == north
}

test "a thirsty crew is sent over soft crust to a well, unless that would wreck the wagon" {
  witnesses = [says(:crust(north), :bad), says(:well(:old_anchor), :good)]
  expect recommend(witnesses, sound) == south
  expect recommend(witnesses, Wagon { ..sound, water: 3 }) == north
  expect recommend(witnesses, Wagon { ..sound, water: 3, hull: 2 }) == south
}

test "a leg that all call bad never beats one that all call good" (
  water: wagon.Water,
  hull: wagon.Hull,
) {
  witnesses =
    north.topics().map(topic => says(topic, :bad)) + south.topics().map(topic => says(topic, :good))
  expect recommend(witnesses, Wagon { ..sound, water, hull }) == south
}

expect recommend([], Wagon { camp: :reedmouth }) is none
expect Tally { good: 0, bad: 0 }.belief() == :unknown
expect Tally { good: 2, bad: 2 }.belief() == :disputed
expect Tally { good: 1, bad: 2 }.belief() == :bad

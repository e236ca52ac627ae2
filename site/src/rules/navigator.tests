import ./chart { Condition }

const north = Leg { from: :gull_stones, to: :old_anchor }
const south = Leg { from: :gull_stones, to: :three_poles }
const sound = Wagon { camp: :gull_stones }

fn says(topic: Topic, condition: Condition, voices: Int = 1) -> Witness {
  Witness { source: 0, topic, condition, voices: List.filled(voices, Size(0)), is_doubted: false }
}

test "two quiet witnesses outweigh one with three voices" {
  witnesses = [
    says(:crust(north), :good, voices: 3),
    says(:crust(north), :bad),
    says(:crust(north), :bad),
  ]
  expect tally(witnesses, :crust(north)) == Tally { good: 1, bad: 2 }
  expect recommend(witnesses, sound) == south
}

test "a doubted witness isn't counted" {
  warning = says(:wind(north), :bad)
  expect recommend([warning], sound) == south
  expect recommend([Witness { ..warning, is_doubted: true }], sound) == north
}

test "a thirsty crew is sent over soft crust to a well, unless that would wreck the wagon" {
  witnesses = [says(:crust(north), :bad), says(:well(:old_anchor), :good)]
  expect recommend(witnesses, sound) == south
  expect recommend(witnesses, Wagon { ..sound, water: 3 }) == north
  expect recommend(witnesses, Wagon { ..sound, water: 3, hull: 2 }) == south
}

test "a leg that all call bad never beats one that all call good" (
  water: wagon.Water,
  hull: wagon.Hull,
) {
  witnesses =
    north.topics().map(topic => says(topic, :bad)) + south.topics().map(topic => says(topic, :good))
  expect recommend(witnesses, Wagon { ..sound, water, hull }) == south
}

// The danger from each chance of trouble, worked out by hand for each state of the stores.
fn danger_by_hand(stores: Wagon, to: chart.Camp, soft: Int, dead: Int, dry: Int) -> Int {
  (firm, fair) = (100 - soft, 100 - dead)
  refilled = if to.is_harbor() { 100 } else { 100 - dry }

  // The chance in 10,000 that the water lasts, by the casks that are left after any digging.
  lasts = [0, fair * refilled, fair * 100 + dead * refilled, 10_000, 10_000, 10_000]
  dug_out = if stores.hull > 2 { soft * lasts[stores.water - 1] } else { 0 }
  (1_000_000 - firm * lasts[stores.water] - dug_out) / 10_000
}

// Witnesses for good and for bad, and the chance of trouble that they come to.
const sample_counts = [(0, 0, 50), (1, 0, 33), (1, 3, 66), (2, 3, 57), (5, 0, 14), (0, 5, 85)]

fn crowd(topic: Topic, good: Int, bad: Int) -> List<Witness> {
  List.filled(good, says(topic, :good)) + List.filled(bad, says(topic, :bad))
}

test "a leg's danger is the chance of wreck or thirst, whatever the stores and however late" {
  leg = each(north, Leg { from: :low_beacon, to: :reedmouth })
  stores = Wagon { camp: leg.from, water: each(1..=5), hull: each(1..=4), days: each(1, 9) }
  for (firm, soft, crust_fear) in sample_counts {
    for (fair, dead, wind_fear) in sample_counts {
      for (sweet, dry, well_fear) in sample_counts {
        witnesses = crowd(:crust(leg), firm, soft)
          + crowd(:wind(leg), fair, dead)
          + crowd(:well(leg.to), sweet, dry)
        expect danger(witnesses, stores, leg)
          == danger_by_hand(stores, leg.to, crust_fear, wind_fear, well_fear)
      }
    }
  }
}

expect recommend([], Wagon { camp: :reedmouth }) is none
expect Tally { good: 0, bad: 0 }.belief() == :unknown
expect Tally { good: 2, bad: 2 }.belief() == :disputed
expect Tally { good: 1, bad: 2 }.belief() == :bad

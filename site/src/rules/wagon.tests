const clear = Going { crust: :good, wind: :good, well: :good }
const dire = Going { crust: :bad, wind: :bad, well: :bad }

test "a clear leg takes a day, and the well fills only the casks that are empty" {
  expect Wagon {}.after(:tin_chapel, clear) == Wagon { camp: :tin_chapel, water: 5, days: 1 }
  expect Wagon { water: 2 }.after(:tin_chapel, clear).water == 3
}

test "soft crust and a calm each cost a day, and only the crust costs timbers" {
  expect Wagon {}.after(:tin_chapel, dire)
    == Wagon { camp: :tin_chapel, water: 2, hull: 2, days: 3 }
  becalmed = Wagon {}.after(:tin_chapel, Going { ..dire, crust: :good })
  expect becalmed == Wagon { camp: :tin_chapel, water: 3, hull: 4, days: 2 }
}

test "the last cask is enough, but a well that's out of reach saves nobody" {
  expect Wagon { water: 1 }.after(:tin_chapel, clear).ending is none
  parched = Wagon { water: 1 }.after(:tin_chapel, Going { ..clear, wind: :bad })
  expect parched == Wagon { camp: :last_grass, water: 0, days: 2, ending: :parched }
}

test "soft crust wrecks a wagon with two timbers, even in sight of the harbor" {
  expect Wagon { hull: 2 }.after(:reedmouth, dire).ending == :wrecked
  expect Wagon { hull: 3 }.after(:reedmouth, dire).ending == :in_time
}

test "the eighth day is in time, and the ninth is late" {
  expect Wagon { days: 7 }.after(:reedmouth, clear).ending == :in_time
  expect Wagon { days: 8 }.after(:reedmouth, clear).ending == :late
}

test "reaching a dry well with empty casks ends the journey there" {
  stranded = Wagon { water: 1 }.after(:tin_chapel, Going { ..clear, well: :bad })
  expect stranded == Wagon { camp: :tin_chapel, water: 0, days: 1, ending: :parched }
}

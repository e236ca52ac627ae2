test "interleaved stories each lead back to their own beginning" {
  odo = Traveler { name: :odo, trade: :inn_tout }
  wren = Traveler { name: :wren, trade: :pilgrim }
  var rumors = Rumors()
  lie = rumors.start(odo, :well(:whalebone), :good, :lie)
  sighting = rumors.start(wren, :well(:whalebone), :bad, :sighting(:from_afar))
  second = rumors.pass_on(lie, Traveler { name: :kesi, trade: :tinker })
  other = rumors.pass_on(sighting, Traveler { name: :ulla, trade: :racer })
  third = rumors.pass_on(second, Traveler { name: :zeno, trade: :midwife }, with_history: false)

  expect rumors.root(third) == lie and rumors.origin(third) == :lie
  expect rumors.root(other) == sighting and rumors.origin(other) == :sighting(:from_afar)
  expect rumors.reports[third].condition == :good
}

expect Origin.lie.as_told() == :close

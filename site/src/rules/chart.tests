test "every camp short of the far shore offers a choice" {
  for camp in Camp.all {
    expected = if camp.is_harbor() { 0 } else if camp.lane == 1 { 3 } else { 2 }
    expect camp.legs().size == expected
  }
}

expect Camp.gull_stones.legs().map(leg => leg.to) == [:old_anchor, :three_poles]
expect Camp.low_beacon.topics().map(topic => topic.subject()) == [:crust, :wind, :crust, :wind]

// There are 38 legs, each with its crust and its wind, and 15 wells.
expect all_topics().size == 38 * 2 + 15

import ./chart

test "the best route follows the only lane that has wind" {
  calms = chart.all_topics().filter(topic => topic is :wind(leg) and leg.to.lane != 2)
  route = find(Terrain(calms)) else panic("the south lane is clear")
  expect route.days == 6
  expect route.legs.map(leg => leg.to)
    == [:tin_chapel, :glass_hollow, :pink_pans, :cactus_isle, :low_beacon, :reedmouth]
}

test "there's no route if every well is dry" {
  expect find(Terrain(chart.all_topics().filter(topic => topic is :well(_)))) is none
}

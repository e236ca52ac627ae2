import random
import ./chart

test "the best route follows the only lane that has wind" {
  calms = chart.all_topics().filter(topic => topic is :wind(leg) and leg.to.lane != 2)
  route = find(Terrain(calms)) else panic("the south lane is clear")
  expect route.days == 6
  expect route.legs.map(leg => leg.to)
    == [:tin_chapel, :glass_hollow, :pink_pans, :cactus_isle, :low_beacon, :reedmouth]
}

test "there's no route if every well is dry" {
  expect find(Terrain(chart.all_topics().filter(topic => topic is :well(_)))) is none
}

// The days of every arrival in time. A crew that mends repairs all the damage each night.
fn arrivals(ground: Terrain, mends: Bool = false) -> List<Int> {
  var wagons: List<Wagon> = [Wagon {}]
  for _ in 0..chart.last_stage {
    mended = wagons
      .filter(one => one.ending is none)
      .map(one => Wagon { ..one, hull: if mends { wagon.full_hull } else { one.hull } })
    wagons =
      mended.flat_map(one => one.camp.legs().map(leg => one.after(leg.to, ground.going(leg))))
  }

  wagons.filter(one => one.ending == :in_time).map(one => one.days)
}

test "the best route can be sailed in its days, and nobody is faster, even by mending" (seed: u32) {
  var rng = random.new(seed)
  ground = Terrain(chart.all_topics().filter(_ => rng.below(2) == 0))
  expect find(ground)?.days == arrivals(ground).min()

  route = find(ground) else return
  expect route.days == arrivals(ground, mends: true).min()

  var sailed = Wagon {}
  for leg in route.legs {
    expect sailed.ending is none and sailed.camp.legs().has(leg)
    sailed = sailed.after(leg.to, ground.going(leg))
  }

  expect sailed.ending == :in_time and sailed.days == route.days
}

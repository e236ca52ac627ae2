test "a number always gives the same world, and the next number another" {
  expect generate(7) == generate(7)
  expect generate(7).terrain != generate(8).terrain
}

test "lies are false and self-serving, and close looks are right" {
  world = generate(each(1..=12))
  for id, report in world.rumors.reports {
    expect world.cast.has(world.rumors.reports[world.rumors.root(id)].teller)
    is_right = report.condition == world.terrain.condition(report.topic)
    if report.basis == :own(:sighting(:close)) { expect is_right }
    if report.basis == :own(:lie) {
      expect not is_right
      expect travelers.profits(report.teller.trade, report.topic.subject(), report.condition)
    }
  }
}

test "nobody tells two stories about one thing, and every question gets two answers or more" {
  world = generate(each(1, 2, last_seed))
  reports = world.rumors.reports
  expect Set.of(reports.map(report => (report.teller.name, report.topic))).size == reports.size
  expect Set.of(world.cast.map(traveler => traveler.name)).size == 12
  expect best_route.find(world.terrain) is not none
  for camp in Camp.all {
    for topic in camp.topics() { expect world.talk(camp, topic).size >= 2 }
  }
}

test "a world has plenty of each kind of wrong report, but more that are right" {
  world = generate(each(1..=4))
  verdicts = List.filled_by(world.rumors.reports.size, id => world.verdict(id))
  for verdict in Verdict.all { expect verdicts.count(other => other == verdict) >= 20 }
  expect verdicts.count(verdict => verdict == :right) * 2 > verdicts.size
}

const first_world = world.generate(1)

fn unasked(journey: Journey) -> List<Topic> {
  journey.wagon.camp.topics().filter(topic => not journey.asked.has(topic))
}

test "one topic is overheard for nothing, and a question can't be paid for twice" {
  var journey = Journey(first_world)
  expect journey.asked.size == 1 and journey.minutes_left == 240
  topic = unasked(journey)[0]
  expect journey.play(:ask(topic)) and not journey.play(:ask(topic))
  voice = journey.notebook.heard[0]
  expect journey.play(:trace(voice)) and not journey.play(:trace(voice))
  expect journey.minutes_left == 195
}

test "the last quarter of an hour buys a source but not a question, and doubt is free" {
  var journey = Journey(first_world)
  expect journey.play(:trace(journey.notebook.heard[0]))
  for topic in unasked(journey).first_items(7) { expect journey.play(:ask(topic)) }
  expect not journey.play(:ask(unasked(journey)[0]))
  voice = journey.notebook.heard.last() else panic("much was heard")
  expect journey.play(:trace(voice)) and journey.minutes_left == 0
  expect journey.play(:believe(voice, true))
  expect journey.play(:doubt(voice, true)) and journey.play(:sail(:tin_chapel))
}

test "only tonight's company can be questioned, and only about the legs ahead" {
  var journey = Journey(first_world)
  voice = journey.notebook.heard[0]
  expect not journey.play(:ask(:well(:whalebone))) and not journey.play(:sail(:whalebone))
  expect not journey.play(:trace(1_000_000)) and not journey.play(:mend)
  expect journey.play(:sail(:tin_chapel)) and not journey.play(:sail(:glass_hollow))
  expect journey.play(:go_on) and not journey.play(:go_on)
  expect not journey.play(:trace(voice))
  expect not journey.play(:believe(voice, true))
}

test "the crew can be wary only in camp, of someone they know of who has a motive" {
  var journey = Journey(world.generate(14))
  expect not journey.play(:be_wary(:zeno, true)) and not journey.play(:be_wary(:caspar, true))
  for voice in copy journey.notebook.heard { _ = journey.play(:trace(voice)) }
  expect journey.play(:be_wary(:caspar, true))
  expect journey.play(:sail(:tin_chapel)) and not journey.play(:be_wary(:caspar, false))
}

test "a leg goes the same way whatever was asked, traced or doubted" (picks: [u8]) {
  to = each(Camp.gull_stones, Camp.widows_cairn, Camp.tin_chapel)
  var journey = Journey(first_world)
  for pick in picks.first_items(12) {
    voice = journey.notebook.heard[Int(pick) % journey.notebook.heard.size]
    topic = journey.wagon.camp.topics()[Int(pick) / 3 % 9]
    moves: List<Move> = [:ask(topic), :trace(voice), :doubt(voice, true)]
    _ = journey.play(moves[pick % 3])
  }

  expect journey.play(:sail(to))
  expect journey.wagon == replay(first_world, [:sail(to)]).wagon
}

test "the advice is the same on any terrain, so it gives nothing away" {
  other = World { ..first_world, terrain: world.generate(each(2..8)).terrain }
  expect Journey(other).advice() == Journey(first_world).advice()
}

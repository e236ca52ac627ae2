// proofs/secrets.stet starts from two crossings that look alike. This builds such a pair, by
// playing the same moves in two worlds, and also compares the order of the witnesses and the words
// that are said.
import ../words/sources
import ../words/story
import ./book
import ./chart
import ./journey { Journey, replay }
import ./maps
import ./rumors { Origin, Rumors }
import ./terrain { Terrain }
import ./wanderer { Luck, wander }
import ./world { Seed, World }

// The ground is the opposite wherever the wagon hasn't been.
fn other_terrain(journey: Journey) -> Terrain {
  Terrain(chart.all_topics().filter(topic => {
    was_seen = journey.log.any(passage => match topic {
      :crust(leg) | :wind(leg) => leg == passage.leg
      :well(camp) => camp == passage.after.camp
    })

    was_seen == (journey.world.terrain.condition(topic) == :bad)
  }))
}

// Every untraced report has another beginning, traced lies and close looks have changed places, and
// the talk at later fires is the opposite.
fn other_rumors(journey: Journey) -> Rumors {
  var rumors = Rumors()
  for id, report in journey.world.rumors.reports {
    (teller, topic) = (report.teller, report.topic)
    is_ahead = topic.destination().stage > journey.wagon.camp.stage + 1
    condition = if is_ahead { report.condition.opposite() } else { report.condition }
    if journey.notebook.traced.has(id) {
      match report.basis {
        :heard(from, with_history) => rumors.pass_on(from, teller, with_history: with_history)
        :own(origin) => rumors.start(teller, topic, condition, disguised(origin))
      }
    } else if report.basis is :own(_)
        and rumors.reports.last() is some(latest)
        and latest.topic == topic
        and latest.condition == condition {
      rumors.pass_on(id - 1, teller)
    } else {
      origin: Origin = if report.basis == :own(:lie) { :sighting(:from_afar) } else { :lie }
      rumors.start(teller, topic, condition, origin)
    }
  }

  rumors
}

fn disguised(origin: Origin) -> Origin {
  match origin {
    :lie => :sighting(:close)
    :sighting(:close) => :lie
    else => origin
  }
}

fn expect_told_the_same(real: Journey, twin: Journey) {
  (rumors, twin_rumors) = (real.world.rumors, twin.world.rumors)
  witnesses = real.witnesses()
  expect (twin.notebook, twin.asked, twin.wagon) == (real.notebook, real.asked, real.wagon)
  expect (twin.phase, twin.minutes_left) == (real.phase, real.minutes_left)
  expect twin.witnesses() == witnesses
  expect twin.advice() == real.advice()
  expect twin.warning() == real.warning()
  expect maps.working(twin) == maps.working(real)
  expect twin.caught_liars() == real.caught_liars()
  expect book.entries(twin) == book.entries(real)
  for witness in witnesses {
    expect twin.is_exposed(witness) == real.is_exposed(witness)
    expect twin.notebook.account(twin_rumors, witness.source)
      == real.notebook.account(rumors, witness.source)
  }

  for traveler in real.world.cast {
    expect twin.allows(:be_wary(traveler.name, true)) == real.allows(:be_wary(traveler.name, true))
  }

  for id in real.notebook.heard { expect twin.allows(:trace(id)) == real.allows(:trace(id)) }
  for id in real.notebook.traced {
    expect sources.answer(twin_rumors, id) == sources.answer(rumors, id)
  }

  for i, passage in real.log {
    expect story.title(twin.log[i]) == story.title(passage)
    expect story.tell(twin.log[i]) == story.tell(passage)
    expect story.navigators_remark(twin.log[i], witnesses)
      == story.navigators_remark(passage, witnesses)
  }
}

test "after every move, the crew is told the same in a world that differs in all they don't know" {
  set_time_limit(120s)
  seed = Seed(each(1, 2, 3, 58, 4_242, 99_999))
  world = world.generate(seed)
  moves = wander(world, each(Luck.lucky, Luck.reckless), seed)
  var real = Journey(world)
  for played, move in moves {
    other = World { ..world, terrain: other_terrain(real), rumors: other_rumors(real) }
    expect other.terrain != world.terrain and other.rumors != world.rumors
    expect_told_the_same(real, replay(other, moves[..played]))
    expect real.play(move)
  }
}

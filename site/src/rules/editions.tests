// A save is a number and its moves, and friends pass numbers to each other. So these tests hold
// every later version to what the first one did. If one fails, don't just copy in the new answer:
// undo the change, or else give game.stet a new storage key and tell players that numbers have
// changed.
import codec
import sha256
import ./chart { Camp, Topic }
import ./journey { Journey }
import ./rumors { Basis }
import ./world { Seed, World }

// Everything is spelled out here, so that rearranging a type doesn't change a fingerprint.
fn spell_topic(topic: Topic) -> Text {
  match topic {
    :crust(leg) => "crust {leg.from.name} {leg.to.name}"
    :wind(leg) => "wind {leg.from.name} {leg.to.name}"
    :well(camp) => "well {camp.name}"
  }
}

fn spell_basis(basis: Basis) -> Text {
  match basis {
    :own(:lie) => "lie"
    :own(:sighting(sight)) => "saw {sight.name}"
    :heard(from, with_history) => "heard {from} {with_history}"
  }
}

// The reports' order counts, since a saved move names a report by its position.
fn spell_world(world: World) -> List<Text> {
  ground =
    chart.all_topics().map(topic => "{spell_topic(topic)} {world.terrain.condition(topic).name}")
  cast = world.cast.map(traveler => "{traveler.name.name} {traveler.trade.name} {traveler.look}")
  fires = Camp.all.map(camp => world.company(camp).map(sitter => Text(sitter.name.name)).join(" "))
  reports = world.rumors.reports.map(
    report => "{report.teller.name.name} {spell_topic(report.topic)} {report.condition.name} {spell_basis(report.basis)}"
  )

  ground + cast + fires + reports
}

// Tries more than an evening has time for, so that a change to any cost changes what's allowed.
fn spell_crossing(world: World) -> List<Text> {
  var journey = Journey(world), lines = List<Text>()
  while journey.phase == :camp {
    camp = journey.wagon.camp
    lines.push("mend {journey.play(:mend)}")
    for topic in camp.topics() {
      lines.push("ask {spell_topic(topic)} {journey.play(:ask(topic))}")
      voice = world.talk(camp, topic)[0]
      lines.push("trace {voice} {journey.play(:trace(voice))}")
    }

    legs = camp.legs()
    expect journey.play(:sail(legs[camp.stage % legs.size].to)) and journey.play(:go_on)
    stores = journey.wagon
    lines.push("{stores.camp.name} {stores.water} {stores.hull} {stores.days}")
  }

  lines + [Text(journey.wagon.ending?.name else panic("the journal follows an ending"))]
}

fn fingerprint(seeds: [Seed], spell: fn(World) -> List<Text>) -> Text {
  var hash = sha256.Sha256()
  for seed in seeds { hash.add(spell(world.generate(seed)).join("\n")) }

  codec.hex(hash.digest()[..8])
}

// These reach from the first number to near the last, and are enough to notice a chance that has
// moved by a thousandth.
const sample = List.filled_by(200, i => Seed(1 + i * 502))

test "a number gives the world that it gave in the first version" {
  set_time_limit(120s)
  expect fingerprint([58], spell_world) == "54aadcad284588ef"
  expect fingerprint([99_999], spell_world) == "d0a64715165b2e44"
  expect fingerprint(sample, spell_world) == "c656f22b0a3e3984"
}

test "moves do what they did in the first version" {
  set_time_limit(120s)
  expect fingerprint(sample[..60], spell_crossing) == "c44615a54ca93c15"
}

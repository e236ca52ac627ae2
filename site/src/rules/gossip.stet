// Plays out the weeks before the journey, in which people saw things, lied, and passed it all on.
import random { Rng }
import ./chart { Condition, Topic }
import ./dice
import ./rumors { Report, Rumors, Sight }
import ./terrain { Terrain }
import ./travelers { Traveler }

const crook_chance = 0.65
const lie_chance = 0.7
const storm_change_chance = 0.55
const mirage_chance = 0.45
const history_chance = 0.85

// These are in the order of Sight's cases.
const sight_weights = [0.62, 0.19, 0.19]

// What Ilse promises every new captain: a close look is right, and a lie is false and pays.
pub spec fn plays_fair(report: Report, terrain: Terrain) -> Bool {
  is_right = report.condition == terrain.condition(report.topic)
  match report.basis {
    :own(:sighting(:close)) => is_right
    :own(:lie) => not is_right
      and travelers.profits(report.teller.trade, report.topic.subject(), report.condition)
    else => true
  }
}

pub fn spread(edit rng: Rng, terrain: Terrain, cast: [Traveler]) -> Rumors {
  claim every report in result.reports { plays_fair(report, terrain) }

  // A crook is a crook for the whole crossing, so catching one out is worth something later.
  crooks = cast.filter(_ => dice.chance(edit rng, crook_chance))
  var rumors = Rumors()
  for topic in chart.all_topics() {
    invariant every report in rumors.reports { plays_fair(report, terrain) }

    first = rumors.reports.size
    truth = terrain.condition(topic)
    liars = crooks.filter(
      crook => travelers.profits(crook.trade, topic.subject(), truth.opposite())
        and dice.chance(edit rng, lie_chance)
    )
    for liar in liars { rumors.start(liar, topic, truth.opposite(), :lie) }

    var others = cast.filter(traveler => not liars.has(traveler))
    rng.shuffle(edit others)
    lookers = dice.between(edit rng, 3, 4)
    add_sightings(edit rng, edit rumors, others[..lookers], topic, truth)
    pass_around(
      edit rng,
      edit rumors,
      first,
      others[lookers..others.size - dice.between(edit rng, 1, 3)],
    )
  }

  rumors
}

fn add_sightings(
  edit rng: Rng,
  edit rumors: Rumors,
  lookers: [Traveler],
  topic: Topic,
  truth: Condition,
) {
  claim every report in rumors.reports {
    (old rumors).reports.has(report)
      or report.basis is :own(:sighting(:from_afar | :before_storm))
      or (report.basis == :own(:sighting(:close))
        and report.topic == topic
        and report.condition == truth)
  }

  has_changed = dice.chance(edit rng, storm_change_chance)
  for looker in lookers {
    sight = Sight.all[dice.weighted(edit rng, sight_weights)]
    is_wrong = match sight {
      :close => false
      :from_afar => dice.chance(edit rng, mirage_chance)
      :before_storm => has_changed
    }

    rumors.start(looker, topic, if is_wrong { truth.opposite() } else { truth }, :sighting(sight))
  }
}

// Each hearer picks up one of the reports from `first` on. A story that has been repeated is the
// likeliest to be repeated again, so one stranger's word often drowns out the rest.
fn pass_around(edit rng: Rng, edit rumors: Rumors, first: Size, hearers: [Traveler]) {
  claim every report in rumors.reports {
    (old rumors).reports.has(report) or report.basis is :heard(_, _)
  }

  for hearer in hearers {
    weights = rumors.reports[first..].map(report => match report.basis {
      :own(:sighting(:close)) => 1.0
      :own(:sighting(_)) => 2.0
      :own(:lie) => 2.5
      :heard(_, _) => 5.0
    })

    chosen = dice.weighted(edit rng, weights)
    rumors.pass_on(first + chosen, hearer, with_history: dice.chance(edit rng, history_chance))
  }
}

// What each map shows. A topic that isn't on a map is unknown.
import ./chart { Condition, Topic }
import ./journey { Journey }
import ./navigator { Reading, certain }
import ./terrain { Terrain }

pub type Readings = Map<Topic, Reading>

// The salt by the navigator's count alone.
pub fn rumored(journey: Journey) -> Readings {
  claim every topic: Topic { result.has(topic) == journey.asked.has(topic) }
  claim every topic in journey.asked {
    result.get(topic)
      == navigator.majority_by_sources(journey.notebook, journey.world.rumors, topic)
  }

  witnesses = journey.witnesses()
  Map.of(journey.asked, topic => (topic, navigator.tally(witnesses, topic).majority()))
}

// What the navigator steers by, corrected wherever the wagon has been.
pub fn working(journey: Journey) -> Readings {
  claim every topic: Topic {
    result.get(topic)
      == if journey.has_seen(topic) {
        some(certain(journey.world.terrain.condition(topic)))
      } else if journey.asked.has(topic) {
        some(navigator.outlook_by_sources(journey.notebook, journey.world.rumors, topic))
      } else {
        none
      }
  }

  witnesses = journey.witnesses()
  var readings =
    Map.of(journey.asked, topic => (topic, navigator.tally(witnesses, topic).outlook()))
  spec told = readings
  seen = journey.log.flat_map(passage => passage.seen())
  prove every topic: Topic { seen.has(topic) == journey.has_seen(topic) }

  for at, topic in seen {
    invariant every other: Topic {
      readings.get(other)
        == if seen[..at].has(other) {
          some(certain(journey.world.terrain.condition(other)))
        } else {
          told.get(other)
        }
    }

    readings[topic] = certain(journey.world.terrain.condition(topic))
  }

  readings
}

pub fn actual(terrain: Terrain) -> Readings {
  claim every topic in chart.all_topics() { result.get(topic) == certain(terrain.condition(topic)) }

  Map.of(chart.all_topics(), topic => (topic, certain(terrain.condition(topic))))
}

// Where the rumored map says the opposite of the truth.
pub fn errors(journey: Journey) -> List<Topic> {
  claim every topic: Topic {
    result.has(topic)
      == ((rumored(journey).get(topic), journey.world.terrain.condition(topic)) is (
        some(:good),
        :bad,
      ) | (some(:bad), :good))
  }

  rumored(journey)
    .filter(
      (topic, reading) => reading == certain(journey.world.terrain.condition(topic).opposite())
    )
    .keys()
}

// The topics that were taken on trust, each with what the believed witness said.
pub fn trusted(journey: Journey) -> Map<Topic, Condition> {
  claim every topic: Topic {
    result.get(topic) == journey.notebook.on_trust(journey.world.rumors, topic)
  }

  believed = journey.witnesses().filter(witness => witness.is_believed)
  Map.of(believed, witness => (witness.topic, witness.condition))
}

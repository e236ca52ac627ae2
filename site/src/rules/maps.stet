// What each map shows. A topic that isn't on a map is unknown.
import ./chart { Condition, Topic }
import ./journey { Journey }
import ./navigator { Belief }
import ./terrain { Terrain }

pub type Beliefs = Map<Topic, Belief>

fn certain(condition: Condition) -> Belief {
  if condition == :good { :good } else { :bad }
}

// The salt by the navigator's count alone.
pub fn rumored(journey: Journey) -> Beliefs {
  witnesses = journey.witnesses()
  Map.of(journey.asked, topic => (topic, navigator.tally(witnesses, topic).belief()))
}

// The rumored map, corrected wherever the wagon has been.
pub fn working(journey: Journey) -> Beliefs {
  var beliefs = rumored(journey)
  for topic in journey.log.flat_map(passage => passage.seen()) {
    beliefs[topic] = certain(journey.world.terrain.condition(topic))
  }

  beliefs
}

pub fn actual(terrain: Terrain) -> Beliefs {
  Map.of(chart.all_topics(), topic => (topic, certain(terrain.condition(topic))))
}

// Where the rumored map says the opposite of the truth.
pub fn errors(journey: Journey) -> List<Topic> {
  rumored(journey)
    .filter((topic, belief) => belief == certain(journey.world.terrain.condition(topic).opposite()))
    .keys()
}

// The salt as it really is. Nothing here changes a Terrain once it has been made.
import random { Rng }
import ./chart { Condition, Leg, Topic }

const hazard_chance = 0.42

pub type Terrain { hazards: Set<Topic> }

// What a wagon meets on one leg.
pub data Going { crust: Condition, wind: Condition, well: Condition }

pub fn Terrain.new(hazards: [Topic]) -> Terrain { Terrain { hazards: Set.of(hazards) } }

pub fn generate(edit rng: Rng) -> Terrain {
  Terrain(chart.all_topics().filter(_ => rng.chance(hazard_chance)))
}

pub fn Terrain.condition(self, topic: Topic) -> Condition {
  if @hazards.has(topic) { :bad } else { :good }
}

pub fn Terrain.going(self, leg: Leg) -> Going {
  Going {
    crust: @condition(:crust(leg)),
    wind: @condition(:wind(leg)),
    well: @condition(:well(leg.to)),
  }
}

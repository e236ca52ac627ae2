// The salt as it really is. Nothing here changes a Terrain once it has been made.
import random { Rng }
import ./chart { Camp, Condition, Leg, Subject, Topic }
import ./dice

const bad_going_chance = 0.68
const dry_well_chance = 0.45

pub type Terrain { hazards: Set<Topic> }

// What a wagon meets on one leg.
pub data Going { crust: Condition, wind: Condition, well: Condition }

pub fn Going.condition(self, subject: Subject) -> Condition {
  match subject {
    :crust => @crust
    :wind => @wind
    :well => @well
  }
}

pub fn Terrain.new(hazards: [Topic]) -> Terrain { Terrain { hazards: Set.of(hazards) } }

// One leg out of every camp has both firm crust and a fair wind, so there's always something to
// find.
pub fn generate(edit rng: Rng) -> Terrain {
  claim every camp in Camp.all {
    camp.legs().is_empty() or any leg in camp.legs() {
      result.condition(:crust(leg)) == :good and result.condition(:wind(leg)) == :good
    }
  }

  var clear_legs = List<Leg>()
  for at, camp in Camp.all {
    invariant every done in Camp.all[..at] {
      done.legs().is_empty() or any leg in done.legs() { clear_legs.has(leg) }
    }

    if dice.choice(edit rng, camp.legs()) is some(leg) { clear_legs.push(leg) }
  }

  hazards = chart.all_topics().filter(topic => match topic {
    :crust(leg) | :wind(leg) => not clear_legs.has(leg) and dice.chance(edit rng, bad_going_chance)
    :well(_) => dice.chance(edit rng, dry_well_chance)
  })

  prove every leg in clear_legs { not hazards.has(:crust(leg)) and not hazards.has(:wind(leg)) }
  Terrain(hazards)
}

pub fn Terrain.condition(self, topic: Topic) -> Condition {
  if @hazards.has(topic) { :bad } else { :good }
}

pub fn Terrain.going(self, leg: Leg) -> Going {
  Going {
    crust: @condition(:crust(leg)),
    wind: @condition(:wind(leg)),
    well: @condition(:well(leg.to)),
  }
}

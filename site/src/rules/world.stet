// One crossing's terrain, travelers and rumors, all settled before the first choice is made.
import random { Rng }
import ./best_route
import ./chart { Camp, Topic }
import ./gossip
import ./rumors { ReportId, Rumors }
import ./terrain { Terrain }
import ./travelers { Traveler }

pub const last_seed = 99_999
const travelers_at_a_fire = 5

pub type Seed = Int where 1 <= it <= last_seed, "Choose a number from 1 to 99999."

pub data World {
  terrain: Terrain,
  rumors: Rumors,
  cast: List<Traveler>,
  fires: Map<Camp, List<Traveler>>,
}

pub type Verdict = right | outdated | mistaken | lie

pub fn generate(seed: Seed) -> World {
  claim every report in result.rumors.reports { gossip.plays_fair(report, result.terrain) }

  // These aren't promised to give the same answers in Stet's next release, so dice.stet has its
  // own.
  claim never uses Rng.chance
  claim never uses Rng.between
  claim never uses Rng.choice
  claim never uses Rng.weighted

  var rng = random.new(seed)
  terrain = crossable_terrain(edit rng)
  cast = travelers.generate(edit rng)
  camps = Camp.all.filter(camp => not camp.is_harbor())
  fires = Map.of(camps, camp => (camp, rng.sample(cast, travelers_at_a_fire)))
  World { terrain, rumors: gossip.spread(edit rng, terrain, cast), cast, fires }
}

fn crossable_terrain(edit rng: Rng) -> Terrain {
  loop {
    terrain = terrain.generate(edit rng)
    if best_route.find(terrain) is not none { return terrain }
  }
}

pub fn World.company(self, camp: Camp) -> List<Traveler> { @fires.get(camp) else [] }

// One fire's answers: the reports about this topic whose tellers sit there, in the order of their
// seats.
pub fn World.talk(self, camp: Camp, topic: Topic) -> List<ReportId> {
  claim every id in result {
    id < @rumors.reports.size
      and @rumors.reports[id].topic == topic
      and @company(camp).has(@rumors.reports[id].teller)
  }

  // Nobody at the fire keeps quiet about it.
  claim every report in @rumors.reports {
    if report.topic == topic and @company(camp).has(report.teller) {
      any id in result { @rumors.reports[id].teller == report.teller }
    }
  }

  @company(camp).filter_map(traveler => {
    ReportId(
      try @rumors.reports.find_where(report => report.topic == topic and report.teller == traveler)
    )
  })
}

pub fn World.verdict(self, id: ReportId) -> Verdict {
  require id < @rumors.reports.size

  spec first = @rumors.reports[@rumors.root(id)]
  claim (result == :right) == (first.condition == @terrain.condition(first.topic))
  claim if result != :right {
    (result == :lie) == (first.basis == :own(:lie))
      and (result == :outdated) == (first.basis == :own(:sighting(:before_storm)))
  }

  report = @rumors.reports[id]
  if report.condition == @terrain.condition(report.topic) { return :right }

  match @rumors.origin(id) {
    :lie => :lie
    :sighting(:before_storm) => :outdated
    :sighting(_) => :mistaken
  }
}

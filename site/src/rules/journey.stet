// A crossing in progress, and which moves it allows.
import json { Json }
import ./chart { Camp, Condition, Leg, Topic }
import ./gossip
import ./navigator { Warning }
import ./notebook { Notebook, Witness }
import ./rumors { ReportId }
import ./terrain { Going }
import ./travelers { Name, Traveler }
import ./wagon { Wagon, full_hull }
import ./world { World }

part journey/acquaintances, journey/advice, journey/moves

pub const evening_minutes = 240
pub const asking_minutes = 30
pub const tracing_minutes = 15
pub const mending_minutes = 90

pub type Minutes = Int where 0 <= it <= evening_minutes

pub type Move =
  | ask(Topic)
  | trace(ReportId)
  | doubt(voice: ReportId, is_doubted: Bool)
  | mend
  | sail(Camp)
  | go_on
  | believe(voice: ReportId, is_believed: Bool)
  | be_wary(name: Name, is_wary: Bool)

// Saves have always spelled a doubt this way.
pub Move is Json { doubt as "judge" }

// After each leg, the story of its passage is told before the next camp or the journal.
pub type Phase = camp | passage | journal

pub data Passage { leg: Leg, advised: Leg, going: Going, before: Wagon, after: Wagon }

pub fn Passage.arrived(self) -> Bool { @after.camp == @leg.to }

spec fn Passage.shows(self, topic: Topic) -> Bool {
  match topic {
    :crust(leg) | :wind(leg) => leg == @leg
    :well(camp) => camp == @leg.to and camp == @after.camp and not camp.is_harbor()
  }
}

// What the crew saw for themselves. A wagon that didn't arrive never saw the well.
pub fn Passage.seen(self) -> List<Topic> {
  claim every topic: Topic { result.has(topic) == @shows(topic) }

  @leg.topics().filter(topic => topic.subject() != :well or @arrived())
}

pub type Journey {
  pub readonly world: World,
  pub readonly wagon: Wagon = Wagon {},
  pub readonly phase: Phase = :camp,
  pub readonly minutes_left: Minutes = evening_minutes,
  pub readonly asked: List<Topic> = [],
  pub readonly notebook: Notebook = Notebook {},
  pub readonly log: List<Passage> = [],
}
  // Each leg met just what the world had held for it all along.
  claim every passage in @log {
    passage.going.crust == @world.terrain.condition(:crust(passage.leg))
      and passage.going.wind == @world.terrain.condition(:wind(passage.leg))
      and passage.going.well == @world.terrain.condition(:well(passage.leg.to))
  }
  // Nothing is heard but the world's own reports.
  claim every id in @notebook.heard { id < @world.rumors.reports.size }
  // Only what was heard is doubted or believed.
  claim every id in @notebook.doubted { @notebook.heard.has(id) }
  claim every topic, id in @notebook.believed {
    @notebook.heard.has(id) and @world.rumors.reports[id].topic == topic
  }
  // No witness is both believed and doubted.
  claim every id in @notebook.heard {
    not (@notebook.doubted.has(id)
      and @notebook.believes_source(@world.rumors, @notebook.source(@world.rumors, id)))
  }
  // The journal, which hides nothing, stays shut until the crossing is over. No evening follows
  // that.
  claim if @phase == :journal { @wagon.ending is not none }
  claim if @phase == :camp { @wagon.ending is none }

pub fn Journey.new(take world: World) -> Journey {
  claim identical(result.world, old world)
  claim result.phase == :camp and result.wagon == Wagon {} and result.log.is_empty()
  claim result.notebook.traced.is_empty() and result.notebook.doubted.is_empty()
  claim result.notebook.believed.is_empty() and result.notebook.wary.is_empty()

  // The first evening is a whole one, with the talk about one of its topics overheard.
  claim result.minutes_left == evening_minutes
  claim result.asked is [topic]
    and Camp.last_grass.topics().has(topic)
    and result.notebook.heard == result.world.talk(:last_grass, topic)

  var journey = Journey { world }
  journey.overhear()
  journey
}

pub fn replay(take world: World, moves: [Move]) -> Journey {
  // No run of choices changes the terrain, or anything that anyone has to say about it.
  claim identical(result.world, old world)

  var journey = Journey(world)
  for move in moves { _ = journey.play(move) }

  journey
}

pub fn Journey.witnesses(self) -> List<Witness> {
  claim result == @notebook.witnesses(@world.rumors)
  claim navigator.counts_each_source_once(result, @notebook, @world.rumors)

  // A topic has at most one believed witness, and it's never one that's left out of the count.
  claim every at, witness in result {
    if witness.is_believed {
      not witness.is_doubted
        and not witness.is_left_out_by_wariness
        and every other_at, other in result {
          other_at == at or other.topic != witness.topic or not other.is_believed
        }
    }
  }

  found = @notebook.witnesses(@world.rumors)
  proof navigator.witnesses_count_sources(found, @notebook, @world.rumors)
  found
}

// The crew has seen the crust and the wind of each leg that they set out on, and the well of each
// camp that they reached.
pub spec fn Journey.has_seen(self, topic: Topic) -> Bool {
  any passage in @log { passage.shows(topic) }
}

pub fn Journey.is_wary_of(self, name: Name) -> Bool {
  @notebook.wary.has((name, @wagon.camp.stage))
}

pub fn Move.minutes(self) -> Int {
  // Nothing is learned or mended for free, and nothing takes more than an evening.
  claim if self is :ask(_) | :trace(_) | :mend {
    0 < result <= evening_minutes
  } else {
    result == 0
  }

  match self {
    :ask(_) => asking_minutes
    :trace(_) => tracing_minutes
    :mend => mending_minutes
    else => 0
  }
}

pub fn Journey.allows(self, move: Move) -> Bool {
  // However the evening was spent, the crew can sail any leg out of camp, and go on after it.
  claim if move is :sail(to) { result == (@phase == :camp and @wagon.camp.leads_to(to)) }
  claim if move == :go_on { result == (@phase == :passage) }

  // Nothing is learned of a later evening's topics, or of a report that wasn't heard.
  claim if result and move is :ask(topic) { @wagon.camp.topics().has(topic) }
  claim if result and move is :trace(id) { @notebook.heard.has(id) }

  // While there's time, the crew can ask or trace whatever they haven't, doubt, believe, and mend
  // any damage.
  spec has_time = @phase == :camp and move.minutes() <= @minutes_left
  claim if move is :ask(topic) and @wagon.camp.topics().has(topic) {
    result == (has_time and not @asked.has(topic))
  }

  claim every id in @notebook.heard {
    is_open = has_time and @wagon.camp.topics().has(@world.rumors.reports[id].topic)
    (if move == :trace(id) { result == (is_open and not @notebook.traced.has(id)) })
      and (if move is :doubt(voice, _) | :believe(voice, _) and voice == id { result == is_open })
  }

  claim if move == :mend { result == (has_time and @wagon.hull < full_hull) }

  // In camp, they can be wary of anyone in the book who has a motive.
  claim if move is :be_wary(name, _) {
    result
      == (@phase == :camp and any traveler: Traveler {
        @knows_of(traveler) and traveler.name == name and traveler.trade.has_motive()
      })
  }

  if @phase != :camp { return @phase == :passage and move == :go_on }
  if move.minutes() > @minutes_left { return false }

  match move {
    :ask(topic) => @wagon.camp.topics().has(topic) and not @asked.has(topic)
    :trace(id) => @was_heard_tonight(id) and not @notebook.traced.has(id)
    :doubt(voice, _) | :believe(voice, _) => @was_heard_tonight(voice)
    :be_wary(name, _) =>
      @acquaintances().any(other => other.name == name and other.trade.has_motive())
    :mend => @wagon.hull < full_hull
    :sail(to) => @wagon.camp.leads_to(to)
    :go_on => false
  }
}

fn Journey.was_heard_tonight(self, id: ReportId) -> Bool {
  @notebook.heard.has(id) and @wagon.camp.topics().has(@world.rumors.reports[id].topic)
}

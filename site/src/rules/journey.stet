// A crossing in progress, and the moves that carry it on.
import ./chart { Camp, Condition, Leg, Topic }
import ./gossip
import ./navigator { Warning }
import ./notebook { Notebook, Witness }
import ./rumors { ReportId }
import ./terrain { Going }
import ./travelers { Name, Traveler }
import ./wagon { Wagon, full_hull }
import ./world { World }

part journey/acquaintances, journey/advice

pub const evening_minutes = 240
pub const asking_minutes = 30
pub const tracing_minutes = 15
pub const mending_minutes = 90

pub type Minutes = Int where 0 <= it <= evening_minutes

pub type Move =
  | ask(Topic)
  | trace(ReportId)
  | judge(voice: ReportId, is_doubted: Bool)
  | mend
  | sail(Camp)
  | go_on
  | believe(voice: ReportId, is_believed: Bool)
  | be_wary(name: Name, is_wary: Bool)

// After each leg, the story of its passage is told before the next camp or the journal.
pub type Phase = camp | passage | journal

pub data Passage { leg: Leg, advised: Leg, going: Going, before: Wagon, after: Wagon }

pub fn Passage.arrived(self) -> Bool { @after.camp == @leg.to }

spec fn Passage.shows(self, topic: Topic) -> Bool {
  match topic {
    :crust(leg) | :wind(leg) => leg == @leg
    :well(camp) => camp == @leg.to and camp == @after.camp and not camp.is_harbor()
  }
}

// What the crew saw for themselves. A wagon that didn't arrive never saw the well.
pub fn Passage.seen(self) -> List<Topic> {
  claim every topic: Topic { result.has(topic) == @shows(topic) }

  @leg.topics().filter(topic => topic.subject() != :well or @arrived())
}

pub type Journey {
  pub readonly world: World,
  pub readonly wagon: Wagon = Wagon {},
  pub readonly phase: Phase = :camp,
  pub readonly minutes_left: Minutes = evening_minutes,
  pub readonly asked: List<Topic> = [],
  pub readonly notebook: Notebook = Notebook {},
  pub readonly log: List<Passage> = [],
}
  // Each leg met just what the world had held for it all along.
  claim every passage in @log {
    passage.going.crust == @world.terrain.condition(:crust(passage.leg))
      and passage.going.wind == @world.terrain.condition(:wind(passage.leg))
      and passage.going.well == @world.terrain.condition(:well(passage.leg.to))
  }
  // Nothing is heard but the world's own reports.
  claim every id in @notebook.heard { id < @world.rumors.reports.size }
  // Only what was heard is doubted or believed.
  claim every id in @notebook.doubted { @notebook.heard.has(id) }
  claim every topic, id in @notebook.believed {
    @notebook.heard.has(id) and @world.rumors.reports[id].topic == topic
  }
  // No witness is both believed and doubted.
  claim every id in @notebook.heard {
    not (@notebook.doubted.has(id)
      and @notebook.believes_source(@world.rumors, @notebook.source(@world.rumors, id)))
  }
  // The journal, which hides nothing, stays shut until the crossing is over. No evening follows
  // that.
  claim if @phase == :journal { @wagon.ending is not none }
  claim if @phase == :camp { @wagon.ending is none }

pub fn Journey.new(take world: World) -> Journey {
  claim identical(result.world, old world)
  claim result.phase == :camp and result.wagon == Wagon {} and result.log.is_empty()
  claim result.notebook.traced.is_empty() and result.notebook.doubted.is_empty()
  claim result.notebook.believed.is_empty() and result.notebook.wary.is_empty()

  // The first evening is a whole one, with the talk about one of its topics overheard.
  claim result.minutes_left == evening_minutes
  claim result.asked is [topic]
    and Camp.last_grass.topics().has(topic)
    and result.notebook.heard == result.world.talk(:last_grass, topic)

  var journey = Journey { world }
  journey.overhear()
  journey
}

pub fn replay(take world: World, moves: [Move]) -> Journey {
  // No run of choices changes the terrain, or anything that anyone has to say about it.
  claim identical(result.world, old world)

  var journey = Journey(world)
  for move in moves { _ = journey.play(move) }

  journey
}

pub fn Move.minutes(self) -> Int {
  // Nothing is learned or mended for free, and nothing takes more than an evening.
  claim if self is :ask(_) | :trace(_) | :mend {
    0 < result <= evening_minutes
  } else {
    result == 0
  }

  match self {
    :ask(_) => asking_minutes
    :trace(_) => tracing_minutes
    :mend => mending_minutes
    else => 0
  }
}

pub fn Journey.allows(self, move: Move) -> Bool {
  // However the evening was spent, the crew can sail any leg out of camp, and go on after it.
  claim if move is :sail(to) { result == (@phase == :camp and @wagon.camp.leads_to(to)) }
  claim if move == :go_on { result == (@phase == :passage) }

  // Nothing is learned of a later evening's topics, or of a report that wasn't heard.
  claim if result and move is :ask(topic) { @wagon.camp.topics().has(topic) }
  claim if result and move is :trace(id) { @notebook.heard.has(id) }

  // While there's time, the crew can ask or trace whatever they haven't, doubt, believe, and mend
  // any damage.
  spec has_time = @phase == :camp and move.minutes() <= @minutes_left
  claim if move is :ask(topic) and @wagon.camp.topics().has(topic) {
    result == (has_time and not @asked.has(topic))
  }

  claim every id in @notebook.heard {
    is_open = has_time and @wagon.camp.topics().has(@world.rumors.reports[id].topic)
    (if move == :trace(id) { result == (is_open and not @notebook.traced.has(id)) })
      and (if move is :judge(voice, _) | :believe(voice, _) and voice == id { result == is_open })
  }

  claim if move == :mend { result == (has_time and @wagon.hull < full_hull) }

  // In camp, they can be wary of anyone in the book who has a motive.
  claim if move is :be_wary(name, _) {
    result
      == (@phase == :camp and any traveler: Traveler {
        @knows_of(traveler) and traveler.name == name and traveler.trade.has_motive()
      })
  }

  if @phase != :camp { return @phase == :passage and move == :go_on }
  if move.minutes() > @minutes_left { return false }

  match move {
    :ask(topic) => @wagon.camp.topics().has(topic) and not @asked.has(topic)
    :trace(id) => @was_heard_tonight(id) and not @notebook.traced.has(id)
    :judge(voice, _) | :believe(voice, _) => @was_heard_tonight(voice)
    :be_wary(name, _) =>
      @acquaintances().any(other => other.name == name and other.trade.has_motive())
    :mend => @wagon.hull < full_hull
    :sail(to) => @wagon.camp.leads_to(to)
    :go_on => false
  }
}

// Returns false if the move isn't allowed now.
pub fn Journey.play(edit self, move: Move) -> Bool {
  claim identical(@world, old @world)
  claim result == old @allows(move)
  claim result or identical(self, old self)
  claim if result and move != :go_on { @minutes_left == old @minutes_left - move.minutes() }

  // What a leg does to the wagon depends on the terrain, and on nothing that was said or believed.
  claim if result and move is :sail(to) {
    @wagon == (old @wagon).after(to, @world.terrain.going(Leg { from: old @wagon.camp, to }))
  }

  // Each of these lists all that a move may change, so a field that's added later is left alone
  // too.
  spec was = old self
  claim if result and move is :ask(topic) {
    identical(self, Journey {
      ..was,
      minutes_left: @minutes_left,
      asked: @asked,
      notebook: @notebook,
    })
      and identical(@notebook, Notebook { ..was.notebook, heard: @notebook.heard })
      and @asked == was.asked + [topic]
      and @notebook.heard == was.notebook.heard + @world.talk(@wagon.camp, topic)
  }

  claim if result and move is :trace(id) {
    identical(self, Journey { ..was, minutes_left: @minutes_left, notebook: @notebook })
      and identical(@notebook, Notebook {
        ..was.notebook,
        traced: @notebook.traced,
        believed: @notebook.believed,
      })
      and every link: ReportId {
        @notebook.traced.has(link)
          == (was.notebook.traced.has(link) or @world.rumors.can_trace(id, link))
      }
  }

  claim if result and move is :judge(_, _) | :believe(_, _) {
    identical(self, Journey { ..was, notebook: @notebook }) and identical(@notebook, Notebook {
      ..was.notebook,
      doubted: @notebook.doubted,
      believed: @notebook.believed,
    })
  }

  claim if result and move is :judge(voice, is_doubted) { @has_set_doubt(was, voice, is_doubted) }
  claim if result and move is :believe(voice, true) { @has_set_doubt(was, voice, false) }
  claim if move is :believe(_, false) { identical(@notebook.doubted, was.notebook.doubted) }
  claim if result {
    every topic: Topic {
      @notebook.believed.get(topic) == @believed_after(was, move, topic)
    }
  }

  claim if result and move is :be_wary(name, is_wary) {
    identical(self, Journey { ..was, notebook: @notebook })
      and identical(@notebook, Notebook { ..was.notebook, wary: @notebook.wary })
      and every entry: (Name, Int) {
        is_switched = entry.0 == name and @wagon.camp.stage <= entry.1 < chart.last_stage
        @notebook.wary.has(entry)
          == if is_switched { is_wary } else { was.notebook.wary.has(entry) }
      }
  }

  claim if result and move == :mend {
    identical(self, Journey { ..was, minutes_left: @minutes_left, wagon: @wagon })
      and @wagon == Wagon { ..was.wagon, hull: @wagon.hull }
      and @wagon.hull == was.wagon.hull + 1
  }

  claim if result and move is :sail(to) {
    identical(self, Journey { ..was, wagon: @wagon, phase: :passage, log: @log })
      and @log.last() is some(latest)
      and @log == was.log + [latest]
      and latest.leg == Leg { from: was.wagon.camp, to }
      and latest.advised == was.advice()
      and latest.before == was.wagon
      and latest.after == @wagon
  }

  claim if result and move == :go_on and was.wagon.ending is not none {
    identical(self, Journey { ..was, phase: :journal })
  }

  claim if result and move == :go_on and was.wagon.ending is none {
    identical(self, Journey {
      ..was,
      phase: :camp,
      minutes_left: evening_minutes,
      asked: @asked,
      notebook: @notebook,
    }) and identical(@notebook, Notebook { ..was.notebook, heard: @notebook.heard })
  }

  // A new evening brings the talk about one topic of its own.
  claim if result and move == :go_on and @phase == :camp and not @wagon.camp.topics().is_empty() {
    @asked.last() is some(topic)
      and @wagon.camp.topics().has(topic)
      and @asked == was.asked + [topic]
      and @notebook.heard == was.notebook.heard + @world.talk(@wagon.camp, topic)
  }

  if not @allows(move) { return false }
  @minutes_left -= move.minutes()
  match move {
    :ask(topic) => @hear(topic)
    :trace(id) => @trace(id)
    :judge(voice, is_doubted) => @judge(voice, is_doubted)
    :believe(voice, is_believed) => @believe(voice, is_believed)
    :be_wary(name, is_wary) => @notebook.set_wariness(name, @wagon.camp.stage, is_wary)
    :mend => @wagon.hull += 1
    :sail(to) => @sail(to)
    :go_on => @go_on()
  }

  true
}

// Since `was`, the doubt of all this witness's voices has been set so, and no other has changed.
spec fn Journey.has_set_doubt(self, was: Journey, voice: ReportId, is_doubted: Bool) -> Bool {
  (notes, talk) = (was.notebook, was.world.rumors)
  notes.heard.has(voice) and every id in notes.heard {
    is_same_witness = notes.source(talk, id) == notes.source(talk, voice)
    @notebook.doubted.has(id) == if is_same_witness { is_doubted } else { notes.doubted.has(id) }
  }
}

// The voice that should be believed on this topic, now that this move has been played in `was`. A
// belief lasts until it's replaced or taken back, or its witness is doubted or joins one that is.
spec fn Journey.believed_after(self, was: Journey, move: Move, topic: Topic) -> ReportId? {
  talk = @world.rumors
  if move is :believe(voice, true) and talk.reports.get(voice)?.topic == topic { return voice }

  held = try was.notebook.believed.get(topic)
  if not @notebook.heard.has(held) { return none }

  source = @notebook.source(talk, held)
  has_ended = match move {
    :believe(voice, false) | :judge(voice, true) =>
      @notebook.heard.has(voice) and @notebook.source(talk, voice) == source
    :trace(_) => @notebook.doubts_source(talk, source)
    else => false
  }

  if has_ended { none } else { held }
}

pub fn Journey.witnesses(self) -> List<Witness> {
  claim result == @notebook.witnesses(@world.rumors)
  claim navigator.counts_each_source_once(result, @notebook, @world.rumors)

  // A topic has at most one believed witness, and it's never one that's left out of the count.
  claim every at, witness in result {
    if witness.is_believed {
      not witness.is_doubted and not witness.is_suspect and every other_at, other in result {
        other_at == at or other.topic != witness.topic or not other.is_believed
      }
    }
  }

  found = @notebook.witnesses(@world.rumors)
  proof navigator.witnesses_count_sources(found, @notebook, @world.rumors)
  found
}

// The crew has seen the crust and the wind of each leg that they set out on, and the well of each
// camp that they reached.
pub spec fn Journey.has_seen(self, topic: Topic) -> Bool {
  any passage in @log { passage.shows(topic) }
}

pub fn Journey.is_wary_of(self, name: Name) -> Bool {
  @notebook.wary.has((name, @wagon.camp.stage))
}

fn Journey.was_heard_tonight(self, id: ReportId) -> Bool {
  @notebook.heard.has(id) and @wagon.camp.topics().has(@world.rumors.reports[id].topic)
}

fn Journey.hear(edit self, topic: Topic) {
  @asked.push(topic)
  @notebook.heard.extend(@world.talk(@wagon.camp, topic))
}

// The crew walks in on the fire's loudest argument, which costs no time to hear.
fn Journey.overhear(edit self) {
  camp = @wagon.camp
  loudest = camp.topics().max_by(topic => loudness(@world, camp, topic)) else return
  @hear(loudest)
}

fn loudness(world: World, camp: Camp, topic: Topic) -> (Int, Int) {
  talk = world.talk(camp, topic)
  hopeful = talk.count(id => world.rumors.reports[id].condition == :good)
  (min(hopeful, talk.size - hopeful), talk.size)
}

// Where a trace joins a believed witness to a doubted one, the doubt wins.
fn Journey.trace(edit self, voice: ReportId) {
  spec before = @notebook
  @notebook.trace(@world.rumors, voice)
  prove every id in @notebook.heard {
    now = @notebook.source(@world.rumors, id)
    now == before.source(@world.rumors, id) or now == @notebook.source(@world.rumors, voice)
  } by {
    notebook.trace_moves_one_story(before, @notebook, @world.rumors, voice, id)
  }

  joined = @notebook.witness_of(@world.rumors, voice)
  if joined.is_believed and joined.is_doubted { @notebook.believed.swap_remove(joined.topic) }
}

fn Journey.judge(edit self, voice: ReportId, is_doubted: Bool) {
  witness = @notebook.witness_of(@world.rumors, voice)
  if is_doubted and witness.is_believed { @notebook.believed.swap_remove(witness.topic) }
  @notebook.set_doubt(witness, is_doubted)
}

fn Journey.believe(edit self, voice: ReportId, is_believed: Bool) {
  proved require @notebook.heard.has(voice)

  witness = @notebook.witness_of(@world.rumors, voice)
  if is_believed {
    @notebook.set_doubt(witness, false)
    @notebook.believed[witness.topic] = voice
  } else if witness.is_believed {
    @notebook.believed.swap_remove(witness.topic)
  }
}

fn Journey.sail(edit self, to: Camp) {
  leg = Leg { from: @wagon.camp, to }
  advised = @advice() else panic("a camp with a leg has a best one")
  going = @world.terrain.going(leg)
  after = @wagon.after(to, going)
  @log.push(Passage { leg, advised, going, before: @wagon, after })
  @wagon = after
  @phase = :passage
}

fn Journey.go_on(edit self) {
  if @wagon.ending is not none {
    @phase = :journal
    return
  }

  @phase = :camp
  @minutes_left = evening_minutes
  @overhear()
}

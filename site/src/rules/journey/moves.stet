// What each move does. A spec function says all of that, given the crossing as it `was`, and any
// code of the move's own comes next. Each lists the fields that may change, so one that's added
// later is left alone too.
part of journey

// Returns false if the move isn't allowed now.
pub fn Journey.play(edit self, move: Move) -> Bool {
  spec was = old self
  claim identical(@world, was.world)
  claim result == was.allows(move)
  claim result or identical(self, was)
  claim if result and move != :go_on { @minutes_left == was.minutes_left - move.minutes() }
  claim if result {
    match move {
      :ask(topic) => @has_asked(was, topic)
      :trace(voice) => @has_traced(was, voice)
      :doubt(voice, is_doubted) => @has_doubted(was, voice, is_doubted)
      :believe(voice, is_believed) => @has_believed(was, voice, is_believed)
      :be_wary(name, is_wary) => @has_set_wariness(was, name, is_wary)
      :mend => @has_mended(was)
      :sail(to) => @has_sailed(was, to)
      :go_on => @has_gone_on(was)
    }
  }

  if not @allows(move) { return false }
  @minutes_left -= move.minutes()
  match move {
    :ask(topic) => @hear(topic)
    :trace(voice) => @trace(voice)
    :doubt(voice, is_doubted) => @doubt(voice, is_doubted)
    :believe(voice, is_believed) => @believe(voice, is_believed)
    :be_wary(name, is_wary) => @notebook.set_wariness(name, @wagon.camp.stage, is_wary)
    :mend => @wagon.hull += 1
    :sail(to) => @sail(to)
    :go_on => @go_on()
  }

  true
}

// Asking adds the topic, and the reports about it by people at this fire.
spec fn Journey.has_asked(self, was: Journey, topic: Topic) -> Bool {
  identical(self, Journey {
    ..was,
    minutes_left: @minutes_left,
    asked: @asked,
    notebook: @notebook,
  })
    and identical(@notebook, Notebook { ..was.notebook, heard: @notebook.heard })
    and @asked == was.asked + [topic]
    and @notebook.heard == was.notebook.heard + @world.talk(@wagon.camp, topic)
}

fn Journey.hear(edit self, topic: Topic) {
  @asked.push(topic)
  @notebook.heard.extend(@world.talk(@wagon.camp, topic))
}

// "Says who?" traces a report just as far back as its history was passed on. Where that joins a
// believed witness to a doubted one, the doubt wins.
spec fn Journey.has_traced(self, was: Journey, voice: ReportId) -> Bool {
  rumors = @world.rumors
  was.notebook.heard.has(voice)
    and identical(self, Journey { ..was, minutes_left: @minutes_left, notebook: @notebook })
    and identical(@notebook, Notebook {
      ..was.notebook,
      traced: @notebook.traced,
      believed: @notebook.believed,
    })
    and (every link: ReportId {
      @notebook.traced.has(link) == (was.notebook.traced.has(link) or rumors.can_trace(voice, link))
    })
    and every topic: Topic {
      held = was.notebook.believed.get(topic)
      has_ended = held is some(id) and @notebook.doubts_source(rumors, @notebook.source(rumors, id))
      @notebook.believed.get(topic) == if has_ended { none } else { held }
    }
}

fn Journey.trace(edit self, voice: ReportId) {
  spec before = @notebook
  @notebook.trace(@world.rumors, voice)
  prove every id in @notebook.heard {
    now = @notebook.source(@world.rumors, id)
    now == before.source(@world.rumors, id) or now == @notebook.source(@world.rumors, voice)
  } by {
    notebook.trace_moves_one_story(before, @notebook, @world.rumors, voice, id)
  }

  joined = @notebook.witness_of(@world.rumors, voice)
  if joined.is_believed and joined.is_doubted { @notebook.believed.swap_remove(joined.topic) }
}

// Doubting a witness ends any belief in it. Lifting the doubt brings no belief back.
spec fn Journey.has_doubted(self, was: Journey, voice: ReportId, is_doubted: Bool) -> Bool {
  @differs_only_in_trust(was)
    and @has_set_doubt(was, voice, is_doubted)
    and if is_doubted {
      @has_ended_belief(was, voice)
    } else {
      identical(@notebook.believed, was.notebook.believed)
    }
}

fn Journey.doubt(edit self, voice: ReportId, is_doubted: Bool) {
  witness = @notebook.witness_of(@world.rumors, voice)
  if is_doubted and witness.is_believed { @notebook.believed.swap_remove(witness.topic) }
  @notebook.set_doubt(witness, is_doubted)
}

// Believing a witness lifts its doubt, and makes it the believed one on its topic. Taking that back
// brings no doubt back.
spec fn Journey.has_believed(self, was: Journey, voice: ReportId, is_believed: Bool) -> Bool {
  @differs_only_in_trust(was)
    and if is_believed {
      @has_set_doubt(was, voice, false) and every topic: Topic {
        is_its_topic = @world.rumors.reports.get(voice)?.topic == topic
        @notebook.believed.get(topic)
          == if is_its_topic { some(voice) } else { was.notebook.believed.get(topic) }
      }
    } else {
      @has_ended_belief(was, voice) and identical(@notebook.doubted, was.notebook.doubted)
    }
}

fn Journey.believe(edit self, voice: ReportId, is_believed: Bool) {
  proved require @notebook.heard.has(voice)

  witness = @notebook.witness_of(@world.rumors, voice)
  if is_believed {
    @notebook.set_doubt(witness, false)
    @notebook.believed[witness.topic] = voice
  } else if witness.is_believed {
    @notebook.believed.swap_remove(witness.topic)
  }
}

spec fn Journey.differs_only_in_trust(self, was: Journey) -> Bool {
  identical(self, Journey { ..was, notebook: @notebook }) and identical(@notebook, Notebook {
    ..was.notebook,
    doubted: @notebook.doubted,
    believed: @notebook.believed,
  })
}

// The doubt of all this witness's voices has been set so, and no other has changed.
spec fn Journey.has_set_doubt(self, was: Journey, voice: ReportId, is_doubted: Bool) -> Bool {
  (notes, rumors) = (was.notebook, was.world.rumors)
  notes.heard.has(voice) and every id in notes.heard {
    is_same_witness = notes.source(rumors, id) == notes.source(rumors, voice)
    @notebook.doubted.has(id) == if is_same_witness { is_doubted } else { notes.doubted.has(id) }
  }
}

// Any belief in this voice's witness has ended, and no other has changed.
spec fn Journey.has_ended_belief(self, was: Journey, voice: ReportId) -> Bool {
  (notes, rumors) = (was.notebook, was.world.rumors)
  notes.heard.has(voice) and every topic: Topic {
    held = notes.believed.get(topic)
    is_same_witness = held is some(id) and notes.source(rumors, id) == notes.source(rumors, voice)
    @notebook.believed.get(topic) == if is_same_witness { none } else { held }
  }
}

// Wariness of one traveler is turned on or off, for this evening and the later ones.
spec fn Journey.has_set_wariness(self, was: Journey, name: Name, is_wary: Bool) -> Bool {
  identical(self, Journey { ..was, notebook: @notebook })
    and identical(@notebook, Notebook { ..was.notebook, wary: @notebook.wary })
    and every entry: (Name, Int) {
      is_switched = entry.0 == name and @wagon.camp.stage <= entry.1 < chart.last_stage
      @notebook.wary.has(entry) == if is_switched { is_wary } else { was.notebook.wary.has(entry) }
    }
}

// Mending adds one timber.
spec fn Journey.has_mended(self, was: Journey) -> Bool {
  identical(self, Journey { ..was, minutes_left: @minutes_left, wagon: @wagon })
    and @wagon == Wagon { ..was.wagon, hull: @wagon.hull }
    and @wagon.hull == was.wagon.hull + 1
}

// Sailing takes the wagon over the leg, logs it with Ilse's pick, and begins its story. What it
// does to the wagon depends on the terrain, and on nothing that was said or believed.
spec fn Journey.has_sailed(self, was: Journey, to: Camp) -> Bool {
  leg = Leg { from: was.wagon.camp, to }
  identical(self, Journey { ..was, wagon: @wagon, phase: :passage, log: @log })
    and @wagon == was.wagon.after(to, @world.terrain.going(leg))
    and @log.last() is some(latest)
    and @log == was.log + [latest]
    and latest.leg == leg
    and latest.advised == was.advice()
    and latest.before == was.wagon
    and latest.after == @wagon
}

fn Journey.sail(edit self, to: Camp) {
  leg = Leg { from: @wagon.camp, to }
  advised = @advice() else panic("a camp with a leg has a best one")
  going = @world.terrain.going(leg)
  after = @wagon.after(to, going)
  @log.push(Passage { leg, advised, going, before: @wagon, after })
  @wagon = after
  @phase = :passage
}

// Going on opens the journal, or else a full evening with the talk about one of its topics
// overheard.
spec fn Journey.has_gone_on(self, was: Journey) -> Bool {
  if was.wagon.ending is not none { return identical(self, Journey { ..was, phase: :journal }) }

  identical(self, Journey {
    ..was,
    phase: :camp,
    minutes_left: evening_minutes,
    asked: @asked,
    notebook: @notebook,
  })
    and identical(@notebook, Notebook { ..was.notebook, heard: @notebook.heard })
    and (@wagon.camp.topics().is_empty()
      or (@asked.last() is some(topic)
        and @wagon.camp.topics().has(topic)
        and @asked == was.asked + [topic]
        and @notebook.heard == was.notebook.heard + @world.talk(@wagon.camp, topic)))
}

fn Journey.go_on(edit self) {
  if @wagon.ending is not none {
    @phase = :journal
    return
  }

  @phase = :camp
  @minutes_left = evening_minutes
  @overhear()
}

// The crew walks in on the fire's loudest argument, which costs no time to hear.
fn Journey.overhear(edit self) {
  camp = @wagon.camp
  loudest = camp.topics().max_by(topic => loudness(@world, camp, topic)) else return
  @hear(loudest)
}

fn loudness(world: World, camp: Camp, topic: Topic) -> (Int, Int) {
  talk = world.talk(camp, topic)
  hopeful = talk.count(id => world.rumors.reports[id].condition == :good)
  (min(hopeful, talk.size - hopeful), talk.size)
}

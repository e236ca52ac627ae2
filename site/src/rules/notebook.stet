// What the player has heard and traced, and how that sorts voices into witnesses.
import ./chart { Condition, Topic, last_stage }
import ./rumors { Report, ReportId, Rumors, Sight }
import ./travelers { Name, Traveler }

part proofs/notebook

pub data Notebook {
  heard: List<ReportId> = [],

  // The reports of which it's known where their tellers got them.
  traced: Set<ReportId> = Set(),
  doubted: Set<ReportId> = Set(),

  // For each topic that's taken on trust, one voice of the witness that's believed.
  believed: Map<Topic, ReportId> = Map(),

  // Whom the player is wary of, and on which evening.
  wary: Set<(Name, Int)> = Set(),
}

// All the reports that were heard and are known to share a source. One that hasn't been traced is
// its own source.
pub data Witness {
  key source: ReportId,
  topic: Topic,
  condition: Condition,
  voices: List<ReportId>,
  is_doubted: Bool,
  is_believed: Bool = false,
  is_left_out_by_wariness: Bool = false,
}

pub spec fn Witness.repeats_source(self, rumors: Rumors) -> Bool {
  @source < rumors.reports.size
    and @topic == rumors.reports[@source].topic
    and @condition == rumors.reports[@source].condition
}

// Notes where the teller of this report got it, as far back as they were told.
pub fn Notebook.trace(edit self, rumors: Rumors, id: ReportId) {
  require id < rumors.reports.size
  claim identical(self, Notebook { ..old self, traced: @traced })
  claim every other: ReportId {
    @traced.has(other) == ((old @traced).has(other) or rumors.can_trace(id, other))
  }

  var link = id
  @traced.add(link)
  while rumors.reports[link].basis is :heard(from, true) {
    invariant link <= id and @traced.has(link)
    invariant every other: ReportId {
      (@traced.has(other) or rumors.can_trace(link, other))
        == ((old @traced).has(other) or rumors.can_trace(id, other))
    }

    link = from
    @traced.add(link)
  }
}

// The earliest report that this one is known to come from.
pub fn Notebook.source(self, rumors: Rumors, id: ReportId) -> ReportId {
  require id < rumors.reports.size
  claim result <= id and @knows_path(rumors, id, result)
  claim not @traced.has(result) or rumors.reports[result].basis is :own(_)

  // So two stories that began apart are never taken for one.
  claim rumors.root(result) == rumors.root(id)
  claim rumors.reports[result].topic == rumors.reports[id].topic
  claim rumors.reports[result].condition == rumors.reports[id].condition
  claim terminates
  decreases id

  if @traced.has(id) and rumors.reports[id].basis is :heard(from, _) {
    @source(rumors, from)
  } else {
    id
  }
}

// Whose sighting or lie this report began as, if it has been traced that far.
pub fn Notebook.author(self, rumors: Rumors, id: ReportId) -> Traveler? {
  require id < rumors.reports.size
  claim (result is not none) == is_fully_traced(@traced, rumors, id)
  claim if result is some(traveler) {
    traveler == rumors.reports[rumors.root(id)].teller and @names(rumors, id, traveler)
  }

  proof source_ends_the_known_trail(self, rumors, id)
  first = @source(rumors, id)
  if @traced.has(first) { rumors.reports[first].teller } else { none }
}

// This report's teller, and everyone whom it's known to have passed through.
pub fn Notebook.tellers(self, rumors: Rumors, id: ReportId) -> List<Traveler> {
  require id < rumors.reports.size
  claim every traveler: Traveler { result.has(traveler) == @names(rumors, id, traveler) }
  decreases id

  report = rumors.reports[id]
  if @traced.has(id) and report.basis is :heard(from, _) {
    @tellers(rumors, from) + [report.teller]
  } else {
    [report.teller]
  }
}

// How this report's teller says that they saw the thing, if it's known that they say so.
pub fn Notebook.account(self, rumors: Rumors, id: ReportId) -> Sight? {
  if @traced.has(id) and rumors.reports[id].basis is :own(origin) { origin.as_told() } else { none }
}

pub fn Notebook.witnesses(self, rumors: Rumors) -> List<Witness> {
  require every id in @heard { id < rumors.reports.size }

  // No source is counted twice.
  claim every later in 0..result.size {
    every earlier in 0..later { result[earlier].source != result[later].source }
  }

  // Every report that was heard is counted, under its source and for what it said.
  claim every id in @heard {
    any witness in result {
      witness.source == @source(rumors, id)
        and witness.voices.has(id)
        and witness.topic == rumors.reports[id].topic
        and witness.condition == rumors.reports[id].condition
    }
  }

  // No witness is made up, or speaks for a report from another source.
  claim every witness in result {
    not witness.voices.is_empty()
      and every id in witness.voices { @heard.has(id) and @source(rumors, id) == witness.source }
  }

  claim every witness in result { witness.repeats_source(rumors) }

  // A witness is set aside only at the player's word.
  claim every witness in result {
    witness.is_doubted == any id in witness.voices { @doubted.has(id) }
  }

  claim every witness in result {
    witness.is_believed == (@believed.get(witness.topic) is some(id) and witness.voices.has(id))
  }

  claim every witness in result {
    witness.is_left_out_by_wariness
      == (@is_wary_of(rumors.reports[witness.source]) and not witness.is_believed)
  }

  var found = List<Witness>()
  for at, id in @heard {
    invariant every witness in found { witness.repeats_source(rumors) }

    invariant every witness in found {
      every voice in @heard {
        if @source(rumors, voice) == witness.source { witness.voices.has(voice) }
      }
    }

    invariant every done in @heard[..at] {
      any witness in found { witness.source == @source(rumors, done) }
    }

    source = @source(rumors, id)
    if found.all(witness => witness.source != source) { found.push(@witness(rumors, source)) }
  }

  found
}

pub fn Notebook.witness_of(self, rumors: Rumors, voice: ReportId) -> Witness {
  require voice < rumors.reports.size

  @witness(rumors, @source(rumors, voice))
}

fn Notebook.witness(self, rumors: Rumors, source: ReportId) -> Witness {
  report = rumors.reports[source]
  voices = @heard.filter(id => @source(rumors, id) == source)
  is_believed = @believed.get(report.topic) is some(voice) and voices.has(voice)
  Witness {
    source,
    topic: report.topic,
    condition: report.condition,
    is_doubted: voices.any(id => @doubted.has(id)),
    is_believed,
    is_left_out_by_wariness: @is_wary_of(report) and not is_believed,
    voices,
  }
}

// Doubt is kept by voice, so that it follows a story when that's traced to an earlier source.
pub fn Notebook.set_doubt(edit self, witness: Witness, is_doubted: Bool) {
  claim identical(self, Notebook { ..old self, doubted: @doubted })
  claim every id: ReportId {
    @doubted.has(id) == if witness.voices.has(id) { is_doubted } else { (old @doubted).has(id) }
  }

  for id in witness.voices {
    if is_doubted { @doubted.add(id) } else { @doubted.swap_remove(id) }
  }
}

// Wariness holds from this evening to the last, so earlier ones keep what they had.
pub fn Notebook.set_wariness(edit self, name: Name, tonight: Int, is_wary: Bool) {
  claim identical(self, Notebook { ..old self, wary: @wary })
  claim every entry: (Name, Int) {
    @wary.has(entry)
      == if entry.0 == name and tonight <= entry.1 < last_stage {
        is_wary
      } else {
        (old @wary).has(entry)
      }
  }

  for evening in tonight..last_stage {
    invariant every entry: (Name, Int) {
      @wary.has(entry)
        == if entry.0 == name and tonight <= entry.1 < evening {
          is_wary
        } else {
          (old @wary).has(entry)
        }
    }

    if is_wary { @wary.add((name, evening)) } else { @wary.swap_remove((name, evening)) }
  }
}

// Whether this report profits a teller of whom the player was wary on its evening.
pub fn Notebook.is_wary_of(self, report: Report) -> Bool {
  travelers.profits(report.teller.trade, report.topic.subject(), report.condition)
    and @wary.has((report.teller.name, report.topic.evening()))
}

// Whether every step from the report `earlier` down to the report `id` has been traced.
pub spec fn Notebook.knows_path(self, rumors: Rumors, id: ReportId, earlier: ReportId) -> Bool {
  require id < rumors.reports.size
  decreases id

  id == earlier
    or (@traced.has(id)
      and rumors.reports[id].basis is :heard(from, _)
      and @knows_path(rumors, from, earlier))
}

// Whether the crew has been told of every step that this report took, and of how it began.
pub spec fn is_fully_traced(traced: Set<ReportId>, rumors: Rumors, id: ReportId) -> Bool {
  require id < rumors.reports.size

  every link: ReportId {
    if rumors.descends(id, link) { traced.has(link) }
  }
}

// Whether this traveler is on the part of a report's trail that's known.
pub spec fn Notebook.names(self, rumors: Rumors, id: ReportId, traveler: Traveler) -> Bool {
  require id < rumors.reports.size
  decreases id

  rumors.reports[id].teller == traveler
    or (@traced.has(id)
      and rumors.reports[id].basis is :heard(from, _)
      and @names(rumors, from, traveler))
}

// Whether any voice that's known to come from this report is doubted.
pub spec fn Notebook.doubts_source(self, rumors: Rumors, source: Int) -> Bool {
  require every id in @heard { id < rumors.reports.size }

  any id in @heard { @source(rumors, id) == source and @doubted.has(id) }
}

// Whether the voice that's believed on this report's topic is known to come from it.
pub spec fn Notebook.believes_source(self, rumors: Rumors, source: Int) -> Bool {
  require every id in @heard { id < rumors.reports.size }

  0 <= source < rumors.reports.size
    and @believed.get(rumors.reports[source].topic) is some(id)
    and @heard.has(id)
    and @source(rumors, id) == source
}

// Whether something that was heard is known to come from this report, none of that is doubted, and
// wariness doesn't leave it out.
pub spec fn Notebook.counts_source(self, rumors: Rumors, source: Int) -> Bool {
  require every id in @heard { id < rumors.reports.size }

  (any id in @heard { @source(rumors, id) == source })
    and not @doubts_source(rumors, source)
    and (not @is_wary_of(rumors.reports[source]) or @believes_source(rumors, source))
}

// How many counted sources say this. It goes through the reports and not the voices, so repeating a
// story can't add to it.
pub spec fn Notebook.sources_saying(
  self,
  rumors: Rumors,
  topic: Topic,
  condition: Condition,
) -> Int {
  require every id in @heard { id < rumors.reports.size }
  claim result >= 0

  range_list(0, rumors.reports.size).count(
    source => @counts_source(rumors, source)
      and rumors.reports[source].topic == topic
      and rumors.reports[source].condition == condition
  )
}

// What the believed witness says about this topic, if there is one.
pub spec fn Notebook.on_trust(self, rumors: Rumors, topic: Topic) -> Condition? {
  require every id in @heard { id < rumors.reports.size }

  if @believed.get(topic) is some(id) and @heard.has(id) and rumors.reports[id].topic == topic {
    rumors.reports[id].condition
  } else {
    none
  }
}

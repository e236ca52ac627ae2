// Why counting the notebook's witnesses comes to the same as counting its sources.
part of navigator

pub proof fn pick_is_preferred(
  witnesses: [Witness],
  notes: Notebook,
  rumors: Rumors,
  wagon: Wagon,
  pick: Leg,
  other: Leg,
) {
  require every id in notes.heard { id < rumors.reports.size }
  require counts_each_source_once(witnesses, notes, rumors)
  require recommend(witnesses, wagon) == pick and wagon.camp.legs().has(other)
  claim is_set_aside(witnesses, wagon, other) or is_preferred(notes, rumors, wagon, pick, other)

  risk_goes_by_sources(witnesses, notes, rumors, wagon, pick)
  risk_goes_by_sources(witnesses, notes, rumors, wagon, other)
}

proof fn risk_goes_by_sources(
  witnesses: [Witness],
  notes: Notebook,
  rumors: Rumors,
  wagon: Wagon,
  leg: Leg,
) {
  require every id in notes.heard { id < rumors.reports.size }
  require counts_each_source_once(witnesses, notes, rumors)
  claim risk(witnesses, wagon, leg) == risk_by_sources(notes, rumors, wagon, leg)
}

pub proof fn witnesses_count_sources(witnesses: [Witness], notes: Notebook, rumors: Rumors) {
  require every id in notes.heard { id < rumors.reports.size }
  require witnesses == notes.witnesses(rumors)
  claim counts_each_source_once(witnesses, notes, rumors)

  prove every topic: Topic {
    tally(witnesses, topic).good == notes.sources_saying(rumors, topic, :good)
      and tally(witnesses, topic).bad == notes.sources_saying(rumors, topic, :bad)
  } by {
    side_counts_sources(witnesses, notes, rumors, topic, :good)
    side_counts_sources(witnesses, notes, rumors, topic, :bad)
  }
}

proof fn side_counts_sources(
  witnesses: [Witness],
  notes: Notebook,
  rumors: Rumors,
  topic: Topic,
  condition: Condition,
) {
  require every id in notes.heard { id < rumors.reports.size }
  require witnesses == notes.witnesses(rumors)
  claim witnesses.count(witness => counts(witness, topic) and witness.condition == condition)
    == notes.sources_saying(rumors, topic, condition)

  count_by_source(
    witnesses,
    rumors.reports.size,
    witness => counts(witness, topic) and witness.condition == condition,
  )
  count_same(
    range_list(0, rumors.reports.size),
    source => is_source(
      witnesses,
      source,
      witness => counts(witness, topic) and witness.condition == condition,
    ),
    source => notes.counts_source(rumors, source)
      and rumors.reports[source].topic == topic
      and rumors.reports[source].condition == condition,
  )
}

pub spec fn is_source(witnesses: [Witness], source: Int, counted: fn(Witness) -> Bool) -> Bool {
  any witness in witnesses { witness.source == source and counted(witness) }
}

// If no two witnesses share a source, to count witnesses is to count their sources.
pub proof fn count_by_source(witnesses: [Witness], reports: Int, counted: fn(Witness) -> Bool) {
  require reports >= 0 and every witness in witnesses { witness.source < reports }
  require every later in 0..witnesses.size {
    every earlier in 0..later { witnesses[earlier].source != witnesses[later].source }
  }

  claim witnesses.count(counted)
    == range_list(0, reports).count(source => is_source(witnesses, source, counted))
  decreases witnesses.size

  last = witnesses.last() else return
  rest = witnesses[..witnesses.size - 1]
  count_by_source(rest, reports, counted)
  count_differs_at(
    range_list(0, reports),
    last.source,
    source => is_source(witnesses, source, counted),
    source => is_source(rest, source, counted),
  )
}

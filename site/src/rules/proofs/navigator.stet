// Why Ilse's count and her pick go by the notebook's sources, and by nothing else.
part of navigator

// Nothing about the witnesses bears on a leg's danger but how many are on each side, and what
// the believed one says.
pub proof fn danger_goes_by_the_count(a: [Witness], b: [Witness], wagon: Wagon) {
  require every topic: Topic { tally(a, topic) == tally(b, topic) }
  claim every leg: Leg { danger(a, wagon, leg) == danger(b, wagon, leg) }
}

pub proof fn pick_is_preferred(
  witnesses: [Witness],
  notes: Notebook,
  rumors: Rumors,
  wagon: Wagon,
  pick: Leg,
  other: Leg,
) {
  require every id in notes.heard { id < rumors.reports.size }
  require counts_each_source_once(witnesses, notes, rumors)
  require recommend(witnesses, wagon) == pick and wagon.camp.legs().has(other)
  claim is_set_aside(witnesses, wagon, other) or is_preferred(notes, rumors, wagon, pick, other)

  risk_goes_by_sources(witnesses, notes, rumors, wagon, pick)
  risk_goes_by_sources(witnesses, notes, rumors, wagon, other)
}

proof fn risk_goes_by_sources(
  witnesses: [Witness],
  notes: Notebook,
  rumors: Rumors,
  wagon: Wagon,
  leg: Leg,
) {
  require every id in notes.heard { id < rumors.reports.size }
  require counts_each_source_once(witnesses, notes, rumors)
  claim risk(witnesses, wagon, leg) == risk_by_sources(notes, rumors, wagon, leg)
}

// However many voices a witness has, it adds just one to its side.
pub proof fn witnesses_count_sources(witnesses: [Witness], notes: Notebook, rumors: Rumors) {
  require every id in notes.heard { id < rumors.reports.size }
  require witnesses == notes.witnesses(rumors)
  claim counts_each_source_once(witnesses, notes, rumors)

  prove every topic: Topic {
    tally(witnesses, topic).good == notes.sources_saying(rumors, topic, :good)
      and tally(witnesses, topic).bad == notes.sources_saying(rumors, topic, :bad)
  } by {
    side_counts_sources(witnesses, notes, rumors, topic, :good)
    side_counts_sources(witnesses, notes, rumors, topic, :bad)
  }
}

proof fn side_counts_sources(
  witnesses: [Witness],
  notes: Notebook,
  rumors: Rumors,
  topic: Topic,
  condition: Condition,
) {
  require every id in notes.heard { id < rumors.reports.size }
  require witnesses == notes.witnesses(rumors)
  claim witnesses.count(witness => counts(witness, topic) and witness.condition == condition)
    == notes.sources_saying(rumors, topic, condition)

  counting.count_by_source(
    witnesses,
    rumors.reports.size,
    witness => counts(witness, topic) and witness.condition == condition,
  )
  count_same(
    range_list(0, rumors.reports.size),
    source => counting.is_source(
      witnesses,
      source,
      witness => counts(witness, topic) and witness.condition == condition,
    ),
    source => notes.counts_source(rumors, source)
      and rumors.reports[source].topic == topic
      and rumors.reports[source].condition == condition,
  )
}

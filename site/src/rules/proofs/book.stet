// Why counting a traveler's witnesses comes to the same as counting the stories that they began.
part of book

proof fn a_story_counts_once(
  journey: Journey,
  witnesses: [Witness],
  traveler: Traveler,
  kind: Outcome,
) {
  require witnesses == journey.notebook.witnesses(journey.world.rumors)
  claim witnesses.count(witness => outcome(journey, witness, traveler) == kind)
    == stories_on_record(journey, traveler, kind)

  reports = journey.world.rumors.reports.size
  count_same(
    witnesses,
    witness => outcome(journey, witness, traveler) == kind,
    witness => outcome_by_source(journey, witness.source, traveler) == kind,
  )
  counting.count_by_source(
    witnesses,
    reports,
    witness => outcome_by_source(journey, witness.source, traveler) == kind,
  )
  count_same(
    range_list(0, reports),
    source => counting.is_source(
      witnesses,
      source,
      witness => outcome_by_source(journey, witness.source, traveler) == kind,
    ),
    source => is_on_record(journey, source, traveler, kind),
  )
}

proof fn a_lie_is_one_exposed(journey: Journey, witnesses: [Witness], traveler: Traveler) {
  require witnesses == journey.notebook.witnesses(journey.world.rumors)
  claim (witnesses.count(witness => outcome(journey, witness, traveler) == :lie) > 0)
    == journey.is_disproved(traveler)

  prove every witness in witnesses {
    (outcome(journey, witness, traveler) == :lie)
      == (journey.world.rumors.reports[witness.source].teller == traveler
        and journey.has_disproved(witness))
  }
}

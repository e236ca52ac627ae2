// Counting witnesses by their sources, for the book's proofs and the navigator's.
import ../notebook { Witness }

pub spec fn is_source(witnesses: [Witness], source: Int, counted: fn(Witness) -> Bool) -> Bool {
  any witness in witnesses { witness.source == source and counted(witness) }
}

// If no two witnesses share a source, to count witnesses is to count their sources.
pub proof fn count_by_source(witnesses: [Witness], reports: Int, counted: fn(Witness) -> Bool) {
  require reports >= 0 and every witness in witnesses { witness.source < reports }
  require every later in 0..witnesses.size {
    every earlier in 0..later { witnesses[earlier].source != witnesses[later].source }
  }

  claim witnesses.count(counted)
    == range_list(0, reports).count(source => is_source(witnesses, source, counted))
  decreases witnesses.size

  last = witnesses.last() else return
  rest = witnesses[..witnesses.size - 1]
  count_by_source(rest, reports, counted)
  count_differs_at(
    range_list(0, reports),
    last.source,
    source => is_source(witnesses, source, counted),
    source => is_source(rest, source, counted),
  )
}

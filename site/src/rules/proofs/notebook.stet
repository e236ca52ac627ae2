// What tracing does to the sources of reports.
part of notebook

// Two reports that are known to have passed through the same mouth have one source, even if nobody
// knows how the story began.
pub proof fn shared_teller_means_one_source(
  notebook: Notebook,
  rumors: Rumors,
  a: ReportId,
  b: ReportId,
  shared: ReportId,
) {
  require a < rumors.reports.size and b < rumors.reports.size
  require notebook.knows_path(rumors, a, shared) and notebook.knows_path(rumors, b, shared)
  claim notebook.source(rumors, a) == notebook.source(rumors, b)
  decreases a + b

  if a != shared and rumors.reports[a].basis is :heard(from, _) {
    shared_teller_means_one_source(notebook, rumors, from, b, shared)
  } else if b != shared and rumors.reports[b].basis is :heard(from, _) {
    shared_teller_means_one_source(notebook, rumors, a, from, shared)
  }
}

proof fn source_ends_the_known_trail(notes: Notebook, rumors: Rumors, id: ReportId) {
  require id < rumors.reports.size
  claim notes.traced.has(notes.source(rumors, id)) == is_fully_traced(notes.traced, rumors, id)
  claim notes.names(rumors, id, rumors.reports[notes.source(rumors, id)].teller)
  decreases id

  if rumors.reports[id].basis is :heard(from, _) {
    source_ends_the_known_trail(notes, rumors, from)
  }
}

// After `voice` is traced, any report has the source that it had, or else the same one as `voice`.
pub proof fn trace_moves_one_story(
  before: Notebook,
  after: Notebook,
  rumors: Rumors,
  voice: ReportId,
  id: ReportId,
) {
  require voice < rumors.reports.size and id < rumors.reports.size
  require every link: ReportId {
    after.traced.has(link) == (before.traced.has(link) or rumors.can_trace(voice, link))
  }

  claim after.source(rumors, id) == before.source(rumors, id)
    or after.source(rumors, id) == after.source(rumors, voice)
  decreases id

  if rumors.can_trace(voice, id) {
    trail_has_one_source(after, rumors, voice, id)
  } else if rumors.reports[id].basis is :heard(from, _) {
    trace_moves_one_story(before, after, rumors, voice, from)
  }
}

proof fn trail_has_one_source(notes: Notebook, rumors: Rumors, voice: ReportId, id: ReportId) {
  require voice < rumors.reports.size and id < rumors.reports.size and rumors.can_trace(voice, id)
  require every link: ReportId {
    if rumors.can_trace(voice, link) { notes.traced.has(link) }
  }

  claim notes.source(rumors, id) == notes.source(rumors, voice)
  decreases voice

  if voice != id and rumors.reports[voice].basis is :heard(from, true) {
    trail_has_one_source(notes, rumors, from, id)
  }
}

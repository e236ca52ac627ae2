// Once the wagon has sailed, nothing changes that evening.
import ../chart { Condition, Topic }
import ../journey { Journey, Move }
import ../navigator
import ../notebook { Notebook }
import ../rumors { ReportId, Rumors }
import ../travelers { Name }

// Whether the crew has sailed from the evening on which this could be asked. A wagon that's lost
// may never have left its camp's stage.
spec fn is_bygone(crossing: Journey, topic: Topic) -> Bool {
  topic.evening() < crossing.wagon.camp.stage or crossing.wagon.ending is not none
}

// A `proof fn` can't make a call that edits, as `play` does, so this is an ordinary function that
// nothing calls. Its answer is ProofOnly because the rule needs `every` and a spec function, which
// code can't run.
pub fn a_move_leaves_bygones_alone(before: Journey, move: Move, topic: Topic) -> ProofOnly<Bool> {
  proved require is_bygone(before, topic)
    or (move is :sail(_) and before.allows(move) and before.wagon.camp.topics().has(topic))
  claim result

  var after = copy before
  _ = after.play(move)

  spec rumors = before.world.rumors
  prove every link: ReportId {
    if is_about(rumors, link, topic) {
      after.notebook.traced.has(link) == before.notebook.traced.has(link)
    }
  } by {
    if move is :trace(id) and before.allows(move) { a_trail_keeps_its_topic(rumors, id, link) }
  }

  prove is_bygone(after, topic)
  prove every at, passage in before.log { after.log.get(at) == passage }
  prove agree_about(before.notebook, after.notebook, rumors, topic)
  proof same_tally(before, after, topic)

  // It stays bygone, so this holds for any run of moves. The log has each evening's pick.
  proof_only(
    is_bygone(after, topic)
      and navigator.tally(after.witnesses(), topic) == navigator.tally(before.witnesses(), topic)
      and after.notebook.believed.get(topic) == before.notebook.believed.get(topic)
      and every at, passage in before.log { after.log.get(at) == passage },
  )
}

spec fn is_about(rumors: Rumors, id: ReportId, topic: Topic) -> Bool {
  id < rumors.reports.size and rumors.reports[id].topic == topic
}

spec fn agree_about(a: Notebook, b: Notebook, rumors: Rumors, topic: Topic) -> Bool {
  a.believed.get(topic) == b.believed.get(topic)
    and (every name: Name {
      a.wary.has((name, topic.evening())) == b.wary.has((name, topic.evening()))
    })
    and every id: ReportId {
      if is_about(rumors, id, topic) {
        a.heard.has(id) == b.heard.has(id)
          and a.traced.has(id) == b.traced.has(id)
          and a.doubted.has(id) == b.doubted.has(id)
      }
    }
}

proof fn a_trail_keeps_its_topic(rumors: Rumors, id: ReportId, link: ReportId) {
  require id < rumors.reports.size
  claim if rumors.can_trace(id, link) { is_about(rumors, link, rumors.reports[id].topic) }
  decreases id

  if rumors.reports[id].basis is :heard(from, true) { a_trail_keeps_its_topic(rumors, from, link) }
}

proof fn same_source(a: Notebook, b: Notebook, rumors: Rumors, topic: Topic, id: ReportId) {
  require agree_about(a, b, rumors, topic) and is_about(rumors, id, topic)
  claim a.source(rumors, id) == b.source(rumors, id)
  decreases id

  if rumors.reports[id].basis is :heard(from, _) { same_source(a, b, rumors, topic, from) }
}

proof fn same_tally(a: Journey, b: Journey, topic: Topic) {
  require identical(a.world, b.world) and agree_about(a.notebook, b.notebook, a.world.rumors, topic)
  claim navigator.tally(a.witnesses(), topic) == navigator.tally(b.witnesses(), topic)

  same_side(a.notebook, b.notebook, a.world.rumors, topic, :good)
  same_side(a.notebook, b.notebook, a.world.rumors, topic, :bad)  // Each side is counted apart.
}

proof fn same_side(a: Notebook, b: Notebook, rumors: Rumors, topic: Topic, condition: Condition) {
  require every id in a.heard { id < rumors.reports.size }
  require every id in b.heard { id < rumors.reports.size }
  require agree_about(a, b, rumors, topic)
  claim a.sources_saying(rumors, topic, condition) == b.sources_saying(rumors, topic, condition)

  prove every id: ReportId {
    if is_about(rumors, id, topic) { a.source(rumors, id) == b.source(rumors, id) }
  } by {
    same_source(a, b, rumors, topic, id)
  }

  prove every id: ReportId {
    if is_about(rumors, id, topic) { a.counts_source(rumors, id) == b.counts_source(rumors, id) }
  } by {
    prove a.doubts_source(rumors, id) == b.doubts_source(rumors, id)
    prove a.believes_source(rumors, id) == b.believes_source(rumors, id)
    prove a.is_wary_of(rumors.reports[id]) == b.is_wary_of(rumors.reports[id])
  }
}

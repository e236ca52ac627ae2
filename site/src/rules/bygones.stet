// Once the wagon has sailed, nothing changes that evening. Nothing here runs.
import ./chart { Condition, Topic }
import ./journey { Journey, Move }
import ./navigator
import ./notebook { Notebook }
import ./rumors { ReportId, Rumors }
import ./travelers { Name }

// Whether the crew has sailed from the evening on which this could be asked. A wagon that's lost
// may never have left its camp's stage.
spec fn is_bygone(crossing: Journey, topic: Topic) -> Bool {
  topic.evening() < crossing.wagon.camp.stage or crossing.wagon.ending is not none
}

pub fn a_move_leaves_bygones_alone(before: Journey, move: Move, topic: Topic) -> ProofOnly<Bool> {
  proved require is_bygone(before, topic)
    or (move is :sail(_) and before.allows(move) and before.wagon.camp.topics().has(topic))
  claim result

  var after = copy before
  _ = after.play(move)

  spec talk = before.world.rumors
  prove every link: ReportId {
    if is_about(talk, link, topic) {
      after.notebook.traced.has(link) == before.notebook.traced.has(link)
    }
  } by {
    if move is :trace(id) and before.allows(move) { a_trail_keeps_its_topic(talk, id, link) }
  }

  prove is_bygone(after, topic)
  prove every at, passage in before.log { after.log.get(at) == passage }
  prove agree_about(before.notebook, after.notebook, talk, topic)
  proof same_tally(before, after, topic)

  // It stays bygone, so this holds for any run of moves. The log has each evening's pick.
  proof_only(
    is_bygone(after, topic)
      and navigator.tally(after.witnesses(), topic) == navigator.tally(before.witnesses(), topic)
      and after.notebook.believed.get(topic) == before.notebook.believed.get(topic)
      and every at, passage in before.log { after.log.get(at) == passage },
  )
}

spec fn is_about(talk: Rumors, id: ReportId, topic: Topic) -> Bool {
  id < talk.reports.size and talk.reports[id].topic == topic
}

spec fn agree_about(a: Notebook, b: Notebook, talk: Rumors, topic: Topic) -> Bool {
  a.believed.get(topic) == b.believed.get(topic)
    and (every name: Name {
      a.wary.has((name, topic.evening())) == b.wary.has((name, topic.evening()))
    })
    and every id: ReportId {
      if is_about(talk, id, topic) {
        a.heard.has(id) == b.heard.has(id)
          and a.traced.has(id) == b.traced.has(id)
          and a.doubted.has(id) == b.doubted.has(id)
      }
    }
}

proof fn a_trail_keeps_its_topic(talk: Rumors, id: ReportId, link: ReportId) {
  require id < talk.reports.size
  claim if talk.can_trace(id, link) { is_about(talk, link, talk.reports[id].topic) }
  decreases id

  if talk.reports[id].basis is :heard(from, true) { a_trail_keeps_its_topic(talk, from, link) }
}

proof fn same_source(a: Notebook, b: Notebook, talk: Rumors, topic: Topic, id: ReportId) {
  require agree_about(a, b, talk, topic) and is_about(talk, id, topic)
  claim a.source(talk, id) == b.source(talk, id)
  decreases id

  if talk.reports[id].basis is :heard(from, _) { same_source(a, b, talk, topic, from) }
}

proof fn same_tally(a: Journey, b: Journey, topic: Topic) {
  require identical(a.world, b.world) and agree_about(a.notebook, b.notebook, a.world.rumors, topic)
  claim navigator.tally(a.witnesses(), topic) == navigator.tally(b.witnesses(), topic)

  same_side(a.notebook, b.notebook, a.world.rumors, topic, :good)
  same_side(a.notebook, b.notebook, a.world.rumors, topic, :bad)  // Each side is counted apart.
}

proof fn same_side(a: Notebook, b: Notebook, talk: Rumors, topic: Topic, condition: Condition) {
  require every id in a.heard { id < talk.reports.size }
  require every id in b.heard { id < talk.reports.size }
  require agree_about(a, b, talk, topic)
  claim a.sources_saying(talk, topic, condition) == b.sources_saying(talk, topic, condition)

  prove every id: ReportId {
    if is_about(talk, id, topic) { a.source(talk, id) == b.source(talk, id) }
  } by {
    same_source(a, b, talk, topic, id)
  }

  prove every id: ReportId {
    if is_about(talk, id, topic) { a.counts_source(talk, id) == b.counts_source(talk, id) }
  } by {
    prove a.doubts_source(talk, id) == b.doubts_source(talk, id)
    prove a.believes_source(talk, id) == b.believes_source(talk, id)
    prove a.is_wary_of(talk.reports[id]) == b.is_wary_of(talk.reports[id])
  }
}

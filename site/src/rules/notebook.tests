import ./travelers { Traveler }

const someone = Traveler { name: :kesi, trade: :tinker }

// Report 0 is a lie, which 1 and 2 heard from the liar. 3 and 4 heard it from 2, who didn't say
// where it came from. Report 5 agrees with them all, but is a sighting of its own.
fn one_lie_and_a_mirage() -> Rumors {
  var rumors = Rumors()
  rumors.start(someone, :well(:whalebone), :good, :lie)
  rumors.pass_on(0, someone)
  rumors.pass_on(0, someone)
  rumors.pass_on(2, someone, with_history: false)
  rumors.pass_on(2, someone, with_history: false)
  rumors.start(someone, :well(:whalebone), :good, :sighting(:from_afar))
  rumors
}

fn groups_after(traces: [ReportId]) -> List<List<ReportId>> {
  rumors = one_lie_and_a_mirage()
  var notebook = Notebook { heard: [1, 2, 3, 4, 5] }
  for id in traces { notebook.trace(rumors, id) }
  notebook.witnesses(rumors).map(witness => witness.voices)
}

test "voices count separately until they're known to share a source" {
  expect groups_after([]) == [[1], [2], [3], [4], [5]]
  expect groups_after([1]) == [[1], [2], [3], [4], [5]]
  expect groups_after([1, 2]) == [[1, 2], [3], [4], [5]]
}

test "a shared go-between makes one witness, though the trail stops there" {
  expect groups_after([3, 4]) == [[1], [2, 3, 4], [5]]
  expect groups_after([1, 3, 4]) == [[1], [2, 3, 4], [5]]
}

test "pieces of a trail join up in any order, and mere agreement joins nothing" {
  expect groups_after([1, 2, 3, 4, 5]) == [[1, 2, 3, 4], [5]]
  expect groups_after([5, 4, 3, 2, 1]) == [[1, 2, 3, 4], [5]]
}

test "doubt follows a story to its source, and is lifted from all of it at once" {
  rumors = one_lie_and_a_mirage()
  var notebook = Notebook { heard: [1, 2, 5] }
  notebook.set_doubt(notebook.witnesses(rumors)[1], true)
  notebook.trace(rumors, 1)
  notebook.trace(rumors, 2)
  expect notebook.witnesses(rumors).map(witness => witness.is_doubted) == [true, false]
  notebook.set_doubt(notebook.witnesses(rumors)[0], false)
  expect notebook.witnesses(rumors).map(witness => witness.is_doubted) == [false, false]
}

expect Notebook {}.witnesses(Rumors()).is_empty()

import ../rules/travelers { Traveler }

test "branches get rows of their own, and tellings that lead to no voice are left out" {
  someone = Traveler { name: :kesi, trade: :tinker }
  var rumors = Rumors()
  rumors.start(someone, :well(:whalebone), :good, :lie)
  for from in [0, 0, 1, 1, 0] { rumors.pass_on(from, someone) }

  places = lay_out(rumors, 0, [3, 4, 2]).map(node => (Int(node.id), node.column, node.row))
  expect places == [(0, 0, 0), (1, 1, 0), (3, 2, 0), (4, 2, 1), (2, 1, 2)]
}

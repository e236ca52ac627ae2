// A story's family tree: who told whom, from its source on the left to the people you heard it
// from.
import ../rules/rumors { ReportId, Rumors }
import ../rules/travelers { Traveler }
import ./liar_mark { LiarSeal }
import ./portrait { Cameo }

const column_width = 72
const row_height = 46

data Node { key id: ReportId, column: Int, row: Int, parent_row: Int }

// A teller's first hearer stays on the same row, and each later one goes below all that's drawn.
fn lay_out(rumors: Rumors, source: ReportId, voices: [ReportId]) -> List<Node> {
  members = Set.of(voices.flat_map(voice => rumors.trail(voice, source))).into_list()
  var nodes = List<Node>()
  place(edit nodes, rumors, members, Node { id: source, column: 0, row: 0, parent_row: 0 })
  nodes
}

fn place(edit nodes: List<Node>, rumors: Rumors, members: [ReportId], node: Node) {
  nodes.push(node)
  hearers = members.filter(id => rumors.reports[id].basis is :heard(from, _) and from == node.id)
  for i, id in hearers {
    row = if i == 0 { node.row } else { nodes[nodes.size - 1].row + 1 }
    place(edit nodes, rumors, members, Node {
      id,
      column: node.column + 1,
      row,
      parent_row: node.row,
    })
  }
}

fn describe(rumors: Rumors, nodes: [Node]) -> Text {
  tellings = nodes[1..].filter_map(node => {
    report = rumors.reports[node.id]
    :heard(from, _) = report.basis else return none
    "{rumors.reports[from].teller.name.label} told {report.teller.name.label}"
  })

  if tellings.is_empty() {
    rumors.reports[nodes[0].id].teller.name.label
  } else {
    tellings.join(", ")
  }
}

pub view Lineage(rumors: Rumors, source: ReportId, voices: [ReportId], liars: Set<Traveler>) {
  nodes = lay_out(rumors, source, voices)
  width = (nodes.map(node => node.column).max() else 0) * column_width + 48
  height = (nodes[nodes.size - 1].row + 1) * row_height

  <svg
    class="lineage"
    width={width}
    viewBox="-24 -16 {width} {height}"
    role="img"
    aria-label={describe(rumors, nodes)}
  >
    for node in nodes {
      teller = rumors.reports[node.id].teller
      rise = (node.parent_row - node.row) * row_height
      <g
        transform="translate({node.column * column_width} {node.row * row_height})"
        class.absent={not voices.has(node.id)}
      >
        if node.column > 0 {
          <path
            class="arrow"
            d="M{17 - column_width} {rise} C-32 {rise} -50 0 -18 0 m-4 -3 l4 3 l-4 3"
          />
        }
        <g transform="scale(0.58)"><Cameo traveler={teller}/></g>
        if liars.has(teller) { <g transform="translate(13 -8) scale(0.62)"><LiarSeal/></g> }
        <text y="26">{teller.name.label}</text>
      </g>
    }
  </svg>
}

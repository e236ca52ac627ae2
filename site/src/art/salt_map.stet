// A map of the salt, which can show rumor or truth.
import extra/zoomable { Zoomable }
import ../rules/chart { Camp, Leg, Topic }
import ../rules/maps { Beliefs }
import ../words/terms
import ./map_marks { CrustLine, ErrorMark, Track, TrustMark, WellMark, WindMark }

data Point { x: Int, y: Int }

// The camps are nudged off their grid, so that the map looks surveyed by hand.
fn position(camp: Camp) -> Point {
  Point {
    x: 44 + camp.stage * 101 + Int(camp) * 7 % 11,
    y: 36 + camp.lane * 102 + Int(camp) * Int(camp) * 5 % 23,
  }
}

fn along(leg: Leg, percent: Int) -> Point {
  (from, to) = (position(leg.from), position(leg.to))
  Point { x: from.x + (to.x - from.x) * percent / 100, y: from.y + (to.y - from.y) * percent / 100 }
}

// Slanting legs cross at their middles, so their marks sit to either side of that.
fn anchor(topic: Topic) -> Text {
  point = match topic {
    :crust(leg) => along(leg, 66)
    :wind(leg) => along(leg, 37)
    :well(camp) => position(camp)
  }

  "translate({point.x} {point.y})"
}

fn line(leg: Leg, percent: Int = 100) -> Text {
  (from, to) = (position(leg.from), along(leg, percent))
  "M{from.x} {from.y}L{to.x} {to.y}"
}

fn caption(beliefs: Beliefs, topic: Topic) -> Text {
  "{terms.topic_name(topic)}: {terms.belief_word(topic.subject(), beliefs.get(topic) else :unknown)}"
}

// `reached` is the wagon's last camp, so a leg that leaves from there was never finished.
pub view SaltMap(
  label: Str,
  beliefs: Beliefs,
  sailed: [Leg],
  reached: Camp,
  errors: [Topic] = [],
  trusted: [Topic] = [],
) {
  track = sailed.map(leg => line(leg, percent: if leg.from == reached { 60 } else { 100 })).join("")

  <Zoomable label={label} most={4.0} class="map light">
    <svg viewBox="0 0 700 330" role="img" aria-label={label}>
      <Shores/>
      <Track path={track}/>
      <circle class="here" transform={anchor(:well(reached))} r="17"/>
      for leg in chart.all_legs() key (leg.from, leg.to) {
        <g>
          <title>{caption(beliefs, :crust(leg))}</title>
          <CrustLine path={line(leg)} belief={beliefs.get(:crust(leg)) else :unknown}/>
        </g>
      }
      for leg in chart.all_legs() key (leg.from, leg.to) {
        <g transform={anchor(:wind(leg))}>
          <title>{caption(beliefs, :wind(leg))}</title>
          <WindMark belief={beliefs.get(:wind(leg)) else :unknown}/>
        </g>
      }
      for camp in Camp.all { <Place camp={camp} beliefs={beliefs}/> }
      for i, topic in errors key i { <g transform={anchor(topic)}><ErrorMark/></g> }
      for i, topic in trusted key i {
        <g transform={anchor(topic)}>
          <title>"{terms.topic_name(topic)}: taken on trust"</title>
          <TrustMark/>
        </g>
      }
    </svg>
  </Zoomable>
}

view Place(camp: Camp, beliefs: Beliefs) {
  <g transform={anchor(:well(camp))}>
    if camp.is_harbor() {
      <path d="M-10 8 V-2 l5 -5 l5 5 V-8 l5 -6 l5 6 V8Z" fill="#4a3528"/>
    } else {
      <title>{caption(beliefs, :well(camp))}</title>
      <WellMark belief={beliefs.get(:well(camp)) else :unknown}/>
    }
    <text y="24">{camp.label}</text>
  </g>
}

view Shores() {
  <rect width="700" height="330" fill="#fbf5e6"/>
  <path class="shore" d="M-20 -20 H84 Q96 30 62 66 T56 130 T60 200 T78 270 T110 350 V420 H-20Z"/>
  <path
    class="shore"
    d="M720 -20 H620 Q650 10 642 50 T650 110 T644 170 T648 240 T600 350 V420 H720Z"
  />
  <g transform="translate(32 288)">
    <path d="M0 -20 L4 -4 L16 0 L4 4 L0 18 L-4 4 L-16 0 L-4 -4Z" fill="#6c7044"/>
    <text y="-25">"N"</text>
  </g>
  <text class="legend" x="350" y="312">"THE GREAT SALT"</text>
}

// A map of the salt, which can show rumor or truth.
import extra/zoomable { Zoomable }
import ../rules/chart { Camp, Leg, Topic }
import ../rules/maps { Readings }
import ../words/terms
import ./map_marks { CrustLine, ErrorMark, QuickestLine, Track, TrustMark, WellMark, WindMark }

data Point { x: Int, y: Int }

// On a phone the map is given a quarter turn, with north to the right, so that it needn't shrink.
table Sheet | width: Int | height: Int {
  wide      | 700        | 330
  tall      | 320        | 700
}

fn Sheet.turned(self, point: Point) -> Point {
  if self == :tall { Point { x: @width - point.y, y: point.x } } else { point }
}

// The camps are nudged off their grid, so that the map looks surveyed by hand.
fn Sheet.position(self, camp: Camp) -> Point {
  @turned(Point {
    x: 44 + camp.stage * 101 + Int(camp) * 7 % 11,
    y: 36 + camp.lane * 102 + Int(camp) * Int(camp) * 5 % 23,
  })
}

fn Sheet.along(self, leg: Leg, percent: Int) -> Point {
  (from, to) = (@position(leg.from), @position(leg.to))
  Point { x: from.x + (to.x - from.x) * percent / 100, y: from.y + (to.y - from.y) * percent / 100 }
}

// Slanting legs cross at their middles, so their marks sit to either side of that.
fn Sheet.anchor(self, topic: Topic) -> Text {
  point = match topic {
    :crust(leg) => @along(leg, 66)
    :wind(leg) => @along(leg, 37)
    :well(camp) => @position(camp)
  }

  "translate({point.x} {point.y})"
}

fn Sheet.line(self, leg: Leg, percent: Int = 100) -> Text {
  (from, to) = (@position(leg.from), @along(leg, percent))
  "M{from.x} {from.y}L{to.x} {to.y}"
}

fn caption(readings: Readings, topic: Topic) -> Text {
  "{terms.topic_name(topic)}: {terms.reading_word(topic.subject(), readings.get(topic) else :unknown)}"
}

fn sheet_for_window() -> Sheet {
  if Window.matches_media("(max-width: 40rem)") { :tall } else { :wide }
}

var fitting_sheet = sheet_for_window()

task follow_window {
  loop {
    await Window.wait_for(["resize"])
    @fitting_sheet = sheet_for_window()
  }
}

// `reached` is the wagon's last camp, so a leg that leaves from there was never finished.
pub view SaltMap(
  label: Str,
  readings: Readings,
  sailed: [Leg],
  reached: Camp,
  errors: [Topic] = [],
  trusted: [Topic] = [],
  quickest: [Leg] = [],
) {
  sheet = @fitting_sheet
  track =
    sailed.map(leg => sheet.line(leg, percent: if leg.from == reached { 60 } else { 100 })).join("")

  <Zoomable label={label} most={4.0} class="map light">
    <svg viewBox="0 0 {sheet.width} {sheet.height}" role="img" aria-label={label}>
      <Shores sheet={sheet}/>
      if not quickest.is_empty() {
        <QuickestLine path={quickest.map(leg => sheet.line(leg)).join("")}/>
      }
      <Track path={track}/>
      <circle class="here" transform={sheet.anchor(:well(reached))} r="17"/>
      for leg in chart.all_legs() key (leg.from, leg.to) {
        <g>
          <title>{caption(readings, :crust(leg))}</title>
          <CrustLine path={sheet.line(leg)} reading={readings.get(:crust(leg)) else :unknown}/>
        </g>
      }
      for leg in chart.all_legs() key (leg.from, leg.to) {
        <g transform={sheet.anchor(:wind(leg))}>
          <title>{caption(readings, :wind(leg))}</title>
          <WindMark reading={readings.get(:wind(leg)) else :unknown}/>
        </g>
      }
      for i, topic in errors key i { <g transform={sheet.anchor(topic)}><ErrorMark/></g> }
      for i, topic in trusted key i {
        <g transform={sheet.anchor(topic)}>
          <title>"{terms.topic_name(topic)}: taken on trust"</title>
          <TrustMark/>
        </g>
      }
      for camp in Camp.all { <Place sheet={sheet} camp={camp} readings={readings}/> }
    </svg>
  </Zoomable>
}

view Place(sheet: Sheet, camp: Camp, readings: Readings) {
  <g transform={sheet.anchor(:well(camp))}>
    if camp.is_harbor() {
      <path d="M-10 8 V-2 l5 -5 l5 5 V-8 l5 -6 l5 6 V8Z" fill="#4a3528"/>
    } else {
      <title>{caption(readings, :well(camp))}</title>
      <WellMark reading={readings.get(:well(camp)) else :unknown}/>
    }
    <text y="24">{camp.label}</text>
  </g>
}

// The shores run on past the sheet, to fill a frame that's wider than it is.
view Shores(sheet: Sheet) {
  angle = if sheet == :tall { 90 } else { 0 }
  corner = sheet.turned(Point { x: 0, y: 0 })
  north = sheet.turned(Point { x: 32, y: 259 })

  <g transform="translate({corner.x} {corner.y}) rotate({angle})">
    <rect width="700" height="330" fill="#fbf5e6"/>
    <path
      class="shore"
      d="M-20 -240 H84 V-20 Q96 30 62 66 T56 130 T60 200 T78 270 T110 350 V560 H-20Z"
    />
    <path
      class="shore"
      d="M760 -240 H620 V-20 Q650 10 642 50 T650 110 T644 170 T648 240 T600 350 V560 H760Z"
    />
    <path
      transform="translate(32 288)"
      d="M0 -20 L4 -4 L16 0 L4 4 L0 18 L-4 4 L-16 0 L-4 -4Z"
      fill="#6c7044"
    />
    <text class="legend" x="350" y="312">"THE GREAT SALT"</text>
  </g>
  <text x={north.x} y={north.y + 4}>"N"</text>
}

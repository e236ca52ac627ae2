// The wagon out on the salt by day, sailing, becalmed or bogged.
import ../rules/terrain { Going }
import ./sail_wagon { SailWagon }

const cracks = crack_path()

// The crust's hexagons in perspective, with the origin on the horizon. A cell is as wide as it is
// far below the horizon, so shearing the whole by one cell looks like driving past it.
fn crack_path() -> Text {
  var path = ""
  for row in 0..14 {
    for column in -60..60 {
      is_near = (row + column).floor_mod(2) == 0
      depth = 4.0 + F64(row) * 1.5
      (from, to) = if is_near { (depth, depth + 0.5) } else { (depth + 0.5, depth) }
      path.add("M{corner(column, from)}L{corner(column + 1, to)}")
      if is_near { path.add("L{corner(column + 1, depth + 1.5)}") }
    }
  }

  path
}

fn corner(column: Int, depth: F64) -> Text {
  y = 720.0 / depth
  "{(F64(column) * y / 2.0).to_fixed(0)} {y.to_fixed(1)}"
}

pub view DayScene(going: Going, label: Str) {
  is_rolling = going.wind == :good and going.crust == :good

  <svg
    class="day"
    viewBox="0 0 1400 440"
    preserveAspectRatio="xMidYMax slice"
    role="img"
    aria-label={label}
  >
    <Sky/>
    <rect y="270" width="1400" height="170" fill="#f8f2e6"/>
    <g transform="translate(700 248)">
      <path class.passing={is_rolling} d={cracks} fill="none" stroke="#ddcdb2" stroke-width="1.1"/>
    </g>
    <rect y="270" width="1400" height="171" fill="url(#haze)"/>
    <ellipse cx="680" cy="374" rx="150" ry="8" fill="#8a7f9c" opacity="0.25"/>
    if going.crust == :good {
      <g transform="translate(700 372)">
        <SailWagon has_wind={going.wind == :good} is_rolling={is_rolling}/>
      </g>
    } else {
      <Bogged has_wind={going.wind == :good}/>
    }
    if going.wind == :good {
      <path
        class="gusts"
        d="M0 150 Q350 120 700 150 T1400 140 M0 215 Q300 235 700 205 T1400 220 M0 330 Q400 318 1400 336"
      />
    }
  </svg>
}

// The near half of the mud is drawn over the wheels.
view Bogged(has_wind: Bool) {
  <path
    class="mud"
    d="M566 378 l40 -12 l30 2 l36 -9 l60 3 l52 -5 l34 8 l52 12 l-30 9 l8 10 l-70 4 l-34 9 l-60 -7 l-60 1 l-14 -13Z"
    fill="#85756a"
    stroke="#fffdf8"
    stroke-width="5"
  />
  <g transform="translate(700 388) rotate(9)"><SailWagon has_wind={has_wind}/></g>
  <path d="M604 378 q30 -8 60 -2 t70 -2 t60 0 l26 8 l-40 16 h-140Z" fill="#85756a"/>
  <path
    d="M800 384 l16 -22 l20 14Z M596 382 l8 -16 l20 18Z M694 392 l22 -10 l14 12Z"
    fill="#fffdf8"
  />
}

view Sky() {
  <defs>
    <linearGradient id="morning" x2="0" y2="1">
      <stop offset="0" stop-color="#7fb2c9"/>
      <stop offset="0.6" stop-color="#e6dccb"/>
      <stop offset="1" stop-color="#fbd5a6"/>
    </linearGradient>
    <linearGradient id="haze" x2="0" y2="1">
      <stop offset="0" stop-color="#fbead2"/>
      <stop offset="0.3" stop-color="#f8f2e6" stop-opacity="0"/>
      <stop offset="0.7" stop-color="#f8f2e6" stop-opacity="0"/>
      <stop offset="1" stop-color="#f8f2e6"/>
    </linearGradient>
  </defs>
  <rect width="1400" height="271" fill="url(#morning)"/>
  <circle cx="1010" cy="170" r="84" fill="#fff6dc" opacity="0.35"/>
  <circle cx="1010" cy="170" r="46" fill="#fffbea"/>
  <path
    d="M0 271 V226 l90 -34 l60 22 l80 -44 l110 58 l70 -14 l130 57Z M860 271 l120 -30 l70 10 l100 -52 l60 26 l80 -38 l110 46 V271Z"
    fill="#bfb0c4"
  />
  <path
    d="M0 271 V250 l120 -22 l100 20 l70 -10 l120 33Z M1040 271 l130 -26 l70 10 l90 -20 l70 12 V271Z"
    fill="#a294b3"
  />
}

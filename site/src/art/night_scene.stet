// The travelers round the fire. The dusk fades, the moon climbs and the fire sinks as time is
// spent.
import random
import ../rules/journey { Minutes, evening_minutes }
import ../rules/rumors { Report }
import ../rules/travelers { Traveler }
import ../words/terms { adjective }
import ./liar_mark { LiarSeal }
import ./portrait { Head, coat_hue }
import ./sail_wagon { SailWagon }

const seats: List<(Int, Int)> = [(186, 128), (264, 114), (418, 112), (492, 120), (566, 130)]
const stars = star_path()

fn star_path() -> Text {
  var rng = random.new(1)
  List.filled_by(90, _ => "M{rng.below(640)} {rng.below(92)}h0.1").join("")
}

// `said` has the answers to the question that's being shown.
pub view NightScene(
  company: [Traveler],
  said: [Report],
  liars: Set<Traveler>,
  minutes_left: Minutes,
) {
  early = F64(minutes_left) / F64(evening_minutes)
  names = terms.joined(company.map(traveler => Text(traveler.name.label)))

  <svg
    class="night"
    viewBox="0 0 640 196"
    preserveAspectRatio="xMaxYMid slice"
    role="img"
    aria-label="{names} sit round the fire"
  >
    <Sky early={early}/>
    <g class="parked" transform="translate(76 138) scale(0.44)">
      <SailWagon has_wind={false} has_crew={false}/>
    </g>
    <ellipse
      cx="342"
      cy="156"
      rx="300"
      ry="54"
      fill="url(#firelight)"
      style.opacity={0.4 + 0.6 * early}
    />
    for seat, traveler in company {
      <g transform="translate({seats[seat].0} {seats[seat].1})">
        <Sitter
          traveler={traveler}
          said={said.first_where(report => report.teller == traveler)}
          is_liar={liars.has(traveler)}
        />
      </g>
    }
    <g transform="translate(342 164)">
      <Fire size={if minutes_left == 0 { 0.15 } else { 0.5 + 0.6 * early }}/>
    </g>
  </svg>
}

view Sky(early: F64) {
  <defs>
    <linearGradient id="dusk" x2="0" y2="1">
      <stop offset="0" stop-color="#272c60"/>
      <stop offset="0.6" stop-color="#7b4b79"/>
      <stop offset="1" stop-color="#ec9362"/>
    </linearGradient>
    <radialGradient id="firelight">
      <stop offset="0" stop-color="#ffbf6b" stop-opacity="0.8"/>
      <stop offset="0.4" stop-color="#d9784a" stop-opacity="0.3"/>
      <stop offset="1" stop-color="#d9784a" stop-opacity="0"/>
    </radialGradient>
  </defs>
  <rect width="640" height="110" fill="#10142f"/>
  <rect width="640" height="110" fill="url(#dusk)" style.opacity={early}/>
  <path
    d={stars}
    stroke="white"
    stroke-width="1.3"
    stroke-linecap="round"
    style.opacity={1.0 - 0.65 * early}
  />
  <path
    d="M612 8 a11 11 0 1 0 9 17 a10.5 10.5 0 0 1 -9 -17Z"
    fill="#f8efd2"
    style.translate="{-90.0 * (1.0 - early)}px {40.0 * early}px"
  />
  <path
    d="M0 110 V92 l50 -14 l60 20 l50 -8 l90 18 h170 l70 -16 l40 6 l60 -22 l50 16 v18Z"
    fill="#23244a"
  />
  <rect y="108" width="640" height="88" fill="#33365f"/>
}

view Sitter(traveler: Traveler, said: Report?, is_liar: Bool) {
  hue = coat_hue(traveler)

  <ellipse cy="42" rx="29" ry="5" fill="#14162c" opacity="0.5"/>
  <path d="M-25 42 Q-27 32 -19 29 Q-18 9 0 9 Q18 9 19 29 Q27 32 25 42Z" fill="hsl({hue} 30% 40%)"/>
  <path
    d="M-12 22 Q-10 33 0 33 Q10 33 12 22"
    fill="none"
    stroke="hsl({hue} 38% 26%)"
    stroke-width="1.5"
  />
  <Head traveler={traveler}/>
  <text class="name" y="56">{traveler.name.label}</text>
  if said is some(report) {
    word = adjective(report.topic.subject(), report.condition)
    <g class="bubble {report.condition.name}" key={word}>
      <path
        d="M-16 -50 h32 a11 11 0 0 1 0 22 h-11 l-5 6 l-5 -6 h-11 a11 11 0 0 1 0 -22Z"
        fill="currentColor"
      />
      <text y="-34.5">{word}</text>
      if is_liar {
        <g class="mask" transform="translate(33 -46)"><LiarSeal/></g>
      }
    </g>
  }
}

view Fire(size: F64) {
  <path d="M-22 6 L20 -2 M-20 -2 L22 6" stroke="#3b2418" stroke-width="7" stroke-linecap="round"/>
  <g style.scale={size}>
    <path
      class="flame"
      d="M-15 0 Q-26 -18 -11 -36 Q-10 -26 -5 -25 Q-8 -44 4 -60 Q4 -42 14 -32 Q26 -14 15 0Z"
      fill="#f07d33"
    />
    <path class="flame inner" d="M-9 0 Q-15 -14 1 -34 Q2 -24 8 -17 Q13 -8 8 0Z" fill="#ffde8a"/>
  </g>
}

// Travelers' faces. Everyone in a cast has a different trade, and so a different coat.
import ../rules/travelers { Traveler }

const skins: List<Literal> = ["#f0c9a4", "#d9a273", "#b97d50", "#94603c", "#70462c"]
const hairs: List<Literal> = ["#2a1d18", "#7a4020", "#d8d2c6"]

pub fn coat_hue(traveler: Traveler) -> Int { Int(traveler.trade) * 150 % 360 + 8 }

pub view Portrait(traveler: Traveler) {
  <svg width="44" height="44" viewBox="-24 -24 48 48" aria-hidden="true">
    <Cameo traveler={traveler}/>
  </svg>
}

// A head and shoulders in a circle of radius 24.
pub view Cameo(traveler: Traveler) {
  hue = coat_hue(traveler)

  <circle r="24" fill="hsl({hue} 30% 78%)"/>
  <path d="M-16 17.9 Q0 3 16 17.9 A24 24 0 0 1 -16 17.9Z" fill="hsl({hue} 32% 40%)"/>
  <Head traveler={traveler}/>
}

pub view Head(traveler: Traveler) {
  look = traveler.look
  hair = hairs[look / 5 % 3]

  <ellipse rx="10.5" ry="12.5" fill={skins[look % 5]}/>
  <path d="M-4 0 v0.8 M4 0 v0.8" stroke="#20150f" stroke-width="2.2" stroke-linecap="round"/>
  <path d="M-3 6.5 q3 {look / 15 % 3} 6 0" fill="none" stroke="#3d1f14" stroke-linecap="round"/>
  if look / 45 % 4 == 0 {
    <g fill="#cfe6ee66" stroke="#3a2c22"><circle cx="-4.5" r="3.8"/><circle cx="4.5" r="3.8"/></g>
  }
  match look / 180 % 5 {
    0 => <path d="M-20 -4 L0 -20 L20 -4 Q0 -7 -20 -4Z" fill="#d2a954"/>
    1 => <path d="M-12 -2 Q-16 -20 0 -19 Q16 -20 12 -2 Q5 -4 0 -8 Q-5 -4 -12 -2Z" fill="#f4ecdc"/>
    2 => <path
      d="M-14 15 Q-18 -16 0 -18 Q18 -16 14 15 L6 13 Q15 -5 0 -8 Q-15 -5 -6 13Z"
      fill="hsl({coat_hue(traveler)} 28% 48%)"
    />
    3 => <path d="M-12 9 Q-17 -16 0 -15 Q17 -16 12 9 Q10 -3 3 -8 Q-10 -4 -12 9Z" fill={hair}/>
    else => <g>
      <path d="M-11 3 V-7 H11 V3 L8 -5 H-8Z" fill={hair}/>
      <path d="M-18 -5 L-10 -9 L-8 -19 H8 L10 -9 L18 -5Z" fill="#6b4a35"/>
    </g>
  }
}

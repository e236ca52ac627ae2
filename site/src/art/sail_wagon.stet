// The wagon, facing east, with the ground under its middle at the origin.
pub view SailWagon(has_wind: Bool, is_rolling: Bool = false, has_crew: Bool = true) {
  <g class="wagon" class.rolling={is_rolling} stroke-linejoin="round" stroke-linecap="round">
    <path d="M8 -232 L132 -62 M8 -232 L-96 -66" stroke="#4a3528" stroke-width="0.8"/>
    if has_wind {
      <path d="M3 -222 Q-24 -216 -58 -236 Q-62 -150 -112 -104 Q-50 -88 3 -98Z" fill="#b5482a"/>
      <path
        d="M3 -182 Q-30 -174 -66 -184 M3 -140 Q-40 -130 -84 -140"
        fill="none"
        stroke="#8c331b"
        stroke-width="2"
      />
      <path d="M-44 -126 l22 2 l-2 17 l-22 -2Z" fill="#d98552"/>
      <path
        d="M14 -222 Q118 -170 128 -68 Q74 -92 24 -84 Q50 -150 14 -222Z"
        fill="#f6e3bd"
        stroke="#c9a877"
      />
      <path d="M8 -246 q18 -6 40 4 q-22 0 -40 6Z" fill="#16695f"/>
    } else {
      <path d="M3 -222 L-34 -196 Q-22 -140 -44 -96 Q-20 -90 3 -98Z" fill="#b5482a"/>
      <path
        d="M-10 -208 Q-6 -150 -12 -98 M-22 -200 Q-14 -150 -28 -98"
        fill="none"
        stroke="#8c331b"
        stroke-width="2"
      />
      <path d="M9 -246 q10 10 5 32 l-5 -4Z" fill="#16695f"/>
    }
    <path d="M7 -50 V-246 M7 -97 H-112" stroke="#4a3528" stroke-width="4.5"/>
    if has_crew {
      <Hand x={-72} coat="#2f4d73"/>
      <Hand x={-30} coat="#6b5a2e"/>
      <Hand x={58} coat="#16695f"/>
    }
    <rect x="16" y="-72" width="22" height="22" rx="6" fill="#a87945" stroke="#4a3528"/>
    <path d="M-104 -64 Q0 -48 112 -62 Q96 -28 62 -24 H-78 Q-100 -34 -104 -64Z" fill="#6e4a30"/>
    <path d="M-99 -50 Q0 -38 102 -49" fill="none" stroke="#e3b25c" stroke-width="3"/>
    <path d="M104 -59 L134 -63" stroke="#4a3528" stroke-width="4"/>
    <Wheel x={-58} radius={30}/>
    <Wheel x={62} radius={24}/>
  </g>
}

view Hand(x: Int, coat: Literal) {
  <g transform="translate({x} -52)">
    <path d="M-10 0 Q-10 -22 0 -22 Q10 -22 10 0Z" fill={coat}/>
    <circle cy="-27" r="6.5" fill="#b07a52"/>
    <path d="M-12 -29 L0 -38 L12 -29Z" fill="#e9d3a0"/>
  </g>
}

view Wheel(x: Int, radius: Int) {
  <g transform="translate({x} {-radius})">
    <g class="wheel" fill="none" stroke="#35261c">
      <circle r={radius} stroke-width="4.5"/>
      for turn in 0..180 by 30 {
        <path d="M{-radius} 0 H{radius}" transform="rotate({turn})" stroke-width="1.6"/>
      }
      <circle r="4" fill="#e3b25c" stroke-width="2"/>
    </g>
  </g>
}

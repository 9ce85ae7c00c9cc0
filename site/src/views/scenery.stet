// The parts of the platform's picture that never change. It's 1040 units wide and 250 high.

pub view Backdrop() {
  <defs>
    <linearGradient id="sky" x2="0" y2="1">
      <stop offset="0" stop-color="#0b1830"/>
      <stop offset="0.62" stop-color="#23365c"/>
      <stop offset="0.9" stop-color="#6b5372"/>
      <stop offset="1" stop-color="#c9826b"/>
    </linearGradient>
    <linearGradient id="sea" x2="0" y2="1">
      <stop offset="0" stop-color="#17466b" stop-opacity="0.9"/>
      <stop offset="1" stop-color="#08111d"/>
    </linearGradient>
    <radialGradient id="glow">
      <stop offset="0" stop-color="#ff9d4d" stop-opacity="0.55"/>
      <stop offset="1" stop-color="#ff9d4d" stop-opacity="0"/>
    </radialGradient>
  </defs>
  <rect width="1040" height="192" fill="url(#sky)"/>
  for star in 0..46 {
    <circle
      class="star"
      cx={star * 379 % 1040}
      cy={star * star * star % 83 + 5}
      r={0.5 + F64(star % 3) * 0.25}
    />
  }
  <Jacket/>
  <path fill="url(#sea)" d="M 0 188 {"q 13 -4 26 0 t 26 0 ".repeat(20)} V 250 H 0 Z"/>
  <Topsides/>
}

// The legs and braces that the deck stands on.
view Jacket() {
  for bay in 0..3 {
    left = 130 + bay * 260
    <path class="brace" d="M {left} 166 l 260 84 M {left + 260} 166 l -260 84"/>
  }
  for leg in 0..4 {
    <rect class="steel" x={124 + leg * 260} y="160" width="12" height="90"/>
  }
}

view Topsides() {
  // These are the living quarters, with the helideck on top.
  <path class="steel" d="M 44 116 V 66 H 150 V 116 Z M 20 54 H 140 v 5 H 20 Z"/>
  <path class="lattice" d="M 26 59 L 44 80 M 60 59 v 7 M 95 59 v 7 M 130 59 v 7"/>
  for window in 0..18 {
    <rect
      class="window"
      class.lit={window * 7 % 5 < 3}
      x={53 + window % 6 * 16}
      y={74 + window / 6 * 13}
      width="8"
      height="6"
    />
  }

  // These are the derrick, and then the boom that holds the flare away from the deck.
  <path
    class="lattice"
    d="M 172 116 L 190 16 h 12 L 220 116 M 172 116 L 215 90 H 177 L 211 66 H 181 L 207 44 H 185 L 204 28 H 188 L 202 16"
  />
  <circle class="beacon" cx="196" cy="12" r="2.2"/>
  <path
    class="lattice"
    d="M 920 116 L 996 52 l 4 4 L 948 116 L 939 100 L 965 96 L 958 84 L 979 80 L 977 68 L 991 66"
  />

  <rect class="bay" x="30" y="120" width="980" height="42"/>
  <path class="steel" d="M 24 116 H 1016 v 4 H 24 Z M 24 162 H 1016 v 6 H 24 Z"/>
}

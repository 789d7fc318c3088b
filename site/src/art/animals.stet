// Each envelope is drawn round its own middle, about 190 units wide, with its feet 72 units below.
import ../rules/balloons { Balloon }

const ink = "#2f2a2b"

pub view Envelope(balloon: Balloon, is_asleep: Bool = false) {
  match balloon {
    :highland => <Highland is_asleep={is_asleep}/>
    :elephant => <Elephant is_asleep={is_asleep}/>
    :cow => <Cow is_asleep={is_asleep}/>
    :pig => <Pig is_asleep={is_asleep}/>
    :sheep => <Sheep is_asleep={is_asleep}/>
    :duck => <Duck is_asleep={is_asleep}/>
    :striped => <Stripes color="#d9483b" is_asleep={is_asleep}/>
    :humbug => <Stripes color="#27706f" is_asleep={is_asleep}/>
  }
}

view Cow(is_asleep: Bool) {
  <path d="M70 -18 q26 -2 22 30" fill="none" stroke="#efe8dc" stroke-width="6"/>
  <ellipse cx="92" cy="17" rx="6" ry="10" fill={ink}/>
  <path
    d="M-10 50 a20 15 0 1 0 40 0z M0 64 v7 M10 66 v8 M20 64 v7"
    fill="#f4a9ad"
    stroke="#f4a9ad"
    stroke-width="5"
    stroke-linecap="round"
  />
  <Body coat="#fffdf7" legs="#efe8dc" hooves={ink}>
    <path d="M8 -56 a74 56 0 0 1 46 18 q-2 22 -22 19 q-26 -6 -24 -37z" fill={ink}/>
    <path d="M22 8 q16 -14 30 0 q10 18 -8 25 q-12 4 -16 -6 q-14 -6 -6 -19z" fill={ink}/>
    <path d="M-32 50 q2 -20 18 -16 q14 4 12 22 a74 56 0 0 1 -30 -6z" fill={ink}/>
  </Body>
  <g transform="translate(-44 -20)">
    <Pair>
      <path d="M12 -30 q14 -4 12 -20 q14 12 0 28z" fill="#e9c46a"/>
      <ellipse cx="40" cy="-16" rx="15" ry="9" fill={ink}/>
      <ellipse cx="41" cy="-16" rx="8" ry="4" fill="#f4a9ad"/>
    </Pair>
    <ellipse rx="33" ry="35" fill="#fffdf7" stroke="#e2dacb" stroke-width="1.5"/>
    <path d="M4 -35 a33 35 0 0 1 27 23 q-10 -10 -19 -7 q-9 -4 -8 -16z" fill={ink}/>
    <Muzzle color="#f4a9ad"/>
    <Eyes is_asleep={is_asleep}/>
  </g>
}

view Highland(is_asleep: Bool) {
  <path
    d="M70 -18 q24 0 20 40"
    fill="none"
    stroke="#a9541f"
    stroke-width="9"
    stroke-linecap="round"
  />
  <Body coat="#cd7130" legs="#a9541f" hooves="#4b2d1c">
    <path
      d="M-66 24 l4 28 l10 -10 l8 20 l10 -13 l10 17 l10 -13 l12 15 l10 -15 l12 13 l8 -16 l12 11 l6 -19 l12 9 l8 -27z"
      fill="#cd7130"
    />
    <path
      d="M14 -34 q6 12 2 24 M38 -22 q6 12 2 24 M22 12 q5 12 0 24 M54 6 q3 10 -1 20"
      fill="none"
      stroke="#a9541f"
      stroke-width="3"
      stroke-linecap="round"
    />
  </Body>
  <g transform="translate(-42 -20)">
    <Pair>
      <path d="M20 -28 q32 4 34 -30 q14 44 -30 44z" fill="#f7ecd2"/>
      <ellipse cx="38" cy="-4" rx="13" ry="7" fill="#a9541f"/>
    </Pair>
    <ellipse rx="33" ry="35" fill="#dc8642"/>
    <Muzzle color="#f0c6a0"/>
    <Eyes is_asleep={is_asleep}/>
    <path
      d="M-34 -4 q-2 -36 34 -35 q36 -1 34 35 l-9 -12 l-5 7 l-9 -10 l-8 15 l-8 -14 l-9 9 l-7 -9z"
      fill="#a9541f"
    />
  </g>
}

view Elephant(is_asleep: Bool) {
  <path
    d="M72 -10 q16 4 14 30"
    fill="none"
    stroke="#8c93b8"
    stroke-width="5"
    stroke-linecap="round"
  />
  <Body coat="#a6add0" legs="#8c93b8" hooves="#ece8f2">
    <path
      d="M2 -56 a74 56 0 0 1 48 15 v34 q-24 14 -48 0z"
      fill="#d9483b"
      stroke="#f3c64e"
      stroke-width="4"
    />
  </Body>
  <g transform="translate(-40 -18)">
    <Pair>
      <ellipse cx="35" cy="-4" rx="23" ry="32" fill="#8c93b8"/>
      <ellipse cx="37" cy="-4" rx="14" ry="22" fill="#e5b7cb"/>
    </Pair>
    <circle r="32" fill="#b7bddb"/>
    <Pair><path d="M10 20 q4 16 18 16 q-8 -8 -8 -20z" fill="#fffdf7"/></Pair>
    <path
      d="M0 10 v24 q0 20 -20 18 q-14 -2 -16 -14"
      fill="none"
      stroke="#b7bddb"
      stroke-width="17"
      stroke-linecap="round"
    />
    <Eyes is_asleep={is_asleep}/>
  </g>
}

view Pig(is_asleep: Bool) {
  <path
    d="M72 -12 q22 2 18 -14 q-8 -8 -10 4 q2 12 18 6"
    fill="none"
    stroke="#e98d98"
    stroke-width="4"
    stroke-linecap="round"
  />
  <Body coat="#f7b0b6" legs="#e98d98" hooves="#a8565f">
    <circle cx="36" cy="-20" r="12" fill="#e98d98"/>
    <circle cx="52" cy="4" r="7" fill="#e98d98"/>
  </Body>
  <g transform="translate(-42 -14)">
    <Pair><path d="M8 -30 q14 -20 30 -18 q4 18 -8 32z" fill="#e98d98"/></Pair>
    <ellipse rx="38" ry="35" fill="#fbc4c8"/>
    <ellipse cy="12" rx="17" ry="12" fill="#e98d98"/>
    <Pair><ellipse cx="6" cy="12" rx="3" ry="5" fill="#a8565f"/></Pair>
    <Eyes is_asleep={is_asleep}/>
  </g>
}

view Sheep(is_asleep: Bool) {
  <Body coat="#fbf3df" legs="#6f625e" hooves={ink}>
    for curl in 0..14 {
      angle = F64(curl) * 0.449
      <circle cx={62.0 * angle.cos()} cy={41.0 * angle.sin() - 4.0} r="19" fill="#fbf3df"/>
    }
    <path
      d="M14 -26 a8 8 0 1 1 12 8 M42 4 a8 8 0 1 1 10 10 M6 20 a8 8 0 1 0 14 4"
      fill="none"
      stroke="#dccba5"
      stroke-width="3"
      stroke-linecap="round"
    />
  </Body>
  <g transform="translate(-46 -14)">
    <Pair><ellipse cx="30" cy="-22" rx="16" ry="7" transform="rotate(20)" fill="#6f625e"/></Pair>
    <ellipse rx="26" ry="33" fill="#a8978f"/>
    <Pair><circle cx="13" cy="-29" r="12" fill="#fffdf7"/></Pair>
    <circle cy="-34" r="13" fill="#fffdf7"/>
    <path
      d="M-5 12 l5 5 l5 -5 M-7 23 q7 4 7 -6 q0 10 7 6"
      fill="none"
      stroke={ink}
      stroke-width="2"
      stroke-linecap="round"
    />
    <Eyes is_asleep={is_asleep}/>
  </g>
}

view Duck(is_asleep: Bool) {
  <Pair><path d="M26 44 v18 l-12 10 h32 l-12 -10 v-18z" fill="#ee8434"/></Pair>
  <path d="M-66 12 q0 -42 56 -40 q50 12 88 -18 q14 102 -74 102 q-70 0 -70 -44z" fill="#fbd145"/>
  <path d="M-4 6 q28 4 52 -8 q-2 38 -32 36 q-20 -4 -20 -28z" fill="#f0b429"/>
  <g transform="translate(-38 -34)">
    <path
      d="M0 -32 q-4 -12 -12 -12 M2 -32 q0 -12 8 -15"
      fill="none"
      stroke="#fbd145"
      stroke-width="5"
      stroke-linecap="round"
    />
    <circle r="34" fill="#fddd6b"/>
    <ellipse cy="13" rx="21" ry="10" fill="#ee8434"/>
    <path d="M-15 13 q15 7 30 0" fill="none" stroke="#b85a17" stroke-width="2"/>
    <Eyes is_asleep={is_asleep}/>
  </g>
}

// With no legs to stand on, a plain balloon lies on its side when it's grounded.
view Stripes(color: Literal, is_asleep: Bool) {
  <g transform={if is_asleep { "translate(0 38) scale(1.1 0.55) rotate(-80)" } else { "scale(1)" }}>
    <path
      d="M-13 70 C-30 44 -66 22 -66 -18 C-66 -96 66 -96 66 -18 C66 22 30 44 13 70z"
      fill={color}
    />
    <path
      d="M-8 70 C-20 40 -43 20 -43 -18 C-43 -96 43 -96 43 -18 C43 20 20 40 8 70z"
      fill="#fff6e0"
    />
    <path d="M-3 70 C-8 40 -16 20 -16 -18 C-16 -96 16 -96 16 -18 C16 20 8 40 3 70z" fill={color}/>
  </g>
}

// `children` are the markings on the coat.
view Body(coat: Literal, legs: Literal, hooves: Literal, children: view()) {
  for x in [-56, -33, 30, 50] {
    <rect x={x} y="14" width="19" height="54" rx="8" fill={legs}/>
    <rect x={x} y="62" width="19" height="10" rx="4" fill={hooves}/>
  }
  <ellipse rx="74" ry="56" fill={coat}/>
  <path d="M74 0 a74 56 0 0 1 -134 33 q100 30 134 -33z" fill={ink} opacity="0.07"/>
  children()
}

view Muzzle(color: Literal) {
  <ellipse cy="20" rx="29" ry="18" fill={color}/>
  <g opacity="0.55">
    <Pair><ellipse cx="11" cy="15" rx="3" ry="4" fill={ink}/></Pair>
    <path d="M-9 27 q9 6 18 0" fill="none" stroke={ink} stroke-width="2" stroke-linecap="round"/>
  </g>
}

view Eyes(is_asleep: Bool) {
  <Pair>
    if is_asleep {
      <path d="M8 -7 q5 6 11 0" fill="none" stroke={ink} stroke-width="2.5" stroke-linecap="round"/>
    } else {
      <circle cx="13" cy="-7" r="4.8" fill={ink}/>
      <circle cx="13" cy="-9" r="1.5" fill="white"/>
    }
  </Pair>
}

// Draws the right half of a face, and its mirror image.
view Pair(children: view()) {
  <g>children()</g>
  <g transform="scale(-1 1)">children()</g>
}

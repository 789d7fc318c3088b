// A whole balloon: its envelope, and the basket that hangs below it.
import ../rules/balloons { Balloon }
import ./animals { Envelope }

const skin_colors: List<Literal> = ["#f3c9a5", "#8d5a3b", "#e0a87c", "#5f3d29", "#f7d9c0"]

pub view Basket(passengers: Size) {
  half = max(14, 3 * passengers + 4)

  <path d="M-16 50 L{2 - half} 106 M16 50 L{half - 2} 106" stroke="#6b4a2b" stroke-width="1.4"/>
  <path class="flame" d="M0 72 q9 12 0 18 q-9 -6 0 -18z" fill="#ffb02e"/>
  for seat in 0..passengers {
    <circle
      class="passenger"
      cx={6 * seat - 3 * (passengers - 1)}
      cy={102 - 2 * (seat % 2)}
      r="3.6"
      fill={skin_colors[seat % skin_colors.size]}
    />
  }
  <rect x={-half} y="105" width={2 * half} height="19" rx="4" fill="#c08c4c"/>
  <path d="M{-half} 112 H{half} M{-half} 118 H{half}" stroke="#8a5d2c" stroke-dasharray="3 2"/>
  <rect x={-half - 1} y="104" width={2 * half + 2} height="4" rx="2" fill="#6b4a2b"/>
}

pub view Portrait(balloon: Balloon) {
  <svg class="portrait" viewBox="-105 -85 210 215" aria-hidden="true">
    <Basket passengers={0}/>
    <Envelope balloon={balloon}/>
  </svg>
}

// Just the envelope, for where there's little room.
pub view Emblem(balloon: Balloon) {
  <svg class="emblem" viewBox="-105 -85 210 165" role="img" aria-label={balloon.title}>
    <Envelope balloon={balloon}/>
  </svg>
}

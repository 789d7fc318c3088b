// The valley and its weather, on a stage that's 480 units by 300.
import ../rules/weather { Knots, Morning }

pub view Sky(morning: Morning) {
  if not morning.is_wet {
    <circle cx="392" cy="196" r="52" fill="#fff3c4" opacity="0.45"/>
    <circle cx="392" cy="196" r="30" fill="#fff0b0"/>
  }
  <g class="clouds" class.heavy={morning.is_wet}>
    <Cloud x={60} y={62} size={0.9}/>
    <Cloud x={410} y={88} size={0.7}/>
    if morning.is_wet or morning.wind > 7 {
      <Cloud x={200} y={44} size={1.3}/>
      <Cloud x={350} y={36} size={1.5}/>
    }
  </g>
}

view Cloud(x: Int, y: Int, size: F64) {
  <path
    transform="translate({x} {y}) scale({size})"
    d="M-44 12 a13 13 0 0 1 4 -25 a22 22 0 0 1 41 -8 a17 17 0 0 1 28 9 a12 12 0 0 1 6 24z"
  />
}

pub view Hills() {
  <path class="far" d="M0 206 q70 -44 160 -12 t170 10 t150 -8 V300 H0z"/>
  <path d="M96 214 v-20 l5 -16 l5 16 v8 h16 v14z" fill="#f4ead6"/>
  <path d="M95 194 l6 -19 l6 19z M106 203 v-6 h13 l5 6z" fill="#a8604a"/>
  <path class="middle" d="M0 222 q90 -22 210 4 t270 -12 V300 H0z"/>
  for (x, y) in [(24, 216), (42, 214), (150, 216), (306, 234), (326, 233), (452, 222)] key x {
    <rect x={x - 1} y={y - 4} width="3" height="9" fill="#6b4a2b"/>
    <circle class="tree" cx={x} cy={y - 10} r={8 + x % 4}/>
  }
  <path class="near" d="M0 250 q130 -18 250 -6 t230 -4 V300 H0z"/>
}

// The sock hangs limp in a calm, and stands straight out at 14 knots.
pub view Windsock(wind: Knots) {
  <g transform="translate(14 226)">
    <path d="M0 0 v40" stroke="#5c5148" stroke-width="2"/>
    <g class="sock" style.rotate="{max(0, 84 - 6 * wind)}deg">
      <path d="M0 -5 l28 3 v4 l-28 3z" fill="#ee6a34"/>
      <path d="M9 -4 l8 1 v6 l-8 1z" fill="white"/>
    </g>
  </g>
}

pub view Gusts() {
  <path
    class="gusts"
    d="M30 130 h90 a10 10 0 1 0 -10 -10 M250 170 h110 a9 9 0 1 0 -9 -9 M300 112 h70 M120 182 h60"
  />
}

// The drops repeat every 60 units down, so their fall can loop without a jump.
pub view Rain() {
  <g class="rain">
    for column in 0..28 { <path d="M{column * 20} {column * 37 % 60 - 120} l-84 480"/> }
  </g>
}

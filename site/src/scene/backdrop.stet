import ./layout { center, drain_y, height, width }
import ../rules/fitting { steel_tanks }

const wall_foot = 486.0

// The room itself, and the paints that the rest of the picture refers to.
pub view Backdrop() {
  <defs>
    <linearGradient id="steel">
      <stop offset="0" stop-color="#6f757c"/>
      <stop offset="0.22" stop-color="#e8ebee"/>
      <stop offset="0.5" stop-color="#aeb4ba"/>
      <stop offset="0.85" stop-color="#7b8188"/>
      <stop offset="1" stop-color="#565b61"/>
    </linearGradient>
    <linearGradient id="oak">
      <stop offset="0" stop-color="#6b4423"/>
      <stop offset="0.3" stop-color="#b9854e"/>
      <stop offset="1" stop-color="#5a381c"/>
    </linearGradient>
    <linearGradient id="sheen">
      <stop offset="0" stop-color="#000" stop-opacity="0.28"/>
      <stop offset="0.2" stop-color="#fff" stop-opacity="0.2"/>
      <stop offset="0.45" stop-color="#fff" stop-opacity="0"/>
      <stop offset="1" stop-color="#000" stop-opacity="0.34"/>
    </linearGradient>
    <linearGradient id="concrete" x2="0" y2="1">
      <stop offset="0" stop-color="#51463f"/>
      <stop offset="1" stop-color="#7d6f63"/>
    </linearGradient>
    <radialGradient id="lamplight" cy="0.25" r="0.75">
      <stop offset="0" stop-color="#8a6238"/>
      <stop offset="1" stop-color="#2a1d18"/>
    </radialGradient>
    <pattern id="stones" width="84" height="56" patternUnits="userSpaceOnUse">
      <path
        d="M0 1H84M0 29H84M20 1V29M62 29V56"
        stroke="#000"
        stroke-opacity="0.2"
        stroke-width="2"
      />
    </pattern>
    <pattern id="grit" width="11" height="9" patternUnits="userSpaceOnUse">
      <circle cx="2" cy="2" r="1.2" fill="#4d331a"/>
      <circle cx="8" cy="6" r="1" fill="#c7a273"/>
    </pattern>
  </defs>
  <rect width={width} height={wall_foot} fill="#3b2c25"/>
  for vessel in steel_tanks {
    <path
      d="M {center(vessel) - 116.0} {wall_foot} V 150 a 116 116 0 0 1 232 0 V {wall_foot}"
      fill="url(#lamplight)"
      stroke="#554034"
      stroke-width="14"
    />
  }
  <rect width={width} height={wall_foot} fill="url(#stones)"/>
  <rect y={wall_foot} width={width} height={height - wall_foot} fill="url(#concrete)"/>
  <path d="M 0 {drain_y} H {width}" stroke="#8d8880" stroke-width="18"/>
  <path d="M 0 {drain_y} H {width}" stroke="#17120f" stroke-width="12" stroke-dasharray="7 4"/>
}

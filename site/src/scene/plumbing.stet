// The valves, the hoses and the pump.
import ../colors { color_of }
import ../rules/fitting { End, Lever, Valve }
import ../rules/hose { Hose }
import ../rules/liquid { Liquid }
import ./layout { Point, hose_curve, pump, valve_x, valve_y }

// As on a real valve, the handle lies along the pipe when it's open, and across it when closed.
pub view ValveBody(valve: Valve, is_open: Bool) {
  <g transform="translate({valve_x(valve)} {valve_y})">
    <rect x="-7" width="14" height="24" fill="url(#steel)"/>
    <rect x="-11" y="20" width="22" height="6" rx="2" fill="#dfe3e6"/>
    <circle r="13" fill="url(#steel)" stroke="#44494f" stroke-width="2"/>
    <rect class="handle" class.open={is_open} x="-21" y="-5" width="42" height="10" rx="5"/>
    <circle r="3" fill="#22252a"/>
    if valve != :water {
      <text class="caption" x="-16" y="24">{valve.tap.name}</text>
    }
  </g>
}

// Each liter is one dash along the hose's curve.
pub view HoseRun(end: End, hose: Hose, mouth: Point, is_clear: Bool, is_flowing: Bool) {
  live curve = hose_curve(end, mouth)

  <g class="hose-{end.name}" fill="none">
    <path d={@curve} stroke="#000" opacity="0.22" stroke-width="20" transform="translate(3 6)"/>
    <path d={@curve} stroke={if is_clear { "#f4f1ea" } else { "#0f0f11" }} stroke-width="19"/>
    if is_clear {
      for at, slot in hose.slots() key at {
        <path
          class="liter"
          d={@curve}
          pathLength={hose.capacity}
          stroke={color_of(slot)}
          stroke-width="14"
          stroke-dasharray="1.03 {hose.capacity}"
          stroke-dashoffset={-at}
        />
      }
    } else {
      <path d={@curve} stroke="#2b2b30" stroke-width="11"/>
    }
    <path d={@curve} stroke="#fff" opacity="0.16" stroke-width="19" stroke-dasharray="1.5 6"/>
    if is_clear and is_flowing { <path class="bubbles" d={@curve}/> }
  </g>
}

pub view IntakeEnd(mouth: Point) {
  <g transform="translate({mouth.x} {mouth.y})">
    <rect x="-11" y="6" width="22" height="24" rx="3" fill="url(#steel)"/>
    <rect x="-15" width="30" height="11" rx="3" fill="#f0b34a"/>
  </g>
}

// The three-way valve, with its spout over the drain. The lever points to where liquid will go.
pub view OutletEnd(mouth: Point, lever: Lever, next_out: Liquid?) {
  <g transform="translate({mouth.x} {mouth.y})">
    <path d="M0 24 H22 q8 0 8 8 V46" fill="none" stroke="#aeb4ba" stroke-width="10"/>
    <rect x="-10" y="6" width="20" height="32" fill="url(#steel)"/>
    <rect x="-15" width="30" height="11" rx="3" fill="#f0b34a"/>
    <rect x="-12" y="40" width="24" height="30" fill={color_of(next_out)}/>
    <rect
      x="-12"
      y="40"
      width="24"
      height="30"
      fill="url(#sheen)"
      stroke="#e8ebee"
      stroke-width="2"
    />
    <path d="M-15 39 h30 M-15 71 h30" stroke="#aeb4ba" stroke-width="6" stroke-linecap="round"/>
    <g transform="translate(0 24)">
      <circle r="11" fill="#3d4146"/>
      <path
        class="pointer"
        class.to-tank={lever == :tank}
        d="M-6 -3 H6 V-8 L17 0 L6 8 V3 H-6 Z"
        fill="#fff"
      />
    </g>
  </g>
}

// What a loose hose's end hangs on.
pub view Stand(mouth: Point) {
  <path
    d="M {mouth.x} {mouth.y + 18.0} h -24 V 556 m -14 0 h 28"
    fill="none"
    stroke="#26282c"
    stroke-width="5"
    stroke-linecap="round"
    stroke-linejoin="round"
  />
}

pub view Pump(is_running: Bool) {
  <g transform="translate({pump.x} {pump.y})">
    <ellipse cy="55" rx="78" ry="7" fill="#000" opacity="0.3"/>
    <rect
      x="-66"
      y="-11"
      width="132"
      height="22"
      rx="4"
      fill="#aeb4ba"
      stroke="#5d636a"
      stroke-width="2"
    />
    <rect
      x="-46"
      y="-42"
      width="92"
      height="78"
      rx="14"
      fill="#2f6f5e"
      stroke="#1c4439"
      stroke-width="3"
    />
    <path d="M-58 37 H58" stroke="#26282c" stroke-width="7" stroke-linecap="round"/>
    for x in [-40, 40] {
      <circle cx={x} cy="44" r="9" fill="#aeb4ba" stroke="#17181b" stroke-width="6"/>
    }
    <circle r="27" fill="#1d2024" stroke="#d5d9dd" stroke-width="5"/>
    <g class="impeller" class.running={is_running}>
      for turn in 0..6 {
        <path
          d="M0 0 Q 12 -5 20 5"
          transform="rotate({turn * 60})"
          fill="none"
          stroke="#d5d9dd"
          stroke-width="4"
          stroke-linecap="round"
        />
      }
    </g>
    <circle cx="33" cy="-30" r="5" fill={if is_running { "#7dff9e" } else { "#16332b" }}/>
  </g>
}

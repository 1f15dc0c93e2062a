import ./colors { Swatch, color_of }
import ./rules/cellar { Cellar }
import ./rules/fitting { Lever }
import ./rules/glass { change_ahead, glass_liters, in_glass, next_out }

const cell_width = 34
const glass_left = 22
const glass_width = cell_width * glass_liters

// A close view of the end of the line. Liquid runs from left to right, into the three-way valve.
pub view SightGlass(cellar: Cellar, lever: Lever) {
  <svg class="glass" viewBox="0 0 300 112" aria-hidden="true">
    <path d="M0 56 H264 M264 4 V108" stroke="#6f757c" stroke-width="20"/>
    <path
      d="M226 56 H264 V {if lever == :tank { 4 } else { 108 }}"
      fill="none"
      stroke={color_of(next_out(cellar))}
      stroke-width="12"
    />
    for at, slot in in_glass(cellar) key at {
      x = glass_left + glass_width - cell_width * (at + 1)
      <rect class="cell" x={x} y="30" width={cell_width + 1} height="52" fill={color_of(slot)}/>
      if slot == :sediment {
        <rect x={x} y="30" width={cell_width} height="52" fill="url(#grit)"/>
      }
    }
    for mark in 1..glass_liters {
      <path d="M {glass_left + cell_width * mark} 82 v -9" stroke="#000" opacity="0.45"/>
    }
    <rect x={glass_left} y="36" width={glass_width} height="7" fill="#fff" opacity="0.35"/>
    <rect
      x={glass_left}
      y="30"
      width={glass_width}
      height="52"
      fill="none"
      stroke="#e8ebee"
      stroke-width="2"
    />
    for x in [glass_left - 9, glass_left + glass_width] {
      <rect x={x} y="24" width="9" height="64" rx="3" fill="#aeb4ba"/>
    }
    <g transform="translate(264 56)">
      <circle r="20" fill="#2c2f34" stroke="#aeb4ba" stroke-width="3"/>
      <path
        class="pointer"
        class.to-tank={lever == :tank}
        d="M-4 -11 V1 H-10 L0 13 L10 1 H4 V-11 Z"
        fill="#fff"
      />
    </g>
    <text x="247" y="15" class.chosen={lever == :tank}>"to tank"</text>
    <text x="247" y="106" class.chosen={lever == :drain}>"to drain"</text>
  </svg>
  <p class="reading">
    <span>
      if next_out(cellar) is some(liquid) {
        <Swatch liquid={liquid}/> "Next out: {liquid.label}"
      } else {
        "Next out: air"
      }
    </span>
    if change_ahead(cellar) is some((liquid, liters)) {
      <strong><Swatch liquid={liquid}/> "{liquid.label} in {liters} L"</strong>
    }
  </p>
}

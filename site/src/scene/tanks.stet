// The tanks and the tub. Each is drawn around x = 0, and then moved to its place.
import ../colors { color_of }
import ../rules/fitting { Vessel }
import ../rules/setup { Hazard }
import ../rules/tank { Tank, heel }
import ./layout { center, depth, level, scale_step, tank_base, top_of, valve_y }

const foot_y = 524.0

// A tank that has been checked is cut away to show what's in it.
pub view SteelTank(
  vessel: Vessel,
  tank: Tank,
  is_cut_away: Bool,
  is_vented: Bool,
  hazard: Hazard?,
) {
  live top = top_of(tank.capacity)

  <g class="tank-{vessel.name}" transform="translate({center(vessel)} 0)">
    <ellipse cy={foot_y} rx="92" ry="8" fill="#000" opacity="0.25"/>
    <path
      d="M-68 {tank_base} V {foot_y} M68 {tank_base} V {foot_y}"
      stroke="#767c83"
      stroke-width="9"
    />
    <Pipe path="M0 {tank_base} V {valve_y}"/>
    <Pipe path="M60 {level(heel, tank.capacity)} H 96 q 12 0 12 12 V {valve_y}"/>
    <g
      class="wall"
      class.crumpled={hazard == :closed_vent(:intake, vessel)}
      class.bulging={hazard == :closed_vent(:outlet, vessel)}
    >
      <Vent top={@top - 26.0} is_open={is_vented}/>
      <path
        d="M-82 {@top - 6.0} Q0 {@top - 50.0} 82 {@top - 6.0} V {tank_base + 6.0} Q0 {tank_base + 22.0} -82 {tank_base + 6.0} Z"
        fill="url(#steel)"
      />
      if is_cut_away {
        <Contents tank={tank} half_width={72.0}/>
        <Float liters={tank.liters.size} capacity={tank.capacity}/>
      } else {
        <path
          d="M-82 {@top + 12.0} h164 M-82 {tank_base - 12.0} h164"
          stroke="#000"
          opacity="0.18"
          stroke-width="2"
        />
        <ellipse
          cy={tank_base - 52.0}
          rx="30"
          ry="22"
          fill="#9aa0a7"
          stroke="#5d636a"
          stroke-width="4"
        />
        <path
          d="M-38 {tank_base - 52.0} h76"
          stroke="#474c52"
          stroke-width="6"
          stroke-linecap="round"
        />
      }
    </g>
  </g>
}

pub view Tub(tank: Tank) {
  live top = top_of(tank.capacity)

  <g class="tank-tub" transform="translate({center(:tub)} 0)">
    <ellipse cy={foot_y} rx="72" ry="7" fill="#000" opacity="0.25"/>
    <path
      d="M-48 {tank_base} V {foot_y} M48 {tank_base} V {foot_y}"
      stroke="#6b4423"
      stroke-width="11"
    />
    <Pipe path="M0 {tank_base} V {valve_y}"/>
    <rect
      x="-62"
      y={@top - 4.0}
      width="124"
      height={depth(tank.capacity, tank.capacity) + 16.0}
      rx="5"
      fill="url(#oak)"
    />
    <path
      d="M-63 {@top + 18.0} h126 M-63 {tank_base - 14.0} h126"
      stroke="#33302e"
      stroke-width="7"
    />
    <Contents tank={tank} half_width={46.0}/>
  </g>
}

view Pipe(path: Str) {
  <path d={path} fill="none" stroke="#5d636a" stroke-width="14"/>
  <path d={path} fill="none" stroke="#c3c8cd" stroke-width="8"/>
}

// Everything but sediment blends, so a stray liquid tints the whole of what's above it.
view Contents(tank: Tank, half_width: F64) {
  live sediment = tank.amount(:sediment)
  live blend = tank.liters.size - @sediment
  live step = scale_step(tank.capacity)

  <Layer
    from={0}
    to={tank.capacity}
    capacity={tank.capacity}
    half_width={half_width}
    fill="#2c2f34"
  />
  for rank, (liquid, liters) in tank.contents() key liquid {
    if liquid == :sediment {
      <Layer
        class="sediment"
        from={0}
        to={liters}
        capacity={tank.capacity}
        half_width={half_width}
        fill={color_of(liquid)}
      />
      <Layer
        from={0}
        to={liters}
        capacity={tank.capacity}
        half_width={half_width}
        fill="url(#grit)"
      />
    } else {
      <Layer
        class="blend"
        from={@sediment}
        to={tank.liters.size}
        capacity={tank.capacity}
        half_width={half_width}
        fill={color_of(liquid)}
        opacity={if rank == 0 { 1.0 } else { F64(liters) / F64(@blend) }}
      />
    }
  }
  <Layer
    from={0}
    to={tank.capacity}
    capacity={tank.capacity}
    half_width={half_width}
    fill="url(#sheen)"
    stroke="#3d4146"
    stroke-width="2"
  />
  for liters in @step / 2..tank.capacity by @step / 2 {
    y = level(liters, tank.capacity)
    <path d="M {-half_width} {y} h 9" stroke="#fff" opacity="0.7"/>
    if liters % @step == 0 {
      <text class="scale" x={12.0 - half_width} y={y + 4.0}>"{liters}"</text>
    }
  }
}

view Layer(from: Int, to: Int, capacity: Int, half_width: F64, ...rect) {
  <rect
    x={-half_width}
    y={level(to, capacity)}
    width={half_width * 2.0}
    height={depth(to - from, capacity)}
    ...
  />
}

// The racking valve's pickup rides on the surface, until that sinks to the valve.
view Float(liters: Int, capacity: Int) {
  live y = level(max(liters, heel), capacity)
  live valve = level(heel, capacity)

  <path
    d="M72 {@valve} Q 30 {@valve} 30 {@y}"
    fill="none"
    stroke="#e8ebee"
    stroke-width="3.5"
    opacity="0.75"
  />
  <ellipse cx="30" cy={@y} rx="11" ry="5" fill="#f3f0e8"/>
}

view Vent(top: F64, is_open: Bool) {
  <g transform="translate(0 {top})">
    <rect x="-9" y="-12" width="18" height="16" fill="url(#steel)"/>
    <rect class="lid" class.open={is_open} x="-14" y="-19" width="28" height="8" rx="3"/>
  </g>
}

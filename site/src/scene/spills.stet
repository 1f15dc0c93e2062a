// Liquid that's out in the open: streams, and the puddles that they leave.
import ../colors { color_of }
import ../rules/exercise { Exercise }
import ../rules/glass { next_out }
import ../rules/liquid { Liquid }
import ../rules/loss { Harm }
import ./layout { center, coupling_y, drain_y, mouth, puddle_y, top_of, valve_x }

// Each stream starts at a valve, a vent or the end of the line.
pub view Streams(exercise: Exercise) {
  live end = mouth(:outlet, exercise.setup.outlet)

  for valve in exercise.leaks() {
    if exercise.cellar.leaking(exercise.setup, valve) is some(liquid) {
      <Stream path="M {valve_x(valve)} {coupling_y} V {puddle_y}" liquid={liquid}/>
    }
  }
  if exercise.status == :pumping and next_out(exercise.cellar) is some(liquid) {
    if exercise.setup.lever == :drain {
      <Stream path="M {@end.x + 30.0} {@end.y + 46.0} V {drain_y}" liquid={liquid}/>
    } else if exercise.setup.outlet is some(valve) {
      tank = exercise.cellar.tank(valve.vessel)
      if tank.room() == 0 and tank.liters.last() is some(top) {
        <Stream
          path="M {center(valve.vessel)} {top_of(tank.capacity) - 36.0} q -80 -14 -86 44 V {puddle_y}"
          liquid={top}
        />
      }
    } else {
      <Stream
        path="M {@end.x} {@end.y} C {@end.x} 340 {@end.x - 70.0} 340 {@end.x - 76.0} {puddle_y}"
        liquid={liquid}
      />
    }
  }
}

view Stream(path: Str, liquid: Liquid) {
  <path class="stream" d={path} fill="none" stroke={color_of(liquid)} stroke-width="8"/>
  <path class="glint" d={path} fill="none"/>
}

data Puddle { x: F64, liquid: Liquid, liters: Int }

// The largest is first, so that it doesn't hide the others.
fn puddles(exercise: Exercise) -> List<Puddle> {
  var liters = Map<(Harm, Liquid), Int>()
  for loss in exercise.unswept() { liters.get_or_insert((loss.harm, loss.liquid), 0) += 1 }
  found = liters.map(((harm, liquid), n) => Puddle { x: landing(harm), liquid, liters: n })
  found.sorted_by(puddle => -puddle.liters)
}

fn landing(harm: Harm) -> F64 {
  match harm {
    :leaked(valve) => valve_x(valve)
    :overflowed(vessel) => center(vessel) - 86.0
    else => mouth(:outlet, none).x - 76.0
  }
}

pub view Puddles(exercise: Exercise) {
  for at, puddle in puddles(exercise) key at {
    radius = 12.0 + 13.0 * F64(puddle.liters).sqrt()
    <ellipse
      class="puddle"
      cx={puddle.x}
      cy={puddle_y + radius / 9.0}
      rx={radius}
      ry={radius / 5.0}
      fill={color_of(puddle.liquid)}
      opacity="0.85"
    />
  }
}

// Moving a hose. It can be dragged to a valve, or picked up with one click and put down with
// another.
import ../rules/fitting { End, Valve }
import ../session
import ./controls { Spot }
import ./layout { Point, grip, grip_offset, height, valve_near, width }

// A press that wanders less than this many pixels is still a click.
const drag_threshold = 6.0

type Hand = empty | holding(End) | dragging(End, Point)

data Press { end: End, pointer: Int, at: Point }

var hand = Hand.empty
var press: Press? = none

// The browser follows a drag with a click, which must not pick the hose up again.
var has_dragged = false

// The hose that's being dragged, and where its mouth is.
pub live carried: (End, Point)? = if @hand is :dragging(end, at) {
  (end, Point { x: at.x, y: at.y - grip_offset })
} else {
  none
}

pub live is_holding = @hand is :holding(_)

pub fn let_go() {
  @hand = :empty
  @press = none
}

// A halt disables the hose in mid-drag, so its release would never be heard.
task let_go_on_reset {
  restart on session.resets, session.exercise.is_over()

  let_go()
}

fn on_screen(event: PointerEvent) -> Point { Point { x: event.client_x, y: event.client_y } }

fn start_press(end: End, event: PointerEvent) {
  if event.button != 0 or session.exercise.is_over() { return }
  @press = Press { end, pointer: event.id, at: on_screen(event) }
  @has_dragged = false
}

// The event has to be from the element that the picture fills.
pub fn follow(event: PointerEvent) {
  pressed = @press else return
  if event.id != pressed.pointer or event.width <= 0.0 { return }
  if not @has_dragged and on_screen(event).distance_to(pressed.at) < drag_threshold { return }
  scale = width / event.width
  at = Point {
    x: (event.x * scale).clamp(20.0, width - 20.0),
    y: (event.y * scale).clamp(120.0, height - 50.0),
  }

  @hand = :dragging(pressed.end, at)
  @has_dragged = true
}

fn release() {
  @press = none
  if @hand is :dragging(end, at) { put_down(end, valve_near(end, at)) }
}

fn click_grip(end: End, event: PointerEvent) {
  if @has_dragged and event.click_count > 0 { return }
  @hand = if @hand == :holding(end) { :empty } else { :holding(end) }
}

fn put_down(end: End, valve: Valve?) {
  session.move_hose(end, valve)
  let_go()
  Window.focus("grip-{end.name}")
}

// A hose's free end, and while it's in hand, the places where it can go.
pub view Grip(end: End) {
  live coupling = session.exercise.setup.coupling(end)
  live dragged_to: Point? = if @hand is :dragging(held, at) and held == end { at } else { none }
  live is_in_hand =
    (@hand == :holding(end) or @dragged_to is not none) and not session.exercise.is_over()

  <Spot
    id="grip-{end.name}"
    class="grip"
    class.hinted={
      not @is_in_hand and session.hint is some(:couple(it, _) | :uncouple(it, _)) and it == end
    }
    at={@dragged_to else grip(end, @coupling)}
    aria-label="Move the {end.label}"
    aria-description="It's on {@coupling?.label else "its stand"}."
    aria-expanded={@is_in_hand}
    on.pointerdown={start_press(end, event)}
    on.pointermove={}
    on.pointerup={release()}
    on.pointercancel={let_go()}
    on.click={click_grip(end, event)}
  >
    <span>{end.name}</span>
  </Spot>
  if @is_in_hand {
    for valve in Valve.all {
      if not session.exercise.setup.has_hose_on(valve) {
        <Spot
          class="socket"
          class.hinted={session.hint == :couple(end, valve)}
          class.near={@dragged_to is some(at) and valve_near(end, at) == valve}
          at={grip(end, valve)}
          aria-label="Couple to {valve.label}"
          on.click={put_down(end, valve)}
        />
      }
    }
    if @coupling is not none {
      <Spot
        class="socket"
        class.hinted={session.hint is some(:uncouple(it, _)) and it == end}
        at={grip(end, none)}
        aria-label="Hang on its stand"
        on.click={put_down(end, none)}
      />
    }
  }
}

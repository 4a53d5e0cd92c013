// The canvas, and the orders that the pointer, the keys and the trial's buttons give.
import browser
import shading { Vec2 }
import extra/gestures { Motion, Pointers }
import extra/zoomable/buttons
import widgets/shortcuts { Command, Listener }
import ../miners/lantern { Lantern }
import ../miners/road { stake_spacing }
import ../order { Order }
import ./viewpoint { Viewpoint, closest }

pub var canvas: HTMLCanvasElement? = none
pub var sight = Viewpoint()

var pointers = Pointers()
var listener = Listener()

// Where the lantern is in the canvas. If the keys put it there, it needs a crosshair of its own.
var hover: (F64, F64)? = none
var is_keyed = false

// One finger or the main button leads a road. Any other drag moves the view.
var is_leading = false
var pressed_at = Vec2.zero()
var last_stake: Vec2? = none
var orders: List<Order> = []

// Call this for each new bed. Orders and drags that were meant for the last one are dropped.
pub fn reset() {
  (@sight, @pointers, @orders) = (Viewpoint(), Pointers(), [])
  measure()
}

// Call this when the visitor has gone. Their stakes and clicks still reach the miners, and then the
// trial is emptied. A pointer that was left down would hold the view still.
pub fn make_ready() {
  claim identical(@orders, old @orders + [Order.put_back])

  @orders.push(:put_back)
  (@hover, @pointers) = (none, Pointers())
  @sight.follow_again()
}

// Call this on each frame, with how far the mine has spread.
pub fn follow(spread: Vec2, seconds: F64) {
  measure()
  if @pointers.count() == 0 { @sight.keep_in_sight(spread, seconds) }
}

fn measure() {
  if @canvas is some(shown) {
    @sight.resize(F64(shown.client_width), F64(shown.client_height))
  }
}

type Action = nudge(across: F64, down: F64) | stake | toggle_pillar | put_out

const commands = [
  Command { id: Action.nudge(0, -1), label: "Move the lantern up", keys: "w" },
  Command { id: Action.nudge(-1, 0), label: "Move the lantern left", keys: "a" },
  Command { id: Action.nudge(0, 1), label: "Move the lantern down", keys: "s" },
  Command { id: Action.nudge(1, 0), label: "Move the lantern right", keys: "d" },
  Command { id: Action.stake, label: "Stake out a road to the lantern", keys: "r" },
  Command {
    id: Action.toggle_pillar,
    label: "Take the pillar under the lantern, or put it back",
    keys: "t",
  },
  Command { id: Action.put_out, label: "Put the lantern out", keys: "escape" },
]

pub fn press_key(event: KeyEvent) {
  measure()

  // gestures would leave a key to whichever button has the focus, but none of ours has a use for
  // these.
  pressed = KeyEvent { ..event, target_is_self: true }
  if gestures.key(pressed, @sight.width, @sight.height) is some(motion) { @sight.move(motion) }

  match @listener.press(event, commands) else return {
    :nudge(across, down) => nudge_lantern(across, down)
    :stake => if @hover is some((x, y)) and not event.repeat { strike(@sight.point_under(x, y)) }
    :toggle_pillar => if @hover is some((x, y)) and not event.repeat {
      @orders.push(:toggle(@sight.point_under(x, y)))
    }
    :put_out => @hover = none
  }
}

// A step is a share of the picture, so it's finer when the view is closer.
fn nudge_lantern(across: F64, down: F64) {
  (width, height) = (@sight.width, @sight.height)
  (x, y) = @hover else (width / 2, height / 2)
  step = min(width, height) / 100
  @hover = ((x + across * step).clamp(0, width), (y + down * step).clamp(0, height))
  @is_keyed = true
}

pub fn held_lantern() -> Lantern {
  (x, y) = @hover else return Lantern {}
  Lantern { at: @sight.point_under(x, y), is_lit: true }
}

pub fn take_orders() -> List<Order> { replace(edit @orders, []) }

fn hold_lantern(event: PointerEvent) { (@hover, @is_keyed) = ((event.x, event.y), false) }

fn press_pointer(event: PointerEvent) {
  // The window may have changed since the last frame.
  measure()
  @pointers.press(event)
  hold_lantern(event)
  @last_stake = none
  @is_leading = @pointers.count() == 1 and event.button == 0 and not event.shift
  if not @is_leading { return }
  @pressed_at = @sight.point_under(event.x, event.y)
  @orders.push(:press(@pressed_at))

  // A finger may be the start of a pinch, so it sets no stake until it moves or lifts.
  if not event.touch { set_stake(@pressed_at) }
}

fn move_pointer(event: PointerEvent) {
  hold_lantern(event)
  motion = @pointers.move(event) else return
  if @is_leading {
    lead_to(motion.x - motion.dx, motion.y - motion.dy)
    lead_to(motion.x, motion.y)
  } else {
    @sight.move(motion)
  }
}

fn lift_pointer(event: PointerEvent) {
  held = @pointers.count()
  is_tap = @pointers.lift(event)
  if not @is_leading or @pointers.count() == held { return }

  if is_tap {
    // A click may slip a little, but its road has to end in its chamber.
    if event.touch { set_stake(@pressed_at) }
    @orders.push(:click)
  } else {
    lead_to(event.x, event.y)

    // A drag may end between two of its evenly spaced stakes.
    set_stake(@sight.point_under(event.x, event.y))
  }
}

// Sets evenly spaced stakes as far as a position in the canvas.
fn lead_to(x: F64, y: F64) {
  goal = @sight.point_under(x, y)
  if @last_stake is none { set_stake(goal) }
  while @last_stake is some(last) and (goal - last).length() >= stake_spacing {
    set_stake(last + (goal - last).normalize_or_zero() * stake_spacing)
  }
}

fn set_stake(at: Vec2) {
  @orders.push(:stake(at))
  @last_stake = at
}

fn strike(at: Vec2) {
  @orders.push(:strike(at))
  @last_stake = at
}

pub view Stage() {
  <div class="stage">
    <canvas
      role="img"
      aria-label="The plan of a salt mine, whose tunnels and halls spread like lace"
      on.mount={@canvas = element}
      on.pointerdown={press_pointer(event)}
      on.pointermove={move_pointer(event)}
      on.pointerup={lift_pointer(event)}
      on.pointerleave={@hover = none}
      on.contextmenu={event.prevent_default()}
      on.pointercancel={@pointers.cancel(event)}
      on.wheel.prevent={@sight.move(gestures.wheel(event, always_zooms: true))}
    ></canvas>
    if @is_keyed and @hover is some((x, y)) {
      <span class="crosshair" style.left="{x}px" style.top="{y}px"></span>
    }
  </div>
}

pub view StageKeys() {
  <shortcuts.Sheet commands={commands}/>
  <p>"The arrow keys move the view, + and - zoom it, and 0 shows the whole bed."</p>
}

pub view ZoomButtons() {
  <buttons.Buttons
    can_zoom_in={@sight.zoom.scale < closest}
    can_zoom_out={@sight.zoom.scale > 1}
    on.zoom={@sight.move(Motion { x: @sight.width / 2, y: @sight.height / 2, scale: value })}
  />
}

pub view TrialButtons() {
  <div>
    <button class="small" on.click={@orders.push(:take_all)}>"Take all"</button>
    <button class="small" on.click={@orders.push(:put_back)}>"Put back"</button>
  </div>
}

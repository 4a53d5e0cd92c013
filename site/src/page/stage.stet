// The canvas, and what the pointer does on it.
import browser
import shading { Vec2 }
import extra/gestures { Motion, Pointers }
import extra/zoomable/buttons
import ./viewpoint { Viewpoint, closest }

pub var canvas: HTMLCanvasElement? = none
pub var sight = Viewpoint()

var pointers = Pointers()

pub fn reset() { @sight = Viewpoint() }

// Call this on each frame, with how far the mine has spread.
pub fn follow(spread: Vec2, seconds: F64) {
  if @canvas is some(shown) {
    @sight.resize(F64(shown.client_width), F64(shown.client_height))
  }

  if @pointers.count() == 0 { @sight.keep_in_sight(spread, seconds) }
}

pub fn press_key(event: KeyEvent) {
  if gestures.key(event, @sight.width, @sight.height) is some(motion) { @sight.move(motion) }
}

fn move_pointer(event: PointerEvent) {
  if @pointers.move(event) is some(motion) { @sight.move(motion) }
}

pub view Stage() {
  <div class="stage">
    <canvas
      role="img"
      aria-label="The plan of a salt mine, whose tunnels and halls spread like lace"
      on.mount={@canvas = element}
      on.pointerdown={@pointers.press(event)}
      on.pointermove={move_pointer(event)}
      on.pointerup={@pointers.lift(event)}
      on.pointercancel={@pointers.cancel(event)}
      on.wheel.prevent={@sight.move(gestures.wheel(event, always_zooms: true))}
    ></canvas>
    <buttons.Buttons
      can_zoom_in={@sight.zoom.scale < closest}
      can_zoom_out={@sight.zoom.scale > 1}
      on.zoom={@sight.move(Motion { x: @sight.width / 2, y: @sight.height / 2, scale: value })}
    />
  </div>
}

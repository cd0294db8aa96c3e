// The canvas, and the strokes, slides and touches on it that presses.stet has let begin. The
// keyboard has a finger too, in the middle of the window.
import browser
import shading { Vec2, vec2 }
import extra/gestures
import ../state/camera
import ../state/clock
import ../state/easel
import ../state/tour
import ../state/tracing

// A touch may miss its mark by this many pixels.
pub const fingertip = 24.0

const middle: Vec2 = vec2(0.5, 0.5)

pub var canvas: HTMLCanvasElement? = none

var pointers = gestures.Pointers.new()

pub live is_smudging = clock.is_at_start and easel.tool != :slide

pub view Sky() {
  // The empty handler makes the canvas follow a pointer that's dragged over a panel.
  <canvas
    role="application"
    tabindex="0"
    aria-label="A universe of glowing matter"
    class.smudging={@is_smudging}
    on.mount={@canvas = element}
    on.pointerdown={}
    on.pointermove={move(event)}
    on.pointerup={lift(event)}
    on.pointercancel={cancel(event)}
    on.wheel.prevent={steer(event, gestures.wheel(event, always_zooms: true))}
    on.keydown={steer_by_key(event)}
    on.keyup={if event.key == " " { easel.lift(:keyboard) }}
    on.blur={easel.lift(:keyboard)}
  ></canvas>
  <div class="crosshair"></div>
}

// Takes hold of space, to slide it, pinch it or touch a knot.
pub fn grab(event: PointerEvent) { @pointers.press(event) }

fn move(event: PointerEvent) {
  tour.notice_visitor()
  if @is_smudging { easel.drag(:pointer(event.id), place_of(event)) }
  if @pointers.move(event) is some(motion) { steer(event, motion) }
}

fn lift(event: PointerEvent) {
  easel.lift(:pointer(event.id))
  reach = camera.lens.size.y * uv_of(event, 0.0, fingertip).y
  if @pointers.lift(event) and not clock.is_at_start { tracing.touch(place_of(event), reach) }
}

fn cancel(event: PointerEvent) {
  easel.lift(:pointer(event.id))
  @pointers.cancel(event)
}

fn steer(event: PointerEvent, motion: gestures.Motion) {
  to = uv_of(event, motion.x, motion.y)
  camera.follow_gesture(to - uv_of(event, motion.dx, motion.dy), to, F32(motion.scale))
}

fn steer_by_key(event: KeyEvent) {
  motion = gestures.key(event, 1.0, 1.0) else return

  // An arrow moves by about a fingertip, which is fine enough to draw with.
  size = camera.lens.size
  step = vec2(F32(motion.dx), F32(motion.dy)) * min(size.x, size.y) / 4 / size
  camera.follow_gesture(middle - step, middle, F32(motion.scale))
  if @is_smudging { easel.drag(:keyboard, camera.lens.center) }
}

pub fn touch_middle() {
  if not clock.is_at_start { tracing.touch(camera.lens.center, camera.lens.size.y / 30) }
}

// The event may be the canvas's or the page's, since both fill the window.
pub fn place_of(event: PointerEvent) -> Vec2 {
  camera.lens.place_at(uv_of(event, event.x, event.y))
}

// Pixels as a share of the window.
fn uv_of(event: PointerEvent, x: F64, y: F64) -> Vec2 {
  vec2(F32(x / max(event.width, 1.0)), F32(y / max(event.height, 1.0)))
}

// The canvas, and what touching it does.
import browser
import shading { Vec2, vec2 }
import extra/gestures
import ../state/camera
import ../state/clock
import ../state/easel
import ../state/tour
import ../state/tracing

// A touch may miss a knot by this many pixels.
const touch_reach = 24.0

pub var canvas: HTMLCanvasElement? = none

var pointers = gestures.Pointers.new()

live is_smudging = clock.is_at_start and easel.tool != :slide

pub view Sky() {
  <canvas
    role="img"
    aria-label="A universe of glowing matter"
    class.smudging={@is_smudging}
    on.mount={@canvas = element}
    on.pointerdown={press(event)}
    on.pointermove={move(event)}
    on.pointerup={lift(event)}
    on.pointercancel={cancel(event)}
    on.wheel.prevent={steer(event, gestures.wheel(event, always_zooms: true))}
  ></canvas>
}

fn press(event: PointerEvent) {
  if event.button != 0 { return }
  if @is_smudging { easel.press(event.id, place_of(event)) } else { @pointers.press(event) }
}

fn move(event: PointerEvent) {
  tour.notice_visitor()
  if @is_smudging { easel.drag(event.id, place_of(event)) }
  if @pointers.move(event) is some(motion) { steer(event, motion) }
}

fn lift(event: PointerEvent) {
  easel.lift(event.id)
  reach = camera.lens.size.y * uv_of(event, 0.0, touch_reach).y
  if @pointers.lift(event) and not clock.is_at_start { tracing.touch(place_of(event), reach) }
}

fn cancel(event: PointerEvent) {
  easel.lift(event.id)
  @pointers.cancel(event)
}

fn steer(event: PointerEvent, motion: gestures.Motion) {
  to = uv_of(event, motion.x, motion.y)
  camera.follow_gesture(to - uv_of(event, motion.dx, motion.dy), to, F32(motion.scale))
}

fn place_of(event: PointerEvent) -> Vec2 { camera.lens.place_at(uv_of(event, event.x, event.y)) }

// Pixels as a share of the window.
fn uv_of(event: PointerEvent, x: F64, y: F64) -> Vec2 {
  vec2(F32(x / max(event.width, 1.0)), F32(y / max(event.height, 1.0)))
}

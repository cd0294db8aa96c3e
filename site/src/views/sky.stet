// The canvas, and what touching it does.
import browser
import shading { Vec2, vec2 }
import ../state/camera
import ../state/clock
import ../state/easel

pub var canvas: HTMLCanvasElement? = none

pub view Sky() {
  <canvas
    role="img"
    aria-label="A universe of glowing matter"
    class.smudging={clock.is_at_start}
    on.mount={@canvas = element}
    on.pointerdown={press(event)}
    on.pointermove={move(event)}
    on.pointerup={easel.lift(event.id)}
    on.pointercancel={easel.lift(event.id)}
  ></canvas>
}

fn press(event: PointerEvent) {
  if event.button != 0 { return }
  if clock.is_at_start { easel.press(event.id, place_of(event)) }
}

fn move(event: PointerEvent) {
  if clock.is_at_start { easel.drag(event.id, place_of(event)) }
}

fn place_of(event: PointerEvent) -> Vec2 { camera.lens.place_at(uv_of(event, event.x, event.y)) }

// Pixels as a share of the window.
fn uv_of(event: PointerEvent, x: F64, y: F64) -> Vec2 {
  vec2(F32(x / max(event.width, 1.0)), F32(y / max(event.height, 1.0)))
}

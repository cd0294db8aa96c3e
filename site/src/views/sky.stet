// The canvas, and what touching it does. The keyboard has a finger too, in the middle of the
// window.
import browser
import shading { Vec2, vec2 }
import extra/gestures
import ../geometry/area { Area }
import ../picture/screen { Screen }
import ../state/camera
import ../state/clock
import ../state/easel
import ../state/tour
import ../state/tracing
import ./presses { fingertip }

// Neither a real pointer nor the tour's has this id.
const keyboard_finger = -2
const middle: Vec2 = vec2(0.5, 0.5)

pub var canvas: HTMLCanvasElement? = none

var pointers = gestures.Pointers.new()

live is_smudging = clock.is_at_start and easel.tool != :slide

pub view Sky() {
  <canvas
    role="application"
    tabindex="0"
    aria-label="A universe of glowing matter"
    class.smudging={@is_smudging}
    on.mount={@canvas = element}
    on.pointerdown={press(event)}
    on.pointermove={move(event)}
    on.pointerup={lift(event)}
    on.pointercancel={cancel(event)}
    on.wheel.prevent={steer(event, gestures.wheel(event, always_zooms: true))}
    on.keydown={press_key(event)}
    on.keyup={if event.key == " " { easel.lift(keyboard_finger) }}
    on.blur={easel.lift(keyboard_finger)}
  ></canvas>
  <div class="crosshair"></div>
}

// What lies over the sky, as the page is laid out now. A menu or the help is only there for a
// moment.
pub fn measure(sky: HTMLCanvasElement) -> Screen {
  Screen {
    size: area_of(sky).size().max(vec2(1, 1)),
    controls: areas_of(".panel, .help, .tries"),
    words: areas_of("hgroup, .census"),
  }
}

fn areas_of(selector: Str) -> List<Area> {
  document.query_selector_all(selector).map(it => area_of(it)).filter(area => not area.is_empty())
}

fn area_of(element: Element) -> Area {
  box = element.get_bounding_client_rect()
  Area { low: vec2(F32(box.left), F32(box.top)), high: vec2(F32(box.right), F32(box.bottom)) }
}

fn press(event: PointerEvent) {
  if event.button != 0 or presses.repeats_pick(event) { return }
  if @is_smudging { smudge(event.id, place_of(event)) } else { @pointers.press(event) }
}

// The sky hears a press before the tour gives way to it. With no stroke begun, dragging draws none.
fn smudge(pointer: Int, at: Vec2) {
  claim if tour.is_on {
    easel.mist == old easel.mist and easel.revision == old easel.revision
  }

  if not tour.is_on { easel.press(pointer, at) }
}

fn move(event: PointerEvent) {
  tour.notice_visitor()
  if @is_smudging { easel.drag(event.id, place_of(event)) }
  if @pointers.move(event) is some(motion) { steer(event, motion) }
}

fn lift(event: PointerEvent) {
  easel.lift(event.id)
  reach = camera.lens.size.y * uv_of(event, 0.0, fingertip).y
  if @pointers.lift(event) and not clock.is_at_start { tracing.touch(place_of(event), reach) }
}

fn cancel(event: PointerEvent) {
  easel.lift(event.id)
  @pointers.cancel(event)
}

fn steer(event: PointerEvent, motion: gestures.Motion) {
  to = uv_of(event, motion.x, motion.y)
  camera.follow_gesture(to - uv_of(event, motion.dx, motion.dy), to, F32(motion.scale))
}

fn press_key(event: KeyEvent) {
  if event.key == " " and not event.repeat { touch_middle() }
  motion = gestures.key(event, 1.0, 1.0) else return

  // An arrow moves by about a fingertip, which is fine enough to draw with.
  size = camera.lens.size
  step = vec2(F32(motion.dx), F32(motion.dy)) * min(size.x, size.y) / 4 / size
  camera.follow_gesture(middle - step, middle, F32(motion.scale))
  if @is_smudging { easel.drag(keyboard_finger, camera.lens.center) }
}

fn touch_middle() {
  if @is_smudging {
    smudge(keyboard_finger, camera.lens.center)
  } else if not clock.is_at_start {
    tracing.touch(camera.lens.center, camera.lens.size.y / 30)
  }
}

fn place_of(event: PointerEvent) -> Vec2 { camera.lens.place_at(uv_of(event, event.x, event.y)) }

// Pixels as a share of the window.
fn uv_of(event: PointerEvent, x: F64, y: F64) -> Vec2 {
  vec2(F32(x / max(event.width, 1.0)), F32(y / max(event.height, 1.0)))
}

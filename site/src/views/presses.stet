// Every press on the page begins here, whether it's a finger's, the mouse's or a key's. This file
// alone decides what a press may act on, and ends the tour.
//
// Controls come and go, and a press mustn't act on one that it wasn't aimed at. A menu closes at
// the first tap of a double one, and the tools come back at the press that ends the tour.
import browser
import shading { Vec2 }
import widgets/menus
import ../state/camera
import ../state/easel { Finger }
import ../state/tour
import ./commands
import ./sky { fingertip }

const double_tap_ms = 500.0

// Which controls the pointer's latest press may act on.
type Scope = anything | only(Element) | nothing

var scope = Scope.anything

// The end of the last tap or click on a menu's item.
var last_pick: PointerEvent? = none

pub fn pointer_down(event: PointerEvent) {
  target = target_of(event.handle)
  if repeats_pick(event) {
    @scope = :nothing

    // A menu opens as soon as its button is pressed.
    menus.close_menu()
  } else {
    if tour.is_on and target is some(pressed) {
      @scope = :only(pressed.closest("button") else pressed)
    }

    if is_sky(target) and event.button == 0 {
      if sky.is_smudging {
        smudge(:pointer(event.id), sky.place_of(event))
      } else {
        sky.grab(event)
      }
    }
  }

  tour.give_way()
}

pub fn pointer_up(event: PointerEvent) {
  if target_of(event.handle)?.closest("[role^=menuitem]") is not none { @last_pick = event }
}

pub fn key_down(event: KeyEvent) {
  if event.key == " " and not event.repeat and is_sky(target_of(event.handle)) {
    if sky.is_smudging { smudge(:keyboard, camera.lens.center) } else { sky.touch_middle() }
  }

  tour.give_way()
  commands.run(event)
}

pub fn wheel() { tour.give_way() }

// The press that ends the tour begins no stroke, so dragging it draws none.
fn smudge(finger: Finger, at: Vec2) {
  claim if tour.is_on {
    easel.mist == old easel.mist and easel.revision == old easel.revision
  }

  if not tour.is_on { easel.press(finger, at) }
}

fn repeats_pick(event: PointerEvent) -> Bool {
  pick = @last_pick else return false
  event.time_stamp - pick.time_stamp <= double_tap_ms
    and (event.client_x - pick.client_x).hypot(event.client_y - pick.client_y) <= fingertip
}

// Holds each press to its scope.
pub fn watch() {
  // A dialog keeps its presses from `pointer_down`, and they mustn't inherit the last one's scope.
  window.on_pointerdown(_ => @scope = :anything, capture: true)

  // Controls act on these, which follow a press. A finger's click goes to whatever is under it once
  // it's lifted, and a key's belongs to no press.
  window.on_touchstart(event => confine(event), capture: true, passive: false)
  window.on_mousedown(event => confine(event), capture: true)
  window.on_click(event => if event.detail > 0 { confine(event) }, capture: true)
}

fn confine(event: Event) {
  is_allowed = match @scope {
    :anything => true
    :only(element) => element.contains(event.target?.as<Element>())
    :nothing => false
  }

  if is_allowed { return }
  event.prevent_default()
  event.stop_immediate_propagation()
}

fn target_of(handle: EventHandle) -> Element? { browser.event_of(handle)?.target?.as<Element>() }

fn is_sky(target: Element?) -> Bool { sky.canvas is some(canvas) and canvas.contains(target) }

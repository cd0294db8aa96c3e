// Controls come and go, and a press mustn't act on one that it wasn't aimed at. A menu closes at
// the first tap of a double one, and the tools come back at the press that ends the tour.
import browser
import widgets/menus
import ../state/tour

// A touch may miss its mark by this many pixels.
pub const fingertip = 24.0

const double_tap_ms = 500.0

// What the latest press may act on.
type Reach = anything | only(Element) | nothing

var reach = Reach.anything

// The end of the last tap or click on a menu's item.
var last_pick: PointerEvent? = none

pub fn watch() {
  // A dialog keeps its presses from the rest of the page, but not from this.
  window.on_pointerdown(event => @reach = reach_of(event), capture: true)

  // Controls act on these, which follow a press. A finger's click goes to whatever is under it once
  // it's lifted, and a key's belongs to no press.
  window.on_touchstart(event => confine(event), capture: true, passive: false)
  window.on_mousedown(event => confine(event), capture: true)
  window.on_click(event => if event.detail > 0 { confine(event) }, capture: true)
}

fn reach_of(press: Event) -> Reach {
  if tour.is_on and target_of(press) is some(target) {
    :only(target.closest("button") else target)
  } else {
    :anything
  }
}

pub fn begin(event: PointerEvent) {
  if repeats_pick(event) {
    @reach = :nothing

    // A menu opens as soon as its button is pressed.
    menus.close_menu()
  }

  tour.give_way()
}

pub fn end(event: PointerEvent) {
  item = target_of(browser.event_of(event.handle))?.closest("[role^=menuitem]")
  if item is not none { @last_pick = event }
}

pub fn repeats_pick(event: PointerEvent) -> Bool {
  pick = @last_pick else return false
  event.time_stamp - pick.time_stamp <= double_tap_ms
    and (event.client_x - pick.client_x).hypot(event.client_y - pick.client_y) <= fingertip
}

fn confine(event: Event) {
  is_allowed = match @reach {
    :anything => true
    :only(element) => element.contains(target_of(event))
    :nothing => false
  }

  if is_allowed { return }
  event.prevent_default()
  event.stop_immediate_propagation()
}

fn target_of(event: Event?) -> Element? { event?.target?.as<Element>() }

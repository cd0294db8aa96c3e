// Controls come and go, and a press mustn't act on one that it wasn't aimed at. These listeners
// hear each press before anything else on the page does.
import browser
import ../state/tour

// What the latest press may act on.
type Reach = anything | only(Element)

var reach = Reach.anything

pub fn watch() {
  window.on_pointerdown(event => begin(event), capture: true)

  // A finger's click goes to whatever is under it once it's lifted.
  window.on_mousedown(event => confine(event), capture: true)
  window.on_click(event => click(event), capture: true)
}

// The press that ends the tour brings back the tools.
fn begin(event: browser.PointerEvent) {
  @reach = if tour.is_on and target_of(event) is some(target) {
    :only(target.closest("button") else target)
  } else {
    :anything
  }
}

// A key's click belongs to no press.
fn click(event: browser.PointerEvent) {
  if event.detail > 0 { confine(event) }
}

fn confine(event: Event) {
  is_allowed = match @reach {
    :anything => true
    :only(element) => element.contains(target_of(event))
  }

  if is_allowed { return }
  event.prevent_default()
  event.stop_immediate_propagation()
}

fn target_of(event: Event) -> Element? { event.target?.as<Element>() }

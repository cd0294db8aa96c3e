// Where to aim the camera, so that something is in the window and behind no control.
import shading { Vec2 }
import ../history/knots { Knot, bounds_of }
import ../rules/space { Place }
import ./screen { Area }

// What should be seen, in cells. If it can't all be, its `heart` comes first.
pub data Subject { bounds: Area, heart: Vec2 }

// A knot's specks, and the patch where they began. Its rim glows a little past its cells.
pub fn Subject.of_specks(places: [Place], patch: [Place]) -> Subject {
  Subject { bounds: bounds_of(places + patch).grown(1), heart: Knot(0, places, false).center }
}

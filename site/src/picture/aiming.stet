// Where to aim the camera, so that something is in the window and behind no control.
import shading { Vec2, vec2 }
import ../geometry/area { Area }
import ../geometry/cells { shortest, space_size }
import ../geometry/crowd { Crowd, bounds_of }
import ../rules/space { Place }
import ./framing { Aim, window_size, zoom_to_fit }
import ./screen { Screen, clearings }

// So many pixels are left around what's shown.
const margin: F32 = 10

// Lit specks are only drawn within half of space from the window's middle, and not on its repeats.
const half_lap: Vec2 = space_size / 2 - 1

// What should be seen, in cells. If it can't all be, its `heart` comes first.
pub data Subject { bounds: Area, heart: Vec2 }

// A knot's specks, and the patch where they began. Its rim glows a little past its cells.
pub fn Subject.of_specks(places: [Place], patch: [Place]) -> Subject {
  Subject { bounds: bounds_of(places + patch).grown(1), heart: Crowd(places).center }
}

pub fn Subject.of_dots(dots: [Vec2]) -> Subject {
  var bounds = Area { low: dots[0], high: dots[0] }
  for dot in dots {
    bounds = Area { low: bounds.low.min(dot), high: bounds.high.max(dot) }
  }

  Subject { bounds, heart: bounds.middle() }
}

// Draws back from the usual aim no farther than it has to, and then slides no farther than it has
// to. It keeps off the heading's words too, if there's room.
pub fn aim_at(subject: Subject, usual: Aim, screen: Screen, time: F64) -> Aim {
  farthest = zoom_to_fit(screen.aspect(), space_size)
  pixels_per_cell = screen.size.y / window_size(screen.aspect(), 1, time).y
  for covers in [screen.controls + screen.words, screen.controls] {
    best = rooms(screen, covers, pixels_per_cell)
      .filter_map(room => fitted(subject.bounds, room, usual))
      .filter(aim => aim.zoom >= farthest)
      .min_by(aim => (-aim.zoom, shortest(aim.center - usual.center).length()))
    if best is some(aim) { return aim }
  }

  seen = rooms(screen, screen.controls, pixels_per_cell).filter_map(room => seen_in(room, farthest))
  Aim { center: center_for_most_of(subject, seen), zoom: farthest }
}

// The clearings, less their margins, in cells from the lens's center at a zoom of 1.
fn rooms(screen: Screen, covers: [Area], pixels_per_cell: F32) -> List<Area> {
  clearings(Area { low: Vec2.zero(), high: screen.size }, covers)
    .map(clearing => clearing.grown(-margin))
    .filter(room => not room.is_empty())
    .map(room => Area {
      low: (room.low - screen.size / 2) / pixels_per_cell,
      high: (room.high - screen.size / 2) / pixels_per_cell,
    })
}

// The offsets from the lens's center at which a speck would be seen in a room.
fn seen_in(room: Area, zoom: F32) -> Area? {
  seen = Area { low: (room.low / zoom).max(half_lap * -1), high: (room.high / zoom).min(half_lap) }
  if seen.is_empty() { none } else { seen }
}

fn fitted(bounds: Area, room: Area, usual: Aim) -> Aim? {
  needed = bounds.size()
  var zoom = usual.zoom
  for axis in 0..2 {
    length = needed.component(axis)
    zoom = min(zoom, room.size().component(axis) / length)

    // What's longer than half a lap has to reach past the window's middle on both sides.
    overhang = length - half_lap.component(axis)
    if overhang > 0 {
      zoom = min(zoom, min(-room.low.component(axis), room.high.component(axis)) / overhang)
    }
  }

  if zoom <= 0 { return none }
  seen = try seen_in(room, zoom)

  // An exact fit may be out by a rounding error.
  if needed.x > seen.size().x + 0.01 or needed.y > seen.size().y + 0.01 { return none }
  wanted = bounds.middle() + shortest(usual.center - bounds.middle())
  Aim { center: wanted.max(bounds.high - seen.high).min(bounds.low - seen.low), zoom }
}

// Centers the subject in the room that shows the most of it, so far as that leaves its heart there.
fn center_for_most_of(subject: Subject, seen: [Area]) -> Vec2 {
  middle = subject.bounds.middle()
  heart = middle + shortest(subject.heart - middle)
  best = seen.max_by(room => {
    shown = room.size().min(subject.bounds.size())
    shown.x * shown.y
  })

  room = best else return heart
  (middle - room.middle()).max(heart - room.high).min(heart - room.low)
}

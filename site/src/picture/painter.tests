import shading { vec2 }
import ../geometry/packing { pack }
import ../rules/matter { Matter }
import ../rules/space { Step, cell_at, units_per_cell }

// Even matter that has all been moved by so many cells.
fn shifted(across: i32, down: i32) -> Frozen<Snapshot> {
  var matter = Matter.even()
  matter.move(List.filled(speck_count, Step {
    x: across * units_per_cell,
    y: down * units_per_cell,
  }))

  Frozen.of(Snapshot {
    places: matter.places.map(pack),
    cluster_of: [],
    knots: [],
    mergers_so_far: 0,
  })
}

// The lens is over the corner where the four edges meet.
fn scene_at(
  time: F64,
  earlier: Frozen<Snapshot>,
  later: Frozen<Snapshot>,
  revision: Int = 0,
) -> Scene {
  lens = Lens { center: Vec2.zero(), size: vec2(100, 100) }
  Scene { lens, revision, time, earlier, later, rings: [], traced: none, highlight_opacity: 0 }
}

fn Painter.offset_of(self, speck: Size) -> Vec2 { @offsets.read()[speck] }

test "a speck that crosses an edge between two ticks goes through it" {
  var painter = Painter()
  painter.place_specks(scene_at(7.25, shifted(0, 0), shifted(2, -4)))
  expect painter.offset_of(cell_at(511, 0)) == vec2(0, -0.5)
  painter.place_specks(scene_at(8.75, shifted(0, 0), shifted(-2, 4)))
  expect painter.offset_of(cell_at(0, 255)) == vec2(-1, 2.5)
}

test "the specks are those of the scene's own ticks and mist, whatever was drawn before" {
  var painter = Painter()

  // Each row has a time, a revision, two ticks' shifts, and where the first speck is then.
  frames: List<(F64, Int, i32, i32, F32)> = [
    (3.0, 0, 0, 0, 0.5),
    (3.5, 0, 0, 2, 1.5),
    (4.0, 0, 2, 2, 2.5),
    (3.75, 0, 0, 2, 2),
    (3.75, 1, 4, 8, 7.5),
  ]

  for (time, revision, from, to, x) in frames {
    painter.place_specks(scene_at(time, shifted(from, 0), shifted(to, 0), revision: revision))
    expect painter.offset_of(0) == vec2(x, 0.5)
  }
}

// Draws the matter's density, twice over. The green channel gets a dot for each speck. The red one
// gets the sheet that's stretched between specks that began side by side, which thins out over the
// voids and folds over itself along the filaments, like silk.
import gpu
import graphics { RenderPass }
import math { tau }
import shading { Vec2, Vec3, direction, random, rgba, smoothstep, vec2 }
import ../geometry/cells { shortest }
import ../rules/matter { speck_count }
import ../rules/space { cell_at, columns }

// Neighbors that are this many cells apart have been flung different ways, and the sheet has torn.
const tearing_length: F32 = 11

// The step from a speck to the one that began so many cells across and down from it.
fn step_to_neighbor(offsets: gpu.Buffer<Vec2>, speck: Int, across: Int, down: Int) -> Vec2 {
  shortest(
    offsets.items()[cell_at(speck % columns + across, speck / columns + down)]
      - offsets.items()[speck]
  )
}

// Each speck is the square corner of two triangles, one on either side of it.
pub fn draw_sheet(edit pass: RenderPass, offsets: gpu.Buffer<Vec2>) {
  camera = pass.camera
  pass.draw(
    :triangles,
    speck_count * 6,
    1,
    :sum,
    (vertex, _) => {
      speck = vertex / 6 % speck_count
      side = if vertex % 6 < 3 { 1 } else { -1 }
      across = step_to_neighbor(offsets, speck, side, 0)
      down = step_to_neighbor(offsets, speck, 0, side)
      intact = smoothstep(tearing_length, tearing_length / 3, max(across.length(), down.length()))
      if intact == 0 { return none }

      corner = match vertex % 3 {
        0 => Vec2.zero()
        1 => across
        else => down
      }

      (
        camera.project(offsets.items()[speck] + corner),
        intact / max(across.cross(down).abs(), 0.12),
      )
    },
    (_, density, _) => rgba(density, 0, 0, 0),
  )
}

// A dot gives the same amount of light, whatever its radius.
pub fn draw_dots(edit pass: RenderPass, offsets: gpu.Buffer<Vec2>, radius: F32) {
  camera = pass.camera
  pass.draw(
    :triangles,
    speck_count * 3,
    1,
    :sum,
    (vertex, _) => {
      (speck, corner) = (vertex / 3 % speck_count, dot_corner(vertex))
      at = dot_center(offsets, speck) + corner * radius
      (camera.project(at), Vec3.of(corner, brightness(speck) / (radius * radius)))
    },
    (_, dot, _) => rgba(0, dot_shape(dot.xy()) * dot.z, 0, 0),
  )
}

// The specks all weigh the same, but a few shine more than the rest, as stars do. The mean is 1.
fn brightness(speck: Int) -> F32 { 0.65 + 4.55 * random(2 * speck_count + speck).powi(12) }

// Dots in perfect rows would shimmer against the screen's pixels, so each is drawn a little out of
// place, by at most half a cell each way.
fn dot_center(offsets: gpu.Buffer<Vec2>, speck: Int) -> Vec2 {
  offsets.items()[speck] + vec2(random(2 * speck), random(2 * speck + 1)) - 0.5
}

// A dot is cut from the triangle that fits around a circle of radius 1.
fn dot_corner(vertex: Int) -> Vec2 { direction(F32(vertex % 3) * tau / 3) * 2 }

fn dot_shape(from_center: Vec2) -> F32 { smoothstep(1, 0, from_center.length()) }

// Thin circles that are drawn over the picture.
import gpu
import graphics { RenderPass }
import shading { Quad, Rgba, Vec2, rgb, smoothstep }
import ../geometry/cells { between }
import ../history/knots { Knot, ring_radius }
import ./lens { Lens }

const knot_color = rgb(1, 0.75, 0.45)
const guide_color = rgb(0.45, 1, 0.8)
const merger_color = rgb(1, 0.9, 0.7)

// How many ticks a merger's ripple lasts.
pub const ripple_ticks = 6

// So many of the largest knots have bold rings, however small they are.
const bold_rings = 10

pub data Ring { center: Vec2, radius: F32, color: Rgba }

// A ring for each knot that lasts from one tick to the next, `progress` of the way between them.
// Apart from the bold ones, small knots' rings are faint, so that they don't hide the web.
pub fn around_knots(earlier: [Knot], later: [Knot], progress: F32) -> List<Ring> {
  by_id = Map.of(later, knot => (knot.id, knot))
  var rings = earlier.filter_map(from => {
    to = try by_id.get(from.id)
    size = shading.mix(F32(from.size), F32(to.size), progress)
    Ring {
      center: between(from.center, to.center, progress),
      radius: ring_radius(size),
      color: knot_color.with_alpha(0.012 + 0.3 * smoothstep(120, 800, size)),
    }
  })

  ranked = List.filled_by(rings.size, k => k).sorted_by(k => -rings[k].radius)
  for k in ranked[..min(bold_rings, ranked.size)] { rings[k].color = knot_color.opaque() }
  rings
}

// A ring that spreads and fades from a knot that swallowed another, `age` ticks ago.
pub fn ripple(knot: Knot, age: F32) -> Ring {
  progress = age / ripple_ticks
  Ring {
    center: knot.center,
    radius: ring_radius(F32(knot.size)) * (0.5 + 2.5 * progress.sqrt()),
    color: merger_color.with_alpha(0.8 * (1 - progress).powi(2)),
  }
}

// A dot of the outline that a visitor is trying to grow.
pub fn guide_dot(center: Vec2) -> Ring { Ring { center, radius: 0.3, color: guide_color.opaque() } }

pub fn draw(edit pass: RenderPass, rings: [Ring], lens: Lens, line_width: F32) {
  pass.draw_quads(
    gpu.Buffer.of(rings),
    :alpha,
    ring => Quad.square(lens.offset_of(ring.center), ring.radius + line_width),
    (pixel, ring) => {
      distance = (pixel.uv * 2 - 1).length() * (ring.radius + line_width)
      coverage = smoothstep(line_width, 0, (distance - ring.radius).abs())
      ring.color.rgb().with_alpha(ring.color.a * coverage)
    },
  )
}

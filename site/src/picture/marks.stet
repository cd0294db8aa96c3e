// A shape's dots, once they've been scored. A covered dot is a disc, and a missed one is a ring
// that may have an arrow. Each has a dark edge, to stand out from the mist, the web and a lit patch
// of any tint.
import gpu
import graphics { RenderPass }
import shading { Quad, Rgb, Rgba, Vec2, clamp, rgb, smoothstep, vec2 }
import ../mist/score { Dot }
import ./lens { Lens }

const covered_color = rgb(0.1, 1, 0.5)
const missed_color = rgb(1, 0.12, 0.1)
const arrow_color = rgb(1, 1, 1)
const edge_color = rgb(0.001, 0.001, 0.003)

const usual_radius: F32 = 2.1
const radius_on_web: F32 = 0.6

data Mark { dot: Dot, radius: F32 }

// What's drawn is either the figures' dark edges or the figures themselves.
data Pen { hairline: F32, is_edge: Bool }

pub fn draw(edit pass: RenderPass, dots: [Dot], is_at_start: Bool, lens: Lens, hairline: F32) {
  if dots.is_empty() { return }
  all = dots.map(dot => Mark { dot, radius: radius_of(dot, dots, is_at_start, hairline) })
  marks = gpu.Buffer.of(all)
  arrows = gpu.Buffer.of(all.filter(mark => is_at_start and mark.dot.has_arrow()))

  // All of the edges go first, so that none of them hides part of the next mark.
  for is_edge in [true, false] {
    pen = Pen { hairline, is_edge }
    pass.draw_quads(
      arrows,
      :alpha,
      mark => {
        head = lens.offset_of(mark.dot.place)
        Quad.stroke(head - mark.dot.drift, head, mark.reach(hairline))
      },
      (pixel, mark) => {
        (length, reach) = (mark.dot.drift.length(), mark.reach(hairline))
        from_head = vec2(
          length + reach - pixel.uv.x * (length + 2 * reach),
          (pixel.uv.y * 2 - 1).abs() * reach,
        )
        pen.ink(arrow_color, mark.outside_arrow(from_head, hairline))
      },
    )
    pass.draw_quads(
      marks,
      :alpha,
      mark => Quad.square(lens.offset_of(mark.dot.place), mark.reach(hairline)),
      (pixel, mark) => mark.dot_ink(pen, (pixel.uv * 2 - 1).length() * mark.reach(hairline)),
    )
  }
}

// A disc shrinks so as not to hide today's filament, or a missed dot where the outline crosses
// itself.
fn radius_of(dot: Dot, dots: [Dot], is_at_start: Bool, hairline: F32) -> F32 {
  var radius = clamp(usual_radius, hairline * 1.6, hairline * 5)
  if not dot.is_covered { return radius }
  if not is_at_start { radius = clamp(radius_on_web, hairline * 1.1, hairline * 3) }
  for other in dots {
    if not other.is_covered {
      radius = min(radius, (other.place - dot.place).length() * 0.6)
    }
  }

  max(radius, hairline)
}

fn Mark.reach(self, hairline: F32) -> F32 { @radius + hairline * 1.5 }

// A ring's middle is as dark as its edge.
fn Mark.dot_ink(self, pen: Pen, distance: F32) -> Rgba {
  if @dot.is_covered or pen.is_edge { return pen.ink(covered_color, distance - @radius) }
  pen.ink(missed_color, max(distance - @radius, @radius * 0.62 - distance))
}

// How far outside the arrow a point is, that's x back from its head and y to one side. The barbs
// are long enough to show outside the ring, unless the arrow isn't.
fn Mark.outside_arrow(self, point: Vec2, hairline: F32) -> F32 {
  length = @dot.drift.length()
  shaft = vec2(point.x - clamp(point.x, min(@radius, length), length), point.y).length()
    - max(hairline * 0.45, @radius * 0.14)
  barbs = max(point.dot(vec2(-0.34, 0.94)), point.x - min(@radius * 2.3, length))
  min(shaft, barbs)
}

// The color of a pixel whose middle is so far outside a figure.
fn Pen.ink(self, color: Rgb, outside: F32) -> Rgba {
  lines = outside / @hairline
  if @is_edge {
    edge_color.with_alpha(smoothstep(1.4, 0.6, lines))
  } else {
    color.with_alpha(smoothstep(0.4, -0.4, lines))
  }
}

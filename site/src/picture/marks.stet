// A shape's dots, once they've been scored. A covered dot is a disc, and a missed one is a ring.
// Each has a dark edge, to stand out from the mist, the web and a lit patch of any tint.
import gpu
import graphics { RenderPass }
import shading { Quad, Rgba, clamp, rgb, smoothstep }
import ../mist/score { Dot }
import ./lens { Lens }

const covered_color = rgb(0.1, 1, 0.5)
const missed_color = rgb(1, 0.12, 0.1)
const edge_color = rgb(0.001, 0.001, 0.003)

const usual_radius: F32 = 2.1

data Mark { dot: Dot, radius: F32 }

pub fn draw(edit pass: RenderPass, dots: [Dot], lens: Lens, hairline: F32) {
  if dots.is_empty() { return }
  marks = gpu.Buffer.of(dots.map(dot => Mark { dot, radius: radius_of(dot, dots, hairline) }))
  margin = hairline * 1.5

  // All of the edges go first, so that none of them hides part of the next dot.
  for is_edge in [true, false] {
    pass.draw_quads(
      marks,
      :alpha,
      mark => Quad.square(lens.offset_of(mark.dot.place), mark.radius + margin),
      (pixel, mark) => {
        distance = (pixel.uv * 2 - 1).length() * (mark.radius + margin)
        if is_edge {
          edge(distance - mark.radius, hairline)
        } else {
          mark.color(distance, hairline)
        }
      },
    )
  }
}

// Where the outline crosses itself, a disc shrinks so as not to hide a missed dot.
fn radius_of(dot: Dot, dots: [Dot], hairline: F32) -> F32 {
  var radius = clamp(usual_radius, hairline * 1.6, hairline * 5)
  if not dot.is_covered { return radius }
  for other in dots {
    if not other.is_covered {
      radius = min(radius, (other.place - dot.place).length() * 0.6)
    }
  }

  max(radius, hairline)
}

fn Mark.color(self, distance: F32, hairline: F32) -> Rgba {
  if @dot.is_covered {
    return covered_color.with_alpha(coverage(distance - @radius, hairline))
  }

  missed_color.with_alpha(coverage(max(distance - @radius, @radius * 0.62 - distance), hairline))
}

fn edge(outside: F32, hairline: F32) -> Rgba {
  edge_color.with_alpha(coverage(outside - hairline, hairline))
}

// How much of a pixel a figure covers, if the pixel's middle is so far outside it.
fn coverage(outside: F32, hairline: F32) -> F32 { smoothstep(0.4, -0.4, outside / hairline) }

// The young universe: ripples that chance put there, and the ones that visitors pressed on top.
import random
import shading { smoothstep }
import ../geometry/cells { space_middle }
import ../physics/expansion { first_scale }
import ../physics/fourier { Filter }
import ../rules/imprint { Imprint, deepest }
import ../rules/space { cell_at, columns, rows }
import ./brushes

// How much denser the deepest press would be today, if it only grew in step with space.
const press_contrast = 7.0

// All of history follows from this.
pub data Mist { seed: Int, imprint: Imprint = Imprint.blank() }

// The mist that the page opens with has one great thumbprint in the middle.
pub fn Mist.opening() -> Mist {
  var opening = Mist { seed: 1 }
  brushes.thumbprint(edit opening.imprint, space_middle, 125)
  opening
}

// Chance's waves are called broad below this frequency, and fine above it.
const finest_broad_wave = 0.25

// Turns a Mist into ripples. It keeps what a new press doesn't change, so as to keep up with a
// finger. The broad ripples are kept as a potential, whose slope is the way that matter will flow.
pub type Rippler {
  pub readonly seed: Int,
  fine_ripples: List<F32>,
  broad_potential: List<F32>,
  press_filter: Filter,
  blur: Filter,
}

pub fn Rippler.new(seed: Int) -> Rippler {
  var rng = random.new(seed)
  static = List.filled_by(columns * rows, _ => F32(rng.normal()))
  fine = Filter(frequency => chance_gain(frequency) * above(finest_broad_wave, frequency))
  broad = Filter(
    frequency => chance_gain(frequency) * (1.0 - above(finest_broad_wave, frequency))
      / -frequency.powi(2)
  )
  Rippler {
    seed,
    fine_ripples: fine.apply(static),
    broad_potential: broad.apply(static),
    press_filter: Filter(press_gain),
    blur: Filter(frequency => (-160.0 * frequency * frequency).exp()),
  }
}

// How much denser than the mean each cell begins.
pub fn Rippler.ripples(self, imprint: Imprint) -> List<F32> {
  depths = imprint.depths.map(depth => F32(depth) / deepest)
  calmed = @calmed_potential(depths)
  pressed = @press_filter.apply(depths)
  List.filled_by(
    columns * rows,
    cell => (@fine_ripples[cell] + curvature(calmed, cell) + pressed[cell]) * first_scale,
  )
}

// A press stills the broad flows around it, which would otherwise carry a drawing away.
fn Rippler.calmed_potential(self, depths: [F32]) -> List<F32> {
  nearness = @blur.apply(depths.map(depth => depth.abs()))
  List.filled_by(
    columns * rows,
    cell => @broad_potential[cell] * smoothstep(0.19, 0, nearness[cell]),
  )
}

// The ripple that a potential comes from is how much it sags below its neighbors.
fn curvature(potential: [F32], cell: Int) -> F32 {
  (x, y) = (cell % columns, cell / columns)
  sideways = potential[cell_at(x - 1, y)] + potential[cell_at(x + 1, y)]
  upright = potential[cell_at(x, y - 1)] + potential[cell_at(x, y + 1)]
  sideways + upright - 4 * potential[cell]
}

// Short waves collapse first and long ones later, so small knots merge into large ones. The
// shortest are too fine for the mesh, and the longest would drag a visitor's drawing out of shape.
fn chance_gain(frequency: F64) -> F64 {
  10.5 / frequency.sqrt() * (-frequency * frequency * 0.5).exp() * above(0.06, frequency)
}

// Without its long waves, a press borrows its matter from close by, and so grows where it was made.
fn press_gain(frequency: F64) -> F64 { press_contrast * above(0.07, frequency) }

// Rises smoothly from 0 to 1 as the frequency passes the cutoff.
fn above(cutoff: F64, frequency: F64) -> F64 { 1.0 / (1.0 + (cutoff / frequency).powi(2)) }

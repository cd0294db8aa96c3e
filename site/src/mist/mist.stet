// The young universe: ripples that chance put there, and the ones that visitors pressed on top.
import random
import shading { vec2 }
import ../physics/expansion { first_scale }
import ../physics/fourier { Filter }
import ../rules/imprint { Imprint, deepest }
import ../rules/space { columns, rows }
import ./brushes

// How much denser the deepest press would be today, if it only grew in step with space.
const press_strength = 6.0

// All of history follows from this.
pub data Mist { seed: Int, imprint: Imprint = Imprint.blank() }

// The mist that the page opens with has one great thumbprint in the middle.
pub fn Mist.opening() -> Mist {
  var opening = Mist { seed: 1 }
  brushes.thumbprint(edit opening.imprint, vec2(columns, rows) / 2, 125)
  opening
}

// Turns a Mist into ripples. It keeps what a new press doesn't change, so as to keep up with a
// finger.
pub type Rippler { pub readonly seed: Int, by_chance: List<F32>, press_filter: Filter }

pub fn Rippler.new(seed: Int) -> Rippler {
  var rng = random.new(seed)
  static = List.filled_by(columns * rows, _ => F32(rng.normal()))
  Rippler { seed, by_chance: Filter(chance_gain).apply(static), press_filter: Filter(press_gain) }
}

// How much denser than the mean each cell begins.
pub fn Rippler.ripples(self, imprint: Imprint) -> List<F32> {
  pressed = @press_filter.apply(imprint.depths.map(depth => F32(depth) / deepest))
  List.filled_by(columns * rows, cell => (@by_chance[cell] + pressed[cell]) * first_scale)
}

// Short waves collapse first and long ones later, so small knots merge into large ones. The
// shortest are too fine for the mesh, and the longest would drag a visitor's drawing out of shape.
fn chance_gain(frequency: F64) -> F64 {
  10.5 / frequency.sqrt() * (-frequency * frequency * 0.5).exp() * above(0.06, frequency)
}

// Without its long waves, a press borrows its matter from close by, and so grows where it was made.
fn press_gain(frequency: F64) -> F64 { press_strength * above(0.07, frequency) }

// Rises smoothly from 0 to 1 as the frequency passes the cutoff.
fn above(cutoff: F64, frequency: F64) -> F64 { 1.0 / (1.0 + (cutoff / frequency).powi(2)) }

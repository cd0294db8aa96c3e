// Matter that falls together while space expands.
import shading { Vec2 }
import ../rules/matter { Matter }
import ../rules/space { Step, units_per_cell }
import ./expansion { Tick, first_scale, matter_share, rate, scale_at, scale_per_tick }
import ./gravity { Gravity }
import ./solver { Solver }

// The momenta run half a tick ahead of the places, which is the leapfrog method.
pub type Universe {
  pub readonly matter: Matter,
  pub readonly tick: Tick = 0,
  momenta: List<Vec2>,
  pub readonly solver: Solver,
  pub readonly gravity: Gravity,
}

// `ripples` says how much denser than the mean each node should be, where 0.1 is a tenth more. Each
// speck is nudged the way that those ripples would pull it, and set going so that they'll grow.
// That's Zel'dovich's approximation. It takes no account of `gravity`, so that only the pull
// differs.
pub fn Universe.new(take ripples: List<F32>, take solver: Solver, gravity: Gravity) -> Universe {
  var matter = Matter.even()
  pull = solver.pull_of(ripples)
  nudges = matter.places.map(place => pull.at(place))
  matter.move(nudges.map(step_of))

  pace = F32(inertia(scale_at(0.5)) / first_scale)
  Universe { matter, momenta: nudges.map(nudge => nudge * pace), solver, gravity }
}

pub proof fn every_gravity_begins_alike(ripples: List<F32>, solver: Solver, gravity: Gravity) {
  claim if Universe.new(ripples, solver, :ours) returns ours {
    if Universe.new(ripples, solver, gravity) returns other {
      other.matter.places == ours.matter.places and identical(other.momenta, ours.momenta)
    }
  }
}

pub fn Universe.advance(edit self) {
  require @tick < expansion.today

  @drift(scale_at(F64(@tick) + 0.5))
  @tick += 1
  @kick(scale_at(F64(@tick)))
}

fn Universe.drift(edit self, scale: F64) {
  reach = F32(scale_per_tick / inertia(scale))
  @matter.move(@momenta.map(momentum => step_of(momentum * reach)))
}

fn Universe.kick(edit self, scale: F64) {
  impulse =
    F32(1.5 * matter_share * scale_per_tick / (scale * scale * rate(scale))) * @gravity.factor
  pull = @solver.pull_of(solver.density_of(@matter.places))
  for speck, place in @matter.places { @momenta[speck] += pull.at(place) * impulse }
}

// The momentum that it takes to cross one cell while the scale grows by 1. It rises as space
// expands, which is how expansion holds gravity back.
fn inertia(scale: F64) -> F64 { scale.powi(3) * rate(scale) }

fn step_of(cells: Vec2) -> Step { Step { x: units_of(cells.x), y: units_of(cells.y) } }

fn units_of(cells: F32) -> i32 {
  i32(
    (cells * units_per_cell).round_half_even().to_int() else panic("a speck's speed isn't a number")
  )
}

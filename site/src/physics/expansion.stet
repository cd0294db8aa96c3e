// How space expands, with the proportions of matter and dark energy that our own universe has. The
// scale is the size of space, where today's is 1, and each tick of the clock adds as much to it.

pub const today = 160
pub const first_scale = 0.02
pub const scale_per_tick = (1.0 - first_scale) / F64(today)
pub const matter_share = 0.3

const dark_energy_share = 1.0 - matter_share
const hubble_years = 14.3e9

pub type Tick = Int where 0 <= it <= today

// A time is a number of ticks, and may fall between two.
pub fn scale_at(time: F64) -> F64 { first_scale + time * scale_per_tick }

// How fast space is growing, in proportion to its size, where today's rate is 1.
pub fn rate(scale: F64) -> F64 { (matter_share / scale.powi(3) + dark_energy_share).sqrt() }

pub fn years_at(time: F64) -> F64 {
  dark_energy_over_matter = dark_energy_share / matter_share * scale_at(time).powi(3)
  hubble_years * 2.0 / (3.0 * dark_energy_share.sqrt()) * dark_energy_over_matter.sqrt().asinh()
}

expect scale_at(F64(today)).is_near(1.0, 1e-9)
expect years_at(0.0).is_near(49e6, 1e6)
expect years_at(F64(today)).is_near(13.8e9, 0.05e9)

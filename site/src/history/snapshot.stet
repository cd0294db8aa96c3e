// What the page keeps of each tick, so that the clock can run either way without working it out
// again.
import ./knots { Knot }

// `places` has each speck's place, packed, and `cluster_of` the number of its cluster. `knots` is
// in the order of those numbers.
pub data Snapshot {
  places: List<u32>,
  cluster_of: List<i16>,
  knots: List<Knot>,
  mergers_so_far: Int,
}

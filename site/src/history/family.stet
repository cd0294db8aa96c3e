// A knot's family: itself, the knots that merged into it, those that merged into them, and so on.
import ../rules/clusters { Clusters, Tint, loose, tint_count }
import ./knots { Knot }

// What's remembered of each tick. `knots` is in the order of the clusters' numbers.
pub data Record { clusters: Clusters, knots: List<Knot>, merged_into: Map<Int, Int> }

// One knot's life. `sizes` starts at the tick when it was `born`, and is 0 while it's out of sight.
// It ends just before the knot merged into the one that it `joins`.
pub data Branch { id: Int, joins: Int?, tint: Tint, born: Int, sizes: List<Int> }

pub fn Branch.last_tick(self) -> Int { @born + @sizes.size - 1 }

// The family of a knot in the last record. Each branch is followed by those that joined it, from
// the earliest, so that they can be drawn side by side without crossing.
pub fn branches_of(id: Int, records: [Record]) -> List<Branch> {
  merged_into = records[records.size - 1].merged_into
  var branches = List<Branch>(), waiting: List<Int> = [id]
  while waiting.pop() is some(next) {
    (born, sizes) = life_of(next, records)
    branches.push(Branch {
      id: next,
      joins: merged_into.get(next),
      tint: tint_for(branches.size),
      born,
      sizes,
    })

    joiners = merged_into.filter((_, into) => into == next).keys()
    waiting.append(joiners.sorted_by(joiner => -last_seen(joiner, records)))
  }

  branches
}

// A large family reuses the tints, apart from the first.
fn tint_for(branch: Size) -> Tint {
  claim (result == 1) == (branch == 0)

  if branch == 0 { 1 } else { u8(2 + (branch - 1) % (tint_count - 1)) }
}

fn life_of(id: Int, records: [Record]) -> (Int, List<Int>) {
  born = records.find_where(record => record.size_of(id) > 0) else panic("no knot had this id")
  (born, records[born..=last_seen(id, records)].map(record => record.size_of(id)))
}

fn last_seen(id: Int, records: [Record]) -> Int {
  records.find_last_where(record => record.size_of(id) > 0) else panic("no knot had this id")
}

fn Record.size_of(self, id: Int) -> Int { @knots.first_where(knot => knot.id == id)?.size else 0 }

// Gives each of these specks the tint of the first branch that it was in.
pub fn tints_of(members: [Size], branches: [Branch], records: [Record]) -> List<Tint> {
  tint_by_id = Map.of(branches, branch => (branch.id, branch.tint))
  var tints = List.filled(records[0].clusters.cluster_of.size, tint_for(0))
  for record in reverse records {
    for speck in members {
      cluster = record.clusters.cluster_of[speck]
      if cluster != loose and tint_by_id.get(record.knots[cluster].id) is some(tint) {
        tints[speck] = tint
      }
    }
  }

  tints
}

import random
import shading { Vec2 }
import ./lineage { Lineage }

// The records of some ticks, given the group that each speck is in at each.
fn records_from(founders: [List<i32>]) -> List<Record> {
  var lineage = Lineage(founders[0].size), records = List<Record>()
  for founder_of in founders {
    clusters = Clusters(founder_of)
    lineage.follow(clusters)
    knots = List.filled_by(clusters.count, k => Knot {
      id: lineage.ids[k],
      size: clusters.cluster_of.count(cluster => cluster == k),
      center: Vec2.zero(),
      has_just_merged: false,
    })

    records.push(Record { clusters, knots, merged_into: lineage.merged_into() })
  }

  records
}

// The records of 300 specks, given each tick's clusters as ranges of specks.
fn records_of(ticks: [List<(Int, Int)>]) -> List<Record> {
  records_from(ticks.map(ranges => {
    var founder_of = List.filled_by(300, speck => i32(speck))
    for (from, to) in ranges { founder_of[from..to].fill(i32(from)) }
    founder_of
  }))
}

// Knot 3 merges into knot 1, which then merges into knot 0. Knot 2 keeps to itself.
fn two_mergers() -> List<Record> {
  records_of([
    [],
    [(0, 100), (130, 190), (250, 300)],
    [(0, 110), (130, 190), (190, 240), (250, 300)],
    [(0, 120), (130, 240), (250, 300)],
    [(0, 240), (250, 300)],
  ])
}

test "a family has every knot that merged into it, at first or second hand" {
  expect branches_of(0, two_mergers()) == [
    Branch { id: 0, joins: none, tint: 1, born: 1, sizes: [100, 110, 120, 240] },
    Branch { id: 1, joins: 0, tint: 2, born: 1, sizes: [60, 60, 110] },
    Branch { id: 3, joins: 1, tint: 3, born: 2, sizes: [50] },
  ]
}

test "a family leaves out the mergers that are still to come" {
  expect branches_of(0, two_mergers()[..4]).map(branch => branch.id) == [0]
}

test "a speck has the tint of the first knot that it joined" {
  records = two_mergers()
  tints = tints_of(records[4].clusters.members()[0], branches_of(0, records), records)
  expect [0, 125, 130, 189, 190, 239].map(speck => Int(tints[speck])) == [1, 1, 2, 2, 3, 3]
}

// Five lumps wander among five sites, and those at one site make one cluster. So does a little
// dust, which can make the smaller of two lumps look like the larger.
const lump_sizes = [60, 70, 70, 90, 120]
const dust_size = 40

type Site = u8 where it < 5
data Arrangement { lumps: [Site; 5], dust: Site }
type Wanderings = List<Arrangement> where it.size <= 12

fn Arrangement.founders(self) -> List<i32> {
  var founder_of = List<i32>()
  for lump, size in lump_sizes { founder_of.grow_by(size, i32(@lumps[lump])) }
  founder_of.grow_by(dust_size, i32(@dust))
  founder_of
}

fn expect_families_to_be_lumps(wanderings: [Arrangement]) {
  // The lumps begin apart, so their ids are their numbers.
  ticks: List<Arrangement> = [Arrangement { lumps: [0, 1, 2, 3, 4], dust: 0 }] + wanderings
  records = records_from(ticks.map(arrangement => arrangement.founders()))
  for tick, now in ticks {
    record = records[tick]
    expect record.merged_into.size == 5 - Set.of(now.lumps).size
    for lump, site in now.lumps {
      knot = record.knots[record.clusters.cluster_of[lump_sizes[..lump].sum()]]
      expect branches_of(knot.id, records[..=tick]).map(branch => branch.id).sorted()
        == [0, 1, 2, 3, 4].filter(other => now.lumps[other] == site)
    }
  }
}

test "however lumps meet and part, a knot's family is the lumps in it" (wanderings: Wanderings) {
  expect_families_to_be_lumps(wanderings)
}

test "that's so through a long run of meetings and partings" (seed: u32) {
  var rng = random.new(seed), now = Arrangement { lumps: [0, 1, 2, 3, 4], dust: 0 }
  var wanderings = List<Arrangement>()
  for _ in 0..40 {
    for _ in 0..=rng.below(2) { now.lumps[rng.below(5)] = u8(rng.below(4)) }
    now.dust = u8(rng.below(5))
    wanderings.push(now)
  }

  expect_families_to_be_lumps(wanderings)
}

import shading { Vec2 }
import ./lineage { Lineage }

// The records of 300 specks, given each tick's clusters as ranges of specks.
fn records_of(ticks: [List<(Int, Int)>]) -> List<Record> {
  var lineage = Lineage(300), records = List<Record>()
  for ranges in ticks {
    var founder_of = List.filled_by(300, speck => i32(speck))
    for (from, to) in ranges { founder_of[from..to].fill(i32(from)) }
    clusters = Clusters(founder_of)
    lineage.follow(clusters)
    knots = List.filled_by(ranges.size, k => Knot {
      id: lineage.ids[k],
      size: ranges[k].1 - ranges[k].0,
      center: Vec2.zero(),
      radius: 1,
      has_just_merged: false,
    })

    records.push(Record { clusters, knots, merged_into: lineage.merged_into })
  }

  records
}

// Knot 3 merges into knot 1, which then merges into knot 0. Knot 2 keeps to itself.
fn two_mergers() -> List<Record> {
  records_of([
    [],
    [(0, 100), (130, 190), (250, 300)],
    [(0, 110), (130, 190), (190, 240), (250, 300)],
    [(0, 120), (130, 240), (250, 300)],
    [(0, 240), (250, 300)],
  ])
}

test "a family has every knot that merged into it, at first or second hand" {
  expect branches_of(0, two_mergers()) == [
    Branch { id: 0, joins: none, tint: 1, born: 1, sizes: [100, 110, 120, 240] },
    Branch { id: 1, joins: 0, tint: 2, born: 1, sizes: [60, 60, 110] },
    Branch { id: 3, joins: 1, tint: 3, born: 2, sizes: [50] },
  ]
}

test "a family leaves out the mergers that are still to come" {
  expect branches_of(0, two_mergers()[..4]).map(branch => branch.id) == [0]
}

test "a speck has the tint of the first knot that it joined" {
  records = two_mergers()
  tints = tints_of(records[4].clusters.members()[0], branches_of(0, records), records)
  expect [0, 125, 130, 189, 190, 239].map(speck => Int(tints[speck])) == [1, 1, 2, 2, 3, 3]
}

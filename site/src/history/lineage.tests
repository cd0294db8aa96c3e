import random

// Clusters among 600 specks, each given as the range of specks that it has.
fn clusters_of(ranges: [(Int, Int)]) -> Clusters {
  var founder_of = List.filled_by(600, speck => i32(speck))
  for (from, to) in ranges { founder_of[from..to].fill(i32(from)) }
  Clusters(founder_of)
}

fn apart() -> Lineage {
  var lineage = Lineage(600)
  lineage.follow(clusters_of([(100, 170), (200, 400)]))
  lineage
}

test "a knot keeps its id as it grows, though a newcomer takes its number" {
  var lineage = apart()
  lineage.follow(clusters_of([(0, 70), (90, 180), (210, 450)]))
  expect lineage.ids == [2, 0, 1] and lineage.merged_into().is_empty()
}

test "when two knots meet, the smaller merges into the larger" {
  var lineage = apart()
  lineage.follow(clusters_of([(100, 400)]))
  expect lineage.ids == [1]
  expect lineage.merged_into().size == 1 and lineage.merged_into().get(0) == 1
}

test "of two equal knots, just one survives a merger" {
  var lineage = Lineage(600)
  lineage.follow(clusters_of([(0, 100), (100, 200)]))
  lineage.follow(clusters_of([(0, 200)]))
  expect lineage.ids == [0] and lineage.merged_into().keys() == [1]
}

test "knots that part again haven't merged" {
  var lineage = apart()
  lineage.follow(clusters_of([(100, 400)]))
  lineage.follow(clusters_of([(100, 175), (200, 400)]))
  expect lineage.ids == [0, 1] and lineage.merged_into().is_empty()
}

test "a knot that dissolves hasn't merged, and is itself again if it re-forms" {
  var lineage = apart()
  lineage.follow(clusters_of([]))
  expect lineage.ids == [] and lineage.merged_into().is_empty()
  lineage.follow(clusters_of([(200, 400)]))
  expect lineage.ids == [1]
}

test "a piece that breaks off is a new knot" {
  var lineage = apart()
  lineage.follow(clusters_of([(100, 170), (200, 270), (270, 400)]))
  expect lineage.ids == [0, 2, 1]
}

test "a piece that falls back into its own knot isn't a merger, but one that joins another is" {
  var returning = apart()
  returning.follow(clusters_of([(100, 170), (200, 260), (270, 400)]))
  var leaving = copy returning
  returning.follow(clusters_of([(100, 170), (200, 400)]))
  expect returning.ids == [0, 1] and returning.merged_into().is_empty()
  leaving.follow(clusters_of([(100, 260), (270, 400)]))
  expect leaving.ids == [0, 1] and leaving.merged_into().get(2) == 0
}

test "knots that part again keep their own ids, though the smaller has more of the specks by then" {
  var lineage = Lineage(600)
  lineage.follow(clusters_of([(200, 260), (300, 370)]))
  lineage.follow(clusters_of([(100, 370)]))
  lineage.follow(clusters_of([(100, 260), (300, 370)]))
  expect lineage.ids == [0, 1] and lineage.merged_into().is_empty()
}

test "a knot that merged into a piece goes with it, when that falls back and when it leaves again" {
  var lineage = apart()
  lineage.follow(clusters_of([(100, 170), (200, 280), (280, 400)]))
  lineage.follow(clusters_of([(100, 280), (280, 400)]))
  expect lineage.merged_into() == Map.of_pairs([(0, 2)])
  lineage.follow(clusters_of([(100, 280), (280, 600)]))
  lineage.follow(clusters_of([(100, 600)]))
  expect lineage.ids == [1] and lineage.merged_into() == Map.of_pairs([(0, 1)])
  lineage.follow(clusters_of([(100, 280), (280, 600)]))
  expect lineage.ids == [2, 1] and lineage.merged_into() == Map.of_pairs([(0, 2)])
}

test "a piece that falls back isn't a merger, even if it has outgrown its knot" {
  var lineage = apart()
  lineage.follow(clusters_of([(200, 330), (330, 400)]))
  lineage.follow(clusters_of([(200, 330), (330, 600)]))
  lineage.follow(clusters_of([(200, 600)]))
  expect lineage.merged_into().is_empty()
}

test "a piece that breaks off a merged knot and falls back changes nothing" {
  var lineage = Lineage(600)
  lineage.follow(clusters_of([(0, 200), (300, 600)]))
  lineage.follow(clusters_of([(0, 600)]))
  lineage.follow(clusters_of([(0, 50), (50, 600)]))
  expect lineage.ids == [2, 1] and lineage.merged_into() == Map.of_pairs([(0, 1)])
  lineage.follow(clusters_of([(0, 600)]))
  expect lineage.ids == [1] and lineage.merged_into() == Map.of_pairs([(0, 1)])
}

test "a piece that falls back isn't a merger, even if its specks were in another knot first" {
  var lineage = apart()
  lineage.follow(clusters_of([(100, 260), (260, 400)]))
  lineage.follow(clusters_of([(100, 200), (200, 260), (260, 400)]))
  lineage.follow(clusters_of([(100, 260), (260, 400)]))
  expect lineage.ids == [0, 1] and lineage.merged_into().is_empty()
}

test "two pieces that fall back together aren't a merger" {
  var lineage = Lineage(600)
  lineage.follow(clusters_of([(0, 600)]))
  lineage.follow(clusters_of([(0, 60), (60, 130), (130, 600)]))
  lineage.follow(clusters_of([(0, 130), (130, 600)]))
  lineage.follow(clusters_of([(0, 600)]))
  expect lineage.ids == [0] and lineage.merged_into().is_empty()
}

// Two knots share ten blocks of specks. They trade blocks, and then shatter and re-form at random.
test "knots that never meet have no mergers, however they break up and come together" (seed: u32) {
  var rng = random.new(seed), lineage = Lineage(600), border = 5
  for _ in 0..4 {
    lineage.follow(clusters_of([(0, 60 * border), (60 * border, 600)]))
    border = (border + rng.below(3) - 1).clamp(3, 7)
  }

  lineage.follow(clusters_of([(0, 60 * border), (60 * border, 600)]))
  for _ in 0..12 {
    var cuts: List<Int> = [0]
    for block in 1..=10 {
      if block == border or block == 10 or rng.below(2) == 0 { cuts.push(60 * block) }
    }

    lineage.follow(clusters_of(List.filled_by(cuts.size - 1, k => (cuts[k], cuts[k + 1]))))
    expect lineage.merged_into().is_empty()
  }
}

test "a piece that has fallen back doesn't merge when its specks drift to a neighbor" {
  var lineage = apart()
  lineage.follow(clusters_of([(100, 170), (200, 260), (260, 400)]))
  lineage.follow(clusters_of([(100, 170), (200, 400)]))
  lineage.follow(clusters_of([(100, 260), (260, 400)]))
  expect lineage.ids == [0, 1] and lineage.merged_into().is_empty()
}

test "a knot doesn't merge into a neighbor that took some of its specks earlier" {
  var lineage = Lineage(600)
  lineage.follow(clusters_of([(0, 100), (100, 260), (260, 320)]))
  lineage.follow(clusters_of([(0, 100), (100, 320)]))
  lineage.follow(clusters_of([(0, 170), (170, 320)]))
  lineage.follow(clusters_of([(0, 170), (200, 320)]))
  expect lineage.ids == [0, 1] and lineage.merged_into() == Map.of_pairs([(2, 1)])
}

test "a knot that nothing has come to isn't swallowed by one that's out of sight" {
  var lineage = Lineage(600)
  lineage.follow(clusters_of([(0, 300), (300, 410)]))
  lineage.follow(clusters_of([(0, 410)]))
  lineage.follow(clusters_of([(0, 360), (360, 420)]))
  lineage.follow(clusters_of([(0, 340), (360, 420)]))
  expect lineage.ids == [0, 2] and lineage.merged_into().keys() == [1]
}

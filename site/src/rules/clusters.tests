// Groups of 48, 47 and 70 specks, and then one on its own.
fn example() -> Clusters {
  Clusters(List.filled(48, i32(0)) + List.filled(47, i32(48)) + List.filled(70, i32(95)) + [165])
}

test "a group of 48 is a cluster, and one of 47 isn't" {
  clusters = example()
  expect clusters.count == 2
  expect [0, 47, 48, 94, 95, 164, 165].map(speck => clusters.cluster_of[speck])
    == [0, 0, loose, loose, 1, 1, loose]
}

test "a highlight lights the cluster's members, and no others" {
  lit = example().highlight(1, List.filled(166, Tint(3)))
  expect lit == List.filled(95, u8(unlit)) + List.filled(70, u8(3)) + [unlit]
}

// Groups of 64, 63 and 70 specks, and then one on its own.
fn example() -> Clusters {
  Clusters(List.filled(64, i32(0)) + List.filled(63, i32(64)) + List.filled(70, i32(127)) + [197])
}

test "a group of 64 is a cluster, and one of 63 isn't" {
  clusters = example()
  expect clusters.count == 2
  expect [0, 63, 64, 126, 127, 196, 197].map(speck => clusters.cluster_of[speck])
    == [0, 0, loose, loose, 1, 1, loose]
}

test "a highlight lights the cluster's members, and no others" {
  lit = example().highlight(1, List.filled(198, Tint(3)))
  expect lit == List.filled(127, u8(unlit)) + List.filled(70, u8(3)) + [unlit]
}

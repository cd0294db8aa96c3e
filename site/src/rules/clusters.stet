// A cluster is a group that's large enough to count. Clusters are numbered from 0.

pub const fewest_members = 48

// What a speck that's in no cluster has in place of a number.
pub const loose = -1

// What a speck that isn't highlighted has in place of a tint.
pub const unlit = 0

pub const tint_count = 7
pub type Tint = u8 where 1 <= it <= tint_count

pub type Clusters { pub readonly cluster_of: List<i16>, pub readonly count: Size }
  claim every cluster in @cluster_of { cluster == loose or 0 <= cluster < @count }

// `founder_of` says which group each speck is in, as groups.find gives it.
pub fn Clusters.new(founder_of: [i32]) -> Clusters {
  claim result.cluster_of.size == founder_of.size

  // Just the specks of small groups are left out.
  claim every speck in 0..founder_of.size {
    (result.cluster_of[speck] == loose)
      == (founder_of.count(other => other == founder_of[speck]) < fewest_members)
  }

  // A cluster is all of one group, and nothing else.
  claim every a in 0..founder_of.size {
    every b in 0..founder_of.size {
      result.cluster_of[a] == loose
        or (result.cluster_of[a] == result.cluster_of[b]) == (founder_of[a] == founder_of[b])
    }
  }

  (numbers, count) = number_large_groups(group_sizes(founder_of))
  Clusters { cluster_of: founder_of.map(founder => numbers[founder]), count }
}

fn group_sizes(founder_of: [i32]) -> List<Int> {
  claim result.size == founder_of.size
  claim every founder in 0..result.size {
    result[founder] == founder_of.count(other => other == founder)
  }

  var sizes = List.filled(founder_of.size, 0)
  for founder in founder_of { sizes[founder] += 1 }
  sizes
}

// Returns each group's number, and how many numbers were given out.
fn number_large_groups(sizes: [Int]) -> (List<i16>, Size) {
  var numbers = List<i16>(), count: Size = 0
  for done, size in sizes {
    invariant numbers.size == done
    invariant every k in 0..done {
      if sizes[k] < fewest_members { numbers[k] == loose } else { 0 <= numbers[k] < count }
    }

    invariant every later in 0..done {
      every earlier in 0..later {
        numbers[later] == loose or numbers[earlier] != numbers[later]
      }
    }

    if size < fewest_members {
      numbers.push(loose)
    } else {
      numbers.push(i16(count))
      count += 1
    }
  }

  (numbers, count)
}

// The specks of one cluster, in order.
pub spec fn specks_in(cluster_of: [i16], cluster: Int) -> [Int] {
  range_list(0, cluster_of.size).filter(speck => cluster_of[speck] == cluster)
}

// Lists the specks of each cluster.
pub fn Clusters.members(self) -> List<List<Size>> {
  claim result.size == @count
  claim every cluster in 0..@count { result[cluster] == specks_in(@cluster_of, cluster) }

  var members = List.filled(@count, List<Size>())
  for speck, cluster in @cluster_of {
    invariant every k in 0..@count {
      members[k] == range_list(0, speck).filter(earlier => @cluster_of[earlier] == k)
    }

    if cluster != loose { members[cluster].push(speck) }
  }

  members
}

// Says how to light each speck, so as to trace a cluster. The answer is by speck and not by place,
// so it holds at any other time too. The caller chooses the tints, but not who is lit.
pub fn Clusters.highlight(self, cluster: Size, tints: [Tint]) -> List<u8> {
  require tints.size == @cluster_of.size
  claim result.size == @cluster_of.size
  claim every speck in 0..result.size {
    (result[speck] != unlit) == (@cluster_of[speck] == cluster)
  }

  claim every speck in 0..result.size { result[speck] == unlit or result[speck] == tints[speck] }

  // Nobody is told that loose matter belongs to their cluster.
  claim every speck in 0..result.size { @cluster_of[speck] != loose or result[speck] == unlit }

  List.filled_by(tints.size, speck => if @cluster_of[speck] == cluster {
    u8(tints[speck])
  } else {
    unlit
  })
}

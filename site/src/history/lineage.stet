// Follows clusters from tick to tick. Their numbers mean nothing at the next tick, so each is also
// given an id, which it keeps for as long as it lasts. A cluster with an id is called a knot.
import ../rules/clusters { Clusters, fewest_members, loose }

// It takes this many shared specks for one cluster to count as carrying on from another.
const quorum = fewest_members / 2

// `ids` has the id of each of the `latest` clusters. `first_knot` has the knot that each speck
// first joined, and `merged_into` says which knot swallowed each one that has merged.
// `broke_from` has the parent of each knot that began as a piece of another.
pub type Lineage {
  latest: Clusters? = none,
  pub readonly ids: List<Int> = [],
  first_knot: List<Int>,
  pub readonly merged_into: Map<Int, Int> = Map(),
  broke_from: Map<Int, Int> = Map(),
  next_id: Int = 0,
}

pub fn Lineage.new(speck_count: Size) -> Lineage {
  Lineage { first_knot: List.filled(speck_count, loose) }
}

// Takes in the next tick's clusters.
pub fn Lineage.follow(edit self, clusters: Clusters) {
  inherited = @inherited_ids(clusters)
  origins = commonest(clusters, speck => @first_knot[speck])
  @ids = []
  for cluster, id in inherited {
    // Knots that only brushed past each other get their ids back, and that's no longer a merger.
    origin = origins[cluster]
    is_free = origin is some(former) and not inherited.has(former) and not @ids.has(former)
    regained = if is_free { origin } else { none }
    @ids.push(id else regained else @new_knot(clusters, cluster, origin))
  }

  for id in @ids { _ = @merged_into.swap_remove(id) }
  for speck, cluster in clusters.cluster_of {
    if cluster != loose and @first_knot[speck] == loose { @first_knot[speck] = @ids[cluster] }
  }

  @latest = clusters
}

// Each knot passes its id to the cluster that got most of its specks. Where several meet, the
// largest passes its id on, and the rest have merged into it, unless they're its own pieces falling
// back.
fn Lineage.inherited_ids(edit self, clusters: Clusters) -> List<Int?> {
  var inherited: List<Int?> = List.filled(clusters.count, none)
  before = @latest.take() else return inherited
  heirs = commonest(before, speck => clusters.cluster_of[speck])
  sizes = before.members().map(members => members.size)
  for parent in List.filled_by(before.count, k => k).sorted_by(k => -sizes[k]) {
    heir = heirs[parent] else continue
    match inherited[heir] {
      some(larger) if @broke_from.get(@ids[parent]) == larger => {}
      some(larger) => @merged_into[@ids[parent]] = larger
      none => inherited[heir] = @ids[parent]
    }
  }

  inherited
}

fn Lineage.new_knot(edit self, clusters: Clusters, cluster: Int, origin: Int?) -> Int {
  if origin is some(parent) { @broke_from[@next_id] = parent }
  for speck, own in clusters.cluster_of {
    if own == cluster { @first_knot[speck] = @next_id }
  }

  @next_id += 1
  @next_id - 1
}

// For each cluster, the label that most of its members have, if a quorum of them agree.
fn commonest(clusters: Clusters, label_of: fn(Size) -> Int) -> List<Int?> {
  clusters.members().map(members => {
    var votes = Map<Int, Int>()
    for speck in members { votes.get_or_insert(label_of(speck), 0) += 1 }
    votes.retain((label, count) => label != loose and count >= quorum)
    votes.keys().max_by(label => votes[label])
  })
}

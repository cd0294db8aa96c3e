// Follows clusters from tick to tick. Their numbers mean nothing at the next tick, so each is also
// given an id, which it keeps for as long as it lasts. A cluster with an id is called a knot.
import ../rules/clusters { Clusters, fewest_members, loose }

// It takes this many shared specks for one cluster to count as carrying on from another.
const quorum = fewest_members / 2

// A knot has gone `into` another, and is still there. That's a merger, unless one of the two was a
// piece of the other, and `is_return`ing.
data Meeting { into: Int, is_return: Bool }

// A knot that carries on into the next tick: its specks, and the cluster that they've gone to.
data Parent { id: Int, members: List<Size>, heir: Int }

// `ids` and `members` are those of the latest clusters. `first_knot` has the knot that each speck
// first joined, and `broke_from` has the parent of each knot that began as a piece of another.
// While knots are together, `cores` has the specks that each one brought, to know it by if they
// part.
pub type Lineage {
  pub readonly ids: List<Int> = [],
  members: List<List<Size>> = [],
  first_knot: List<Int>,
  meetings: Map<Int, Meeting> = Map(),
  cores: Map<Int, List<Size>> = Map(),
  broke_from: Map<Int, Int> = Map(),
  next_id: Int = 0,
}

pub fn Lineage.new(speck_count: Size) -> Lineage {
  Lineage { first_knot: List.filled(speck_count, loose) }
}

// Says which knot swallowed each one that has merged. What a piece swallowed counts as its knot's
// once the piece has fallen back.
pub fn Lineage.merged_into(self) -> Map<Int, Int> {
  var mergers = Map<Int, Int>()
  for id, meeting in @meetings {
    if meeting.is_return { continue }
    var into = meeting.into
    while @meetings.get(into) is some(next) and next.is_return { into = next.into }
    mergers[id] = into
  }

  mergers
}

// Takes in the next tick's clusters.
pub fn Lineage.follow(edit self, clusters: Clusters) {
  inherited = @inherited_ids(clusters)
  (@ids, @members) = ([], clusters.members())
  for cluster, id in inherited {
    // A knot that dissolved gets its id back if it forms again.
    origin = commonest(@members[cluster], speck => @first_knot[speck]).map(knot => @holder_of(knot))
    is_free = origin is some(former) and not inherited.has(former) and not @ids.has(former)
    regained = if is_free { origin } else { none }
    @ids.push(id else regained else @new_knot(cluster, origin))
  }

  for speck, cluster in clusters.cluster_of {
    if cluster != loose and @first_knot[speck] == loose { @first_knot[speck] = @ids[cluster] }
  }

  hosts = Set.of(@meetings.map((_, meeting) => meeting.into))
  @cores.retain((id, _) => @meetings.has(id) or hosts.has(id))
}

// Each knot passes its id to its heir. Where several meet, the largest passes its id on, and the
// rest go into it.
fn Lineage.inherited_ids(edit self, clusters: Clusters) -> List<Int?> {
  parents = @parents(clusters)

  // Knots that have parted only brushed past each other.
  heirs = Map.of(parents, parent => (parent.id, parent.heir))
  @meetings.retain((id, meeting) => not heirs.has(id) or heirs.get(id) == heirs.get(meeting.into))

  var largest: List<Parent?> = List.filled(clusters.count, none)
  for parent in parents.sorted_by(it => -it.members.size) {
    if @meetings.has(parent.id) { continue }
    match largest[parent.heir] {
      some(larger) => @meet(parent, larger)
      none => largest[parent.heir] = parent
    }
  }

  largest.map(parent => parent?.id)
}

// A knot's heir is the cluster that got most of its core, or failing that, most of its specks.
fn Lineage.parents(self, clusters: Clusters) -> List<Parent> {
  var parents = List<Parent>()
  for cluster, id in @ids {
    by_core = if @cores.get(id) is some(core) { heir_of(core, clusters) } else { none }
    heir = by_core else heir_of(@members[cluster], clusters) else continue
    parents.push(Parent { id, members: @members[cluster], heir })
  }

  for id, core in @cores {
    if not @ids.has(id) and heir_of(core, clusters) is some(heir) {
      parents.push(Parent { id, members: core, heir })
    }
  }

  parents
}

fn Lineage.meet(edit self, smaller: Parent, larger: Parent) {
  is_return = @broke_from.get(smaller.id) == larger.id or @broke_from.get(larger.id) == smaller.id
  @meetings[smaller.id] = Meeting { into: larger.id, is_return }
  _ = @cores.get_or_insert(smaller.id, smaller.members)
  _ = @cores.get_or_insert(larger.id, larger.members)
}

// The knot that this one has ended up in, which may be itself.
fn Lineage.holder_of(self, id: Int) -> Int {
  var holder = id
  while @meetings.get(holder) is some(meeting) { holder = meeting.into }
  holder
}

fn Lineage.new_knot(edit self, cluster: Int, origin: Int?) -> Int {
  if origin is some(parent) { @broke_from[@next_id] = parent }
  for speck in @members[cluster] { @first_knot[speck] = @next_id }
  @next_id += 1
  @next_id - 1
}

fn heir_of(specks: [Size], clusters: Clusters) -> Int? {
  commonest(specks, speck => clusters.cluster_of[speck])
}

// The label that most of these specks have, if a quorum of them agree.
fn commonest(specks: [Size], label_of: fn(Size) -> Int) -> Int? {
  var votes = Map<Int, Int>()
  for speck in specks { votes.get_or_insert(label_of(speck), 0) += 1 }
  votes.retain((label, count) => label != loose and count >= quorum)
  votes.keys().max_by(label => votes[label])
}

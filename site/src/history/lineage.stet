// Follows clusters from tick to tick. Their numbers mean nothing at the next tick, so each is also
// given an id, which it keeps for as long as it lasts. A cluster with an id is called a knot.
import ../rules/clusters { Clusters, fewest_members, loose }

// It takes this many shared specks for one cluster to count as carrying on from another.
const quorum = fewest_members / 2

// A knot has gone `into` another, and is still there. That's a merger, unless the two are pieces
// of one knot, or it was already out of sight and uncounted. Meetings are numbered in the order
// that they happened.
data Meeting { into: Int, is_merger: Bool, number: Int }

// A knot that carries on into the next tick: its specks, and the cluster that they've gone to.
data Parent { id: Int, members: List<Size>, heir: Int, can_merge: Bool }

// `ids` and `members` are those of the latest clusters. `first_knot` has the knot that each speck
// first joined, and `stocks` has the knot that each piece came from, by way of any other pieces.
// While knots are together, `cores` has the specks that each one brought, to know it by if they
// part.
pub type Lineage {
  pub readonly ids: List<Int> = [],
  members: List<List<Size>> = [],
  first_knot: List<Int>,
  meetings: Map<Int, Meeting> = Map(),
  cores: Map<Int, List<Size>> = Map(),
  stocks: Map<Int, Int> = Map(),
  next_id: Int = 0,
  meetings_so_far: Int = 0,
}
  // No two knots have the same id, and a knot that's there to be seen hasn't gone into another.
  claim every later in 0..@ids.size {
    every earlier in 0..later { @ids[earlier] != @ids[later] }
  }
  claim every id in @ids { id < @next_id and not @meetings.has(id) }
  // A knot only goes into one that lasts longer, so none is its own ancestor.
  claim every _, meeting in @meetings {
    meeting.number < @meetings_so_far
      and if @meetings.get(meeting.into) is some(next) { meeting.number < next.number }
  }
  // A new id has never been used.
  claim every id, meeting in @meetings { id < @next_id and meeting.into < @next_id }
  claim every id, _ in @cores { id < @next_id }
  claim every id in @first_knot { id < @next_id }

pub fn Lineage.new(speck_count: Size) -> Lineage {
  Lineage { first_knot: List.filled(speck_count, loose) }
}

// Says which knot swallowed each one that has merged. What a piece swallowed counts as its knot's
// once the piece has fallen back.
pub fn Lineage.merged_into(self) -> Map<Int, Int> {
  claim terminates
  claim every id in @ids { not result.has(id) }
  claim every id, into in result { into != id }
  claim every id: Int { result.has(id) == @has_merged(id) }

  var mergers = Map<Int, Int>()
  for id, meeting in @meetings {
    if not meeting.is_merger { continue }
    var into = meeting.into
    while @meetings.get(into) is some(next) and not next.is_merger {
      invariant if @meetings.get(into) is some(later) { meeting.number < later.number }
      decreases @meetings_so_far - (@meetings.get(into)?.number else @meetings_so_far)

      into = next.into
    }

    mergers[id] = into
  }

  mergers
}

fn Lineage.has_merged(self, id: Int) -> Bool { @meetings.get(id)?.is_merger == true }

// Takes in the next tick's clusters.
pub fn Lineage.follow(edit self, clusters: Clusters) {
  claim terminates
  claim @ids.size == clusters.count

  // A knot only begins to count as merged if it was there to be seen a tick ago.
  claim every id: Int {
    if @has_merged(id) { (old self).has_merged(id) or (old @ids).has(id) }
  }

  last_knot = @knot_of_each_speck()
  parents = @parents(clusters, last_knot)
  (@ids, @members) = ([], clusters.members())
  inherited = @inherited_ids(parents, clusters.count)
  for cluster, id in inherited {
    invariant every k in cluster..inherited.size {
      if inherited[k] is some(later) {
        later < @next_id and not @meetings.has(later) and not @ids.has(later)
      }
    }

    // A knot that dissolved gets its id back if it forms again.
    origin = @origin_of(@members[cluster])
    is_free = origin is some(former) and not inherited.has(former) and not @ids.has(former)
    regained = if is_free { origin } else { none }

    // A piece broke from the knot that it was in a tick ago, or if it was loose by then, its first.
    broke_from = commonest(@members[cluster].map(speck => last_knot[speck])) else origin
    @ids.push(id else regained else @new_knot(cluster, broke_from))
  }

  for speck, cluster in clusters.cluster_of {
    if cluster != loose and @first_knot[speck] == loose { @first_knot[speck] = @ids[cluster] }
  }

  hosts = Set.of(@meetings.map((_, meeting) => meeting.into))
  @cores.retain((id, _) => @meetings.has(id) or hosts.has(id))
}

fn Lineage.knot_of_each_speck(self) -> List<Int> {
  var knot_of = List.filled(@first_knot.size, loose)
  for cluster, members in @members {
    for speck in members { knot_of[speck] = @ids[cluster] }
  }

  knot_of
}

// Each knot passes its id to its heir. Where several meet, the largest passes its id on, and the
// rest go into it.
fn Lineage.inherited_ids(edit self, take parents: List<Parent>, count: Size) -> List<Int?> {
  proved require @ids.is_empty() and @are_known_and_distinct(parents)
  claim @ids.is_empty() and result.size == count
  claim every heir in result {
    if heir is some(id) { id < @next_id and not @meetings.has(id) }
  }

  claim every a in 0..count {
    every b in 0..a { result[a] is none or result[a] != result[b] }
  }

  claim @only_adds_mergers_of(parents, old self)

  // Knots that have parted only brushed past each other.
  heirs = Map.of(parents, parent => (parent.id, parent.heir))
  @meetings.retain((id, meeting) => not heirs.has(id) or heirs.get(id) == heirs.get(meeting.into))

  var largest: List<Parent?> = List.filled(count, none)
  by_size = parents.sorted_by(it => -it.members.size)
  prove @are_known_and_distinct(by_size)
  for done, parent in by_size {
    invariant @ids.is_empty() and @next_id == old @next_id and largest.size == count
    invariant @only_adds_mergers_of(by_size, old self)
    invariant every heir in 0..count {
      if largest[heir] is some(kept) {
        kept.heir == heir
          and not @meetings.has(kept.id)
          and any k in 0..done { identical(by_size[k], kept) }
      }
    }

    if @meetings.has(parent.id) { continue }
    match largest[parent.heir] {
      some(larger) => @meet(parent, larger)
      none => largest[parent.heir] = parent
    }
  }

  largest.map(parent => parent?.id)
}

// A knot's heir is the cluster that got most of its core, or failing that, most of its specks.
fn Lineage.parents(self, clusters: Clusters, last_knot: [Int]) -> List<Parent> {
  claim @are_known_and_distinct(result)
  claim every parent in result {
    if parent.can_merge { @has_merged(parent.id) or @ids.has(parent.id) }
  }

  var parents = List<Parent>()
  for cluster, id in @ids {
    invariant every parent in parents { @ids[..cluster].has(parent.id) }

    by_core = heir_of(@core_kept_by(id, last_knot), clusters)
    heir = by_core else heir_of(@members[cluster], clusters) else continue
    parents.push(Parent { id, members: @members[cluster], heir, can_merge: true })
  }

  // A knot that's out of sight is only as large as what it brings to its heir.
  for id, core in @cores {
    invariant every parent in parents { @ids.has(parent.id) or not _rest.has(parent.id) }

    if not @ids.has(id) and heir_of(core, clusters) is some(heir) {
      members = @core_kept_by(id, last_knot).filter(speck => clusters.cluster_of[speck] == heir)
      parents.push(Parent { id, members, heir, can_merge: @has_merged(id) })
    }
  }

  parents
}

// A knot's core, without the specks that had already gone over to another family.
fn Lineage.core_kept_by(self, id: Int, last_knot: [Int]) -> List<Size> {
  core = @cores.get(id) else return []
  head = @head_of(id)
  core.filter(speck => last_knot[speck] == loose or last_knot[speck] == head)
}

spec fn Lineage.are_known_and_distinct(self, parents: [Parent]) -> Bool {
  every later in 0..parents.size {
    parents[later].id < @next_id
      and every earlier in 0..later { parents[earlier].id != parents[later].id }
  }
}

spec fn Lineage.only_adds_mergers_of(self, parents: [Parent], before: Lineage) -> Bool {
  every id: Int {
    if @has_merged(id) {
      before.has_merged(id) or any parent in parents { parent.id == id and parent.can_merge }
    }
  }
}

fn Lineage.meet(edit self, smaller: Parent, larger: Parent) {
  proved require smaller.members.size <= larger.members.size
  proved require @ids.is_empty() and smaller.id < @next_id and larger.id < @next_id
  proved require smaller.id != larger.id and not @meetings.has(larger.id)
  claim @ids.is_empty() and @next_id == old @next_id
  claim every id: Int {
    @meetings.has(id) == (id == smaller.id or (old @meetings).has(id))
  }

  claim every id: Int {
    if @has_merged(id) {
      (old self).has_merged(id) or (id == smaller.id and smaller.can_merge)
    }
  }

  is_merger = smaller.can_merge and @stock_of(smaller.id) != @stock_of(larger.id)
  @meetings[smaller.id] = Meeting { into: larger.id, is_merger, number: @meetings_so_far }
  @meetings_so_far += 1
  _ = @cores.get_or_insert(smaller.id, smaller.members)
  _ = @cores.get_or_insert(larger.id, larger.members)
}

fn Lineage.stock_of(self, id: Int) -> Int { @stocks.get(id) else id }

// The knot that most of these specks first joined, or the one that it has ended up in.
fn Lineage.origin_of(self, specks: [Size]) -> Int? {
  claim if result is some(id) { id < @next_id and not @meetings.has(id) }

  @head_of(try commonest(specks.map(speck => @first_knot[speck])))
}

// The knot that this one has ended up in, which may be itself.
fn Lineage.head_of(self, id: Int) -> Int {
  claim not @meetings.has(result) and if id < @next_id { result < @next_id }

  var head = id
  while @meetings.get(head) is some(meeting) {
    decreases @meetings_so_far - (@meetings.get(head)?.number else @meetings_so_far)

    head = meeting.into
  }

  head
}

fn Lineage.new_knot(edit self, cluster: Int, broke_from: Int?) -> Int {
  claim result == old @next_id and @next_id == result + 1
  claim @ids == old @ids and identical(@meetings, old @meetings)

  if broke_from is some(parent) { @stocks[@next_id] = @stock_of(parent) }
  for speck in @members[cluster] { @first_knot[speck] = @next_id }
  @next_id += 1
  @next_id - 1
}

fn heir_of(specks: [Size], clusters: Clusters) -> Int? {
  commonest(specks.map(speck => Int(clusters.cluster_of[speck])))
}

// The label that there's most of, if there's a quorum of it.
fn commonest(labels: [Int]) -> Int? {
  claim if result is some(label) { labels.has(label) }

  var votes = Map<Int, Int>()
  for label in labels { votes.get_or_insert(label, 0) += 1 }
  votes.retain((label, count) => label != loose and count >= quorum)
  votes.keys().max_by(label => votes[label])
}

// Works out a universe's history, a tick at a time. The page runs this as Wasm, in a worker.
import ../geometry/crowd { Crowd }
import ../geometry/packing { pack }
import ../mist/mist { Mist, Rippler }
import ../physics/gravity { Gravity }
import ../physics/solver { Solver }
import ../physics/universe { Universe }
import ../rules/clusters { Clusters, fewest_members, loose, specks_in, unlit }
import ../rules/groups { Groups, has_its_neighbors, is_linked }
import ../rules/matter { birthplace, speck_count }
import ../rules/neighbors { are_close }
import ../rules/space { Place }
import ./family { Branch, Record }
import ./knots { Knot }
import ./lineage { Lineage }
import ./snapshot { Snapshot }

// Where the specks were at one tick, and how they were linked. Only the proof keeps this.
pub spec data Past { places: List<Place>, groups: Groups }

pub unique type History {
  rippler: Rippler,
  universe: Universe,
  lineage: Lineage = Lineage(speck_count),
  records: List<Record> = [],
  pasts: ProofOnly<List<Past>> = proof_only([]),
}
  // Each tick's record is true to where the specks were then.
  claim @pasts.size == @records.size
  claim every tick in 0..@records.size {
    has_clusters_of(@records[tick].clusters, @pasts[tick])
      and has_knots_of(@records[tick], @pasts[tick].places)
  }
  claim every record in @records { tells_knots_apart(record) }

// The clusters are just the large groups of close neighbors.
spec fn has_clusters_of(clusters: Clusters, past: Past) -> Bool {
  (cluster_of, founder_of) = (clusters.cluster_of, past.groups.founder_of)
  past.places.size == speck_count
    and cluster_of.size == speck_count
    and founder_of.size == speck_count
    and past.groups.links.size == speck_count
    and every a in 0..speck_count {
      has_its_neighbors(past.groups, past.places, a)
        and is_linked(past.groups, past.places, a)
        and (cluster_of[a] == loose)
          == (founder_of.count(other => other == founder_of[a]) < fewest_members)
        and every b in 0..speck_count {
          cluster_of[a] == loose
            or (cluster_of[a] == cluster_of[b]) == (founder_of[a] == founder_of[b])
        }
    }
}

// Knot k is measured from the places of cluster k's specks.
spec fn has_knots_of(record: Record, places: [Place]) -> Bool {
  record.knots.size == record.clusters.count and every k in 0..record.knots.size {
    is_measured_from(
      record.knots[k],
      specks_in(record.clusters.cluster_of, k).map(speck => places[speck]),
    )
  }
}

spec fn is_measured_from(knot: Knot, places: [Place]) -> Bool {
  knot.size == places.size and identical(knot, Knot(knot.id, places, knot.has_just_merged))
}

// No two knots have the same id, and none is also counted as having merged into another.
spec fn tells_knots_apart(record: Record) -> Bool {
  every later in 0..record.knots.size {
    not record.merged_into.has(record.knots[later].id)
      and every earlier in 0..later { record.knots[earlier].id != record.knots[later].id }
  }
}

// The snapshot is of the universe as it is now, and so is the latest record.
spec fn History.is_shown_by(self, snapshot: Snapshot) -> Bool {
  last = @records.size - 1
  last >= 0
    and @pasts[last].places == @universe.matter.places
    and snapshot.places == @universe.matter.places.map(pack)
    and snapshot.cluster_of == @records[last].clusters.cluster_of
    and identical(snapshot.knots, @records[last].knots)
    and snapshot.mergers_so_far == @records[last].merged_into.size
}

// Where a knot came from. `lit` has a tint for each of its specks, and `unlit` for the others.
// `patch` measures those same specks where they began.
pub data Origins { tick: Int, knot: Knot, patch: Crowd, lit: List<u8>, branches: List<Branch> }

export fn History.new(mist: Mist) -> History {
  rippler = Rippler(mist.seed)
  universe = Universe(rippler.ripples(mist.imprint), Solver(), :ours)
  History { rippler, universe }
}

// Goes back to the first tick, with a mist and a gravity that may have changed.
export fn History.begin(edit self, mist: Mist, gravity: Gravity) -> Snapshot {
  claim result.places.size == speck_count
  claim @is_shown_by(result) and @records.size == 1 and @universe.tick == 0
  claim @universe.gravity == gravity

  if mist.seed != @rippler.seed { @rippler = Rippler(mist.seed) }
  @universe = Universe(@rippler.ripples(mist.imprint), @universe.solver, gravity)
  @lineage = Lineage(speck_count)
  @records.clear()
  @pasts = proof_only([])
  @record()
}

export fn History.advance(edit self) -> Snapshot {
  claim result.places.size == speck_count
  claim @is_shown_by(result) and @adds_a_tick_to(old self)
  claim @universe.tick == old @universe.tick + 1 and @universe.gravity == old @universe.gravity
  claim @ripples_match(result)

  @universe.advance()
  @record()
}

// A knot ripples just when it's credited with a merger that wasn't counted a tick ago.
spec fn History.ripples_match(self, snapshot: Snapshot) -> Bool {
  now = @records.size - 1
  now < 1 or every knot in snapshot.knots {
    knot.has_just_merged == any id, into in @records[now].merged_into {
      into == knot.id and not @records[now - 1].merged_into.has(id)
    }
  }
}

// The earlier ticks are left as they were.
spec fn History.adds_a_tick_to(self, before: History) -> Bool {
  @records.size == before.records.size + 1 and every tick in 0..before.records.size {
    identical(@records[tick], before.records[tick]) and identical(@pasts[tick], before.pasts[tick])
  }
}

// Traces one of a tick's clusters back to the mist.
export fn History.origins(self, tick: Size, cluster: Size) -> Origins {
  require tick < @records.size
  spec cluster_of = @records[tick].clusters.cluster_of
  spec then = @pasts[tick]
  claim result.lit.size == cluster_of.size
  claim every speck in 0..cluster_of.size {
    (result.lit[speck] != unlit) == (cluster_of[speck] == cluster)
  }

  // Whoever was close to a lit speck at that tick is lit too.
  claim every a in 0..speck_count {
    every b in 0..speck_count {
      if result.lit[a] != unlit and are_close(then.places[a], then.places[b]) {
        result.lit[b] != unlit
      }
    }
  }

  // The lit specks were all linked to one founder.
  claim every a in 0..speck_count {
    every b in 0..speck_count {
      if result.lit[a] != unlit and result.lit[b] != unlit {
        is_linked(then.groups, then.places, a)
          and then.groups.founder_of[a] == then.groups.founder_of[b]
      }
    }
  }

  // The card's knot and its patch are those of the lit specks.
  claim result.tick == tick and identical(result.knot, @records[tick].knots[cluster])
  claim result.knot.size == result.lit.count(tint => tint != unlit)
  claim result.patch.size == @records[tick].clusters.members()[cluster].size
  claim identical(result.patch, Crowd(@records[tick].clusters.members()[cluster].map(birthplace)))

  (record, past) = (@records[tick], @records[..=tick])
  (knot, members) = (record.knots[cluster], record.clusters.members()[cluster])
  branches = family.branches_of(knot.id, past)
  lit = record.clusters.highlight(cluster, family.tints_of(members, branches, past))
  Origins { tick, knot, patch: Crowd(members.map(birthplace)), lit, branches }
}

fn History.record(edit self) -> Snapshot {
  claim result.places.size == speck_count
  claim @is_shown_by(result) and @adds_a_tick_to(old self)
  claim @ripples_match(result) and identical(@universe, old @universe)

  places = @universe.matter.places
  found = groups.find(places)
  clusters = Clusters(found.founder_of)
  merged_before = @records.last()?.merged_into else Map()
  @lineage.follow(clusters)
  merged_into = @lineage.merged_into()

  swallowers = merged_into.filter((id, _) => not merged_before.has(id)).values()
  var knots = List<Knot>()
  for cluster, members in clusters.members() {
    id = @lineage.ids[cluster]
    knots.push(Knot(id, members.map(speck => places[speck]), swallowers.has(id)))
  }

  @records.push(Record { clusters, knots, merged_into })
  @pasts = proof_only(@pasts + [Past { places, groups: found }])
  Snapshot {
    places: places.map(pack),
    cluster_of: clusters.cluster_of,
    knots,
    mergers_so_far: merged_into.size,
  }
}

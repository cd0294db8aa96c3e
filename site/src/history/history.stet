// Works out a universe's history, a tick at a time. The page runs this as Wasm, in a worker.
import ../mist/mist { Mist, Rippler }
import ../physics/gravity { Gravity }
import ../physics/universe { Universe }
import ../rules/clusters { Clusters, unlit }
import ../rules/groups
import ../rules/matter { home, speck_count }
import ./family { Branch, Record }
import ./knots { Knot }
import ./lineage { Lineage }
import ./snapshot { Snapshot, pack }

pub unique type History {
  rippler: Rippler,
  universe: Universe,
  lineage: Lineage = Lineage(speck_count),
  records: List<Record> = [],
}

// Where a knot came from. `lit` has a tint for each of its specks, and `unlit` for the others.
// `patch` measures those same specks where they began.
pub data Origins { tick: Int, knot: Knot, patch: Knot, lit: List<u8>, branches: List<Branch> }

export fn History.new(mist: Mist) -> History {
  rippler = Rippler(mist.seed)
  universe = Universe(rippler.ripples(mist.imprint), Gravity())
  History { rippler, universe }
}

// Goes back to the first tick, with a mist that may have changed.
export fn History.begin(edit self, mist: Mist) -> Snapshot {
  claim result.places.size == speck_count

  if mist.seed != @rippler.seed { @rippler = Rippler(mist.seed) }
  @universe = Universe(@rippler.ripples(mist.imprint), @universe.gravity)
  @lineage = Lineage(speck_count)
  @records.clear()
  @record()
}

export fn History.advance(edit self) -> Snapshot {
  claim result.places.size == speck_count

  @universe.advance()
  @record()
}

// Traces one of a tick's clusters back to the mist.
export fn History.origins(self, tick: Size, cluster: Size) -> Origins {
  require tick < @records.size
  spec cluster_of = @records[tick].clusters.cluster_of
  claim result.lit.size == cluster_of.size
  claim every speck in 0..cluster_of.size {
    (result.lit[speck] != unlit) == (cluster_of[speck] == cluster)
  }

  (record, past) = (@records[tick], @records[..=tick])
  (knot, members) = (record.knots[cluster], record.clusters.members()[cluster])
  branches = family.branches_of(knot.id, past)
  lit = record.clusters.highlight(cluster, family.tints_of(members, branches, past))
  Origins { tick, knot, patch: Knot(knot.id, members.map(home), false), lit, branches }
}

fn History.record(edit self) -> Snapshot {
  claim result.places.size == speck_count

  places = @universe.matter.places
  clusters = Clusters(groups.find(places).founder_of)
  merged_before = @lineage.merged_into()
  @lineage.follow(clusters)
  merged_into = @lineage.merged_into()

  swallowers = merged_into.filter((id, _) => not merged_before.has(id)).values()
  var knots = List<Knot>()
  for cluster, members in clusters.members() {
    id = @lineage.ids[cluster]
    knots.push(Knot(id, members.map(speck => places[speck]), swallowers.has(id)))
  }

  @records.push(Record { clusters, knots, merged_into })
  Snapshot { places: places.map(pack), knots, mergers_so_far: merged_into.size }
}

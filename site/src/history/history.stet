// Works out a universe's history, a tick at a time. The page runs this as Wasm, in a worker.
import ../mist/mist { Mist, Rippler }
import ../physics/gravity { Gravity }
import ../physics/universe { Universe }
import ../rules/clusters { Clusters }
import ../rules/groups
import ../rules/matter { speck_count }
import ./knots { Knot }
import ./lineage { Lineage }
import ./snapshot { Snapshot, pack }

pub unique type History {
  rippler: Rippler,
  universe: Universe,
  lineage: Lineage = Lineage(speck_count),
}

export fn History.new(mist: Mist) -> History {
  rippler = Rippler(mist.seed)
  universe = Universe(rippler.ripples(mist.imprint), Gravity())
  History { rippler, universe }
}

// Goes back to the first tick, with a mist that may have changed.
export fn History.begin(edit self, mist: Mist) -> Snapshot {
  if mist.seed != @rippler.seed { @rippler = Rippler(mist.seed) }
  @universe = Universe(@rippler.ripples(mist.imprint), @universe.gravity)
  @lineage = Lineage(speck_count)
  @record()
}

export fn History.advance(edit self) -> Snapshot {
  @universe.advance()
  @record()
}

fn History.record(edit self) -> Snapshot {
  places = @universe.matter.places
  clusters = Clusters(groups.find(places).founder_of)
  merged_before = copy @lineage.merged_into
  @lineage.follow(clusters)

  swallowers = @lineage.merged_into.filter((id, _) => not merged_before.has(id)).values()
  var knots = List<Knot>()
  for cluster, members in clusters.members() {
    id = @lineage.ids[cluster]
    knots.push(Knot(id, members.map(speck => places[speck]), swallowers.has(id)))
  }

  Snapshot { places: places.map(pack), knots, mergers_so_far: @lineage.merged_into.size }
}

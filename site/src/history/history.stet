// Works out a universe's history, a tick at a time. The page runs this as Wasm, in a worker.
import ../mist/mist { Mist, Rippler }
import ../physics/gravity { Gravity }
import ../physics/universe { Universe }
import ./snapshot { Snapshot, pack }

pub unique type History { rippler: Rippler, universe: Universe }

export fn History.new(mist: Mist) -> History {
  rippler = Rippler(mist.seed)
  universe = Universe(rippler.ripples(mist.imprint), Gravity())
  History { rippler, universe }
}

// Goes back to the first tick, with a mist that may have changed.
export fn History.begin(edit self, mist: Mist) -> Snapshot {
  if mist.seed != @rippler.seed { @rippler = Rippler(mist.seed) }
  @universe = Universe(@rippler.ripples(mist.imprint), @universe.gravity)
  @record()
}

export fn History.advance(edit self) -> Snapshot {
  @universe.advance()
  @record()
}

fn History.record(self) -> Snapshot { Snapshot { places: @universe.matter.places.map(pack) } }

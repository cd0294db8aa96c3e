// A knot that's been chosen from a history, and what was found by tracing it.
import ./history { Origins }

// `revision` says which history it was chosen from.
pub data Choice { revision: Int, tick: Size, cluster: Size }

pub data Trace { choice: Choice, origins: Frozen<Origins> }

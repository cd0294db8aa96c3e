import ../physics/expansion { today }
import ../rules/clusters { loose }
import ../rules/neighbors { are_close }
import ../rules/space { columns }

test "the specks that a trace lights are linked to each other, and to no other speck" {
  set_time_limit(5m)
  var history = History(Mist.opening())
  var snapshot = history.begin(Mist.opening(), :ours)
  for _ in 0..50 { snapshot = history.advance() }
  places = copy history.universe.matter.places

  // The trace is asked for later, and must still be of the cluster as it was.
  for _ in 0..5 { _ = history.advance() }
  for cluster in [0, 17, snapshot.knots.size - 1] {
    lit = history.origins(50, cluster).lit
    lit_specks = List.filled_by(speck_count, speck => speck).filter(speck => lit[speck] != unlit)
    var reached = Set.of([lit_specks[0]]), waiting: List<Int> = [lit_specks[0]]
    while waiting.pop() is some(speck) {
      for other, place in places {
        if are_close(places[speck], place) and reached.add(other) { waiting.push(other) }
      }
    }

    expect reached == Set.of(lit_specks) and reached.size == snapshot.knots[cluster].size
  }
}

test "the same mist always has the same history, whatever came before" {
  set_time_limit(5m)
  var fresh = History(Mist.opening()), used = History(Mist { seed: 9 })
  _ = used.begin(Mist { seed: 9 }, :double)
  for _ in 0..35 { _ = used.advance() }

  expect used.begin(Mist.opening(), :ours) == fresh.begin(Mist.opening(), :ours)
  for _ in 0..35 { expect used.advance() == fresh.advance() }
  expect used.origins(35, 0) == fresh.origins(35, 0)
}

// The digest was taken before gravity could be chosen.
test "under Ours, every speck of the opening mist is where it always was, at every tick" {
  set_time_limit(10m)
  var history = History(Mist.opening()), digest: u32 = 0
  _ = history.begin(Mist.opening(), :ours)
  for _ in 0..today {
    for packed in history.advance().places { digest = digest *% 31 +% packed }
  }

  expect digest == 1_760_891_430
}

test "a mist that's pressed as hard as it can be still runs to today, and its knots can be traced" {
  set_time_limit(10m)
  gravity = each(Gravity.ours, Gravity.double)
  var pressed = Mist { seed: 4 }
  for cell in 0..speck_count {
    is_inside = cell % columns < 60 and cell / columns < 60
    pressed.imprint.press(cell, if is_inside { 1000 } else { -1000 }, 100)
  }

  var history = History(pressed)
  var snapshot = history.begin(pressed, gravity)
  for _ in 0..160 { snapshot = history.advance() }
  expect snapshot.knots.any(knot => knot.size > 2000)
  expect Set.of(snapshot.knots.map(knot => knot.id)).size == snapshot.knots.size
  for cluster, knot in snapshot.knots {
    expect history.origins(160, cluster).lit.count(tint => tint != unlit) == knot.size
  }
}

// The id of the knot that a speck is in.
fn Record.knot_of(self, speck: Size) -> Int? {
  cluster = @clusters.cluster_of[speck]
  if cluster == loose { none } else { @knots[cluster].id }
}

// The knot that has more than half of these specks.
fn Record.keeper_of(self, specks: [Size]) -> Int? {
  var counts = Map<Int, Int>()
  for speck in specks {
    if @knot_of(speck) is some(id) { counts.increment(id) }
  }

  counts.keys().first_where(id => 2 * counts[id] > specks.size)
}

// The knot whose family this one is in.
fn Record.head_of(self, id: Int) -> Int {
  if @merged_into.get(id) is some(into) { @head_of(into) } else { id }
}

// What a watcher can tell from the clusters alone. `own_specks` has each knot's members when it was
// last seen with no family, and a knot is `fresh` if few of its first members had been in another.
type Watcher {
  own_specks: Map<Int, List<Size>> = Map(),
  fresh: Set<Int> = Set(),
  was_clustered: List<Bool> = List.filled(speck_count, false),
}

fn Watcher.watch(edit self, record: Record) {
  hosts = Set.of(record.merged_into.values())
  for cluster, members in record.clusters.members() {
    id = record.knots[cluster].id
    is_new = not @own_specks.has(id)
    if is_new and members.count(speck => @was_clustered[speck]) < 24 { _ = @fresh.add(id) }
    if is_new or not hosts.has(id) { @own_specks[id] = members }
    for speck in members { @was_clustered[speck] = true }
  }
}

// A knot ripples just when it's credited with a merger that wasn't counted before.
fn expect_ripples_to_match(snapshot: Snapshot, before: Record, now: Record) {
  newly_merged = now.merged_into.filter((id, _) => not before.merged_into.has(id))
  expect Set.of(snapshot.knots.filter(knot => knot.has_just_merged).map(knot => knot.id))
    == Set.of(newly_merged.values())
  expect snapshot.mergers_so_far == now.merged_into.size
}

// No merger is missed: if a knot that's nobody's piece goes into another such, it's counted.
fn Watcher.expect_arrivals_to_count(self, before: Record, now: Record) {
  for knot in before.knots {
    keeper = now.keeper_of(@own_specks[knot.id]) else continue
    if @fresh.has(knot.id) and @fresh.has(keeper) { expect now.head_of(knot.id) == keeper }
  }
}

// No merger is made up: neither side's specks are in a knot of some other family.
fn Watcher.expect_families_to_be_together(self, now: Record) {
  for id, into in now.merged_into {
    for side in [id, into] {
      expect (now.keeper_of(@own_specks[side]) else now.head_of(id)) == now.head_of(id)
    }
  }
}

// No ripple comes from nowhere: a newly merged knot was just now in sight, and a knot that ripples
// has specks that weren't in it before.
fn expect_mergers_to_be_meetings(before: Record, now: Record) {
  for id, _ in now.merged_into {
    expect before.merged_into.has(id) or before.knots.any(knot => knot.id == id)
  }

  for cluster, members in now.clusters.members() {
    if not now.knots[cluster].has_just_merged { continue }
    source = before.keeper_of(members) else continue
    expect members.count(speck => before.knot_of(speck) != source) >= 24
  }
}

test "knots that fray and trade specks are only counted as merging when they meet" {
  set_time_limit(10m)
  var history = History(Mist { seed: 2 })
  _ = history.begin(Mist { seed: 2 }, :ours)
  for tick in 1..=today {
    _ = history.advance()
    expect_mergers_to_be_meetings(history.records[tick - 1], history.records[tick])
  }
}

// The cards have each merger once, apart from those of knots that have since dissolved.
fn expect_cards_to_add_up(history: History, tick: Int, snapshot: Snapshot) {
  (now, past) = (history.records[tick], history.records[..=tick])
  var taken_in = List<Int>()
  for cluster, knot in snapshot.knots {
    origins = history.origins(tick, cluster)
    expect origins.knot == knot and origins.branches[0].id == knot.id
    expect_tints_to_match(origins, past)
    taken_in.append(origins.branches[1..].map(branch => branch.id))
  }

  living = Set.of(snapshot.knots.map(knot => knot.id))
  dissolved = now.merged_into.count((id, _) => not living.has(now.head_of(id)))
  expect Set.of(taken_in).size == taken_in.size and taken_in.all(id => not living.has(id))
  expect taken_in.size + dissolved == snapshot.mergers_so_far and dissolved <= 2
}

// Each speck has the tint of the first river that it was in, and each river is as wide as its knot.
fn expect_tints_to_match(origins: Origins, past: [Record]) {
  tints = Map.of(origins.branches, branch => (branch.id, branch.tint))
  for speck, tint in origins.lit {
    if tint == unlit { continue }
    first = past.first_where(record => record.knot_of(speck) is some(id) and tints.has(id))
    expect first?.knot_of(speck).map(id => u8(tints[id])) == tint
  }

  for branch in origins.branches {
    expect branch.sizes.last()
      == past[branch.last_tick()].knots.first_where(it => it.id == branch.id)?.size
    expect (branch.last_tick() == origins.tick) == (branch.joins is none)
  }
}

test "in a real history, the count of mergers, the ripples, the families and the tints agree" {
  set_time_limit(10m)
  var history = History(Mist.opening()), watcher = Watcher {}
  var snapshots: List<Snapshot> = [history.begin(Mist.opening(), :ours)]
  for tick in 1..=today {
    snapshot = history.advance()
    (before, now) = (history.records[tick - 1], history.records[tick])
    expect_ripples_to_match(snapshot, before, now)
    expect_mergers_to_be_meetings(before, now)
    watcher.expect_arrivals_to_count(before, now)
    watcher.watch(now)
    watcher.expect_families_to_be_together(now)
    snapshots.push(snapshot)
  }

  // An earlier tick's cards must know nothing of what came after.
  for tick in [80, today] { expect_cards_to_add_up(history, tick, snapshots[tick]) }

  // This history has plenty of mergers, and plenty of partings.
  counts = snapshots.map(snapshot => snapshot.mergers_so_far)
  expect counts[today] > 50
  expect List.filled_by(today, k => counts[k + 1] - counts[k]).count(rise => rise < 0) > 10
}

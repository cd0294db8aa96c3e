import ../rules/neighbors { are_close }
import ../rules/space { columns }

test "the specks that a trace lights are linked to each other, and to no other speck" {
  set_time_limit(5m)
  var history = History(Mist.opening())
  var snapshot = history.begin(Mist.opening())
  for _ in 0..50 { snapshot = history.advance() }
  places = copy history.universe.matter.places

  // The trace is asked for later, and must still be of the cluster as it was.
  for _ in 0..5 { _ = history.advance() }
  for cluster in [0, 17, snapshot.knots.size - 1] {
    lit = history.origins(50, cluster).lit
    lit_specks = List.filled_by(speck_count, speck => speck).filter(speck => lit[speck] != unlit)
    var reached = Set.of([lit_specks[0]]), waiting: List<Int> = [lit_specks[0]]
    while waiting.pop() is some(speck) {
      for other, place in places {
        if are_close(places[speck], place) and reached.add(other) { waiting.push(other) }
      }
    }

    expect reached == Set.of(lit_specks) and reached.size == snapshot.knots[cluster].size
  }
}

test "the same mist always has the same history, whatever came before" {
  set_time_limit(5m)
  var fresh = History(Mist.opening()), used = History(Mist { seed: 9 })
  _ = used.begin(Mist { seed: 9 })
  for _ in 0..35 { _ = used.advance() }

  expect used.begin(Mist.opening()) == fresh.begin(Mist.opening())
  for _ in 0..35 { expect used.advance() == fresh.advance() }
  expect used.origins(35, 0) == fresh.origins(35, 0)
}

test "a mist that's pressed as hard as it can be still runs to today, and its knots can be traced" {
  set_time_limit(10m)
  var pressed = Mist { seed: 4 }
  for cell in 0..speck_count {
    is_inside = cell % columns < 60 and cell / columns < 60
    pressed.imprint.press(cell, if is_inside { 1000 } else { -1000 }, 100)
  }

  var history = History(pressed)
  var snapshot = history.begin(pressed)
  for _ in 0..160 { snapshot = history.advance() }
  expect snapshot.knots.any(knot => knot.size > 2000)
  expect Set.of(snapshot.knots.map(knot => knot.id)).size == snapshot.knots.size
  for cluster, knot in snapshot.knots {
    expect history.origins(160, cluster).lit.count(tint => tint != unlit) == knot.size
  }
}

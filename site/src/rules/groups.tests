import ./space { Step }

// Places around the corner where all four edges meet, on a grid of 3,072 units.
fn around_the_corner(offsets: [(u8, u8)]) -> List<Place> {
  offsets.map(((x, y)) => Place { x: 0, y: 0 }.moved(Step {
    x: (i32(x) % 24 - 12) * 3072,
    y: (i32(y) % 24 - 12) * 3072,
  }))
}

// The slow way: close specks keep passing on the lowest number that they've heard.
fn plain_founders(places: [Place]) -> List<i32> {
  var lowest = List.filled_by(places.size, speck => i32(speck))
  for _ in places {
    for a, from in places {
      for b, to in places {
        step = from.step_to(to)
        if Int(step.x).pow(2) + Int(step.y).pow(2) <= 12_288 * 12_288 {
          lowest[a] = min(lowest[a], lowest[b])
        }
      }
    }
  }

  lowest
}

test "a chain is one group though its ends are far apart, and a gap starts another" {
  places = [0, 16_000, 40_000, 8000, 24_000, 40_000].map(x => Place { x, y: 5 })
  expect find(places).founder_of == [0, 0, 2, 0, 0, 2]
}

test "the groups are those that comparing every pair gives" (offsets: List<(u8, u8)>) {
  places = around_the_corner(offsets[..min(offsets.size, 40)])
  expect find(places).founder_of == plain_founders(places)
}

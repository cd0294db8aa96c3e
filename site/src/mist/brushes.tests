test "a stroke is deepest along its line, and carries on past an edge" {
  var imprint = Imprint.blank()
  stroke(edit imprint, vec2(480, 100), vec2(540, 100), 1)
  expect imprint.depths[cell_at(500, 100)] > 700 and imprint.depths[cell_at(10, 100)] > 700
  expect 0 < imprint.depths[cell_at(500, 107)] < 400
  expect imprint.depths[cell_at(500, 112)] == 0 and imprint.depths[cell_at(45, 100)] == 0
}

test "a slow stroke is about as deep as a quick one" {
  var quick = Imprint.blank(), slow = Imprint.blank()
  stroke(edit quick, vec2(100, 50), vec2(140, 50), -1)
  var at = vec2(100, 50)
  for k in 1..=800 { at = stroke(edit slow, at, vec2(100 + F32(k) / 20, 50), -1) }
  expect quick.depths[cell_at(120, 50)] < -700
  expect (quick.depths[cell_at(120, 50)] - slow.depths[cell_at(120, 50)]).abs() < 100
}

test "a thumbprint has ridges and furrows" {
  var imprint = Imprint.blank()
  thumbprint(edit imprint, vec2(200, 128), 100)
  outward = List.filled_by(60, k => imprint.depths[cell_at(205 + k, 128)])
  expect outward.any(depth => depth > 500) and outward.any(depth => depth < -500)
  expect imprint.depths[cell_at(305, 128)] == 0
}

test "a thumbprint on the repeat above is the same as one in space itself" {
  var inside = Imprint.blank(), above = Imprint.blank()
  thumbprint(edit inside, vec2(200, 128), 70)
  thumbprint(edit above, vec2(200, 128 - 256), 70)
  expect above.depths[cell_at(215, 128)] == inside.depths[cell_at(215, 128)]
}

type Laps = Int where -40 <= it <= 40

// The place is in half cells, which floats hold exactly however many laps away it is.
test "each tool makes the same mark on any repeat of space" (
  x: u16,
  y: u16,
  across: Laps,
  down: Laps,
) {
  place = vec2(F32(x % 1024), F32(y % 512)) / 2
  marks = [place, place + vec2(F32(across * 512), F32(down * 256))].map(at => {
    var imprint = Imprint.blank()
    thumbprint(edit imprint, at, 30)
    dab(edit imprint, at, 1)
    stroke(edit imprint, at, at + vec2(20, 0), -1)
    imprint.depths
  })

  expect List
      .filled_by(512 * 256, cell => marks[0][cell] != marks[1][cell])
      .count(differs => differs)
    == 0
}

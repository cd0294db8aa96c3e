// A wave that fits into space so many times across, and so many times down.
fn wave_at(cell: Int, across: Int, down: Int) -> F64 {
  turns = F64(cell % columns * across) / F64(columns) + F64(cell / columns * down) / F64(rows)
  (tau * turns + 0.4).sin()
}

test "each wave is scaled by the gain for its own frequency, and the mean is removed" {
  field =
    List.filled_by(columns * rows, cell => F32(3.0 + wave_at(cell, 8, -3) + wave_at(cell, 0, 64)))
  filtered = Filter(frequency => frequency).apply(field)

  // The first wave is 51.2 cells long, and the second is 4.
  for cell in 0..columns * rows by 97 {
    expected = wave_at(cell, 8, -3) * tau / 51.2 + wave_at(cell, 0, 64) * tau / 4.0
    expect F64(filtered[cell]).is_near(expected, 0.0001)
  }
}

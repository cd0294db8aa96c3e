// Makes a field's long and short waves stronger or weaker, by the fast Fourier transform. A field
// has a number for each cell of space, in rows from the top, and wraps round as space does.
import math { tau }
import ../rules/space { columns, rows }

pub type Filter { gains: List<F32> }

// `gain` says what to multiply a wave by, given its frequency in radians for each cell. The field's
// mean is always taken out.
pub fn Filter.new(gain: fn(F64) -> F64) -> Filter {
  gains = List.filled_by(columns * rows, wave => {
    (across, down) = (frequency(wave / rows, columns), frequency(wave % rows, rows))
    if wave == 0 { 0 } else { F32(gain(across.hypot(down)) / F64(columns * rows)) }
  })

  Filter { gains }
}

// The second half of a transform has the waves that run backward.
fn frequency(wave: Int, count: Int) -> F64 { tau * F64(min(wave, count - wave)) / F64(count) }

pub fn Filter.apply(self, take field: List<F32>) -> List<F32> {
  require field.size == columns * rows

  var waves = Waves { real: field, imaginary: List.filled(columns * rows, 0), width: columns }
  waves.transform(-1.0)
  for wave, gain in @gains {
    waves.real[wave] *= gain
    waves.imaginary[wave] *= gain
  }

  waves.transform(1.0)
  take waves.real
}

// A rectangle of complex numbers, each of whose sides is a power of two.
type Waves { real: List<F32>, imaginary: List<F32>, width: Size }

fn Waves.height(self) -> Size { @real.size / @width }

// This leaves the rectangle transposed, and the transform back puts that right.
fn Waves.transform(edit self, direction: F64) {
  @transform_columns(direction)
  @real = transposed(@real, @width)
  @imaginary = transposed(@imaginary, @width)
  @width = @height()
  @transform_columns(direction)
}

fn transposed(values: [F32], width: Size) -> List<F32> {
  height = values.size / width
  var turned = List.filled(values.size, F32(0))
  for y in 0..height {
    for x in 0..width { turned[x * height + y] = values[y * width + x] }
  }

  turned
}

// Transforms all of the columns side by side, so that the inner loop runs along memory.
fn Waves.transform_columns(edit self, direction: F64) {
  @real = shuffled_rows(@real, @width)
  @imaginary = shuffled_rows(@imaginary, @width)
  var half = 1
  while half < @height() {
    for offset in 0..half {
      angle = direction * tau * F64(offset) / F64(2 * half)
      (cos, sin) = (F32(angle.cos()), F32(angle.sin()))
      for row in offset..@height() by 2 * half { @butterfly(row, row + half, cos, sin) }
    }

    half *= 2
  }
}

// Each row moves to the position that its own has when written backward in binary.
fn shuffled_rows(values: [F32], width: Size) -> List<F32> {
  var order: List<Int> = [0]
  while order.size < values.size / width {
    order = order.map(row => 2 * row) + order.map(row => 2 * row + 1)
  }

  var shuffled = List<F32>()
  for row in order { shuffled.extend(values[row * width..(row + 1) * width]) }
  shuffled
}

// Turns the lower row by an angle, and replaces the two rows with their sum and their difference.
fn Waves.butterfly(edit self, upper_row: Int, lower_row: Int, cos: F32, sin: F32) {
  (upper, lower) = (upper_row * @width, lower_row * @width)
  for x in 0..@width {
    real = @real[lower + x] * cos - @imaginary[lower + x] * sin
    imaginary = @real[lower + x] * sin + @imaginary[lower + x] * cos
    @real[lower + x] = @real[upper + x] - real
    @imaginary[lower + x] = @imaginary[upper + x] - imaginary
    @real[upper + x] += real
    @imaginary[upper + x] += imaginary
  }
}

// Finds a speck's close neighbors without comparing it with every other speck. Space is cut into
// bins that are wider than the linking length, so only nine bins have to be searched.
import ./space { Place, height, units_per_cell, width }

// Specks are close if they're within three eighths of the distance that they began apart.
pub const linking_length = units_per_cell * 3 / 8

const bin_size = units_per_cell / 2
const bins_across = width / bin_size
const bins_down = height / bin_size
const nobody = -1

pub fn are_close(a: Place, b: Place) -> Bool {
  spec step = a.step_to(b)
  claim result == (step.x * step.x + step.y * step.y <= linking_length * linking_length)

  (across, down) = (gap(a.x, b.x, width), gap(a.y, b.y, height))
  across <= linking_length
    and down <= linking_length
    and across * across + down * down <= linking_length * linking_length
}

// The distance between two points on a loop, going the shorter way round.
fn gap(a: Size, b: Size, lap: Size) -> Int { min((a - b).abs(), lap - (a - b).abs()) }

fn bin_of(place: Place) -> Int { place.y / bin_size * bins_across + place.x / bin_size }

// Each bin is a chain of specks. It starts at the `last` one that was put in, and goes on to the
// one `before` each.
pub type Bins { pub readonly places: List<Place>, last: List<i32>, before: List<i32> }
  claim @last.size == bins_across * bins_down and @before.size == @places.size
  claim every speck in @last { speck < @places.size }
  claim every speck in 0..@places.size { @before[speck] < speck }
  // A chain stays in its bin.
  claim every bin in 0..@last.size { @last[bin] < 0 or bin_of(@places[@last[bin]]) == bin }
  claim every speck in 0..@places.size {
    @before[speck] < 0 or bin_of(@places[@before[speck]]) == bin_of(@places[speck])
  }
  // A chain skips nobody.
  claim every speck in 0..@places.size { @last[bin_of(@places[speck])] >= speck }
  claim every later in 0..@places.size {
    every earlier in 0..later {
      bin_of(@places[earlier]) != bin_of(@places[later]) or @before[later] >= earlier
    }
  }

pub fn Bins.new(places: [Place]) -> Bins {
  claim result.places == places

  var bins = Bins {
    places: [],
    last: List.filled(bins_across * bins_down, i32(nobody)),
    before: [],
  }

  for place in places { bins.add(place) }
  bins
}

fn Bins.add(edit self, place: Place) {
  claim @places == old @places + [place]

  @before.push(@last[bin_of(place)])
  @last[bin_of(place)] = i32(@places.size)
  @places.push(place)
}

// Replaces `found` with the specks that are close to a place.
pub fn Bins.find_close(self, place: Place, edit found: List<Size>) {
  claim every speck in found { speck < @places.size and are_close(place, @places[speck]) }
  claim every speck in 0..@places.size {
    if are_close(place, @places[speck]) { found.has(speck) }
  }

  found.clear()
  row = place.y / bin_size
  @search_row((row + bins_down - 1) % bins_down, place, edit found)
  @search_row(row, place, edit found)
  @search_row((row + 1) % bins_down, place, edit found)
}

fn Bins.search_row(self, row: Int, place: Place, edit found: List<Size>) {
  column = place.x / bin_size
  @search_bin(row * bins_across + (column + bins_across - 1) % bins_across, place, edit found)
  @search_bin(row * bins_across + column, place, edit found)
  @search_bin(row * bins_across + (column + 1) % bins_across, place, edit found)
}

fn Bins.search_bin(self, bin: Int, place: Place, edit found: List<Size>) {
  claim every speck in old found { found.has(speck) }
  claim every speck in found {
    (old found).has(speck) or (speck < @places.size and are_close(place, @places[speck]))
  }

  claim every speck in 0..@places.size {
    if bin_of(@places[speck]) == bin and are_close(place, @places[speck]) { found.has(speck) }
  }

  var next: Int = @last[bin]
  while next >= 0 {
    invariant next < @places.size and (next < 0 or bin_of(@places[next]) == bin)
    invariant every speck in 0..@places.size {
      if speck > next and bin_of(@places[speck]) == bin and are_close(place, @places[speck]) {
        found.has(speck)
      }
    }

    if are_close(place, @places[next]) { found.push(next) }
    next = @before[next]
  }
}

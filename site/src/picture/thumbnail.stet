// A small picture of all of space, in the colors of today's web. It's made without the GPU.
import ../geometry/packing { place_of }
import ../rules/space { columns, rows, units_per_cell }
import ./glow

const cells_per_pixel = 2

pub const width = columns / cells_per_pixel
pub const height = rows / cells_per_pixel

// Each pixel's red, green, blue and alpha, in rows from the top.
pub fn of(places: [u32]) -> List<u8> {
  var counts = List.filled(width * height, 0), bytes = List<u8>()
  for packed in places {
    (place, side) = (place_of(packed), units_per_cell * cells_per_pixel)
    counts[place.y / side * width + place.x / side] += 1
  }

  for count in counts {
    density = F32(count) / (cells_per_pixel * cells_per_pixel)
    light = glow.color_of(density, 0) * density
    bytes.put_le32(glow.exposed(light).opaque().to_packed())
  }

  bytes
}

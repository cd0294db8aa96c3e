// A knot's family, drawn as rivers that flow together. Time runs to the right, and a river is wider
// the more specks its knot had.
import shading { mix, smoothstep }
import ../history/family { Branch }
import ../picture/highlight
import ./ages { age_at }

const chart_width: F32 = 280
const widest_lane: F32 = 24
const tallest_chart: F32 = 130

// A river bends toward the one that it joins over this much of the chart's width.
const bend: F32 = 26

data Layout { first_tick: Int, last_tick: Int, lane_height: F32, largest: Int }

pub view Rivers(branches: [Branch], now: Int) {
  live layout = layout_of(branches)
  live height = @layout.lane_height * F32(branches.size)

  <figure>
    // The chart keeps its width when a small card squashes it, so that its ends stay over the ages.
    <svg
      class="rivers"
      viewBox="0 0 {chart_width} {@height}"
      preserveAspectRatio="none"
      role="img"
      aria-label="How its knots grew and merged"
    >
      for lane, branch in reverse branches key branch.id {
        hex = highlight.hex_of(branch.tint)
        joined_lane = branches.find_where(other => other.id == branch.joins) else lane
        <polygon
          points={@layout.banks(branch, lane, joined_lane)}
          style.color="rgb({hex >> 16} {(hex >> 8) & 255} {hex & 255})"
        />
      }
      <line x1={@layout.x_of(now)} x2={@layout.x_of(now)} y1="0" y2={@height} stroke="white"/>
    </svg>

    // The rivers rise from nothing, a tick before the first knot formed.
    <figcaption>
      <span>{age_at(@layout.first_tick + 1)}</span>
      <span>{age_at(@layout.last_tick)}</span>
    </figcaption>
  </figure>
}

fn layout_of(branches: [Branch]) -> Layout {
  Layout {
    first_tick: (branches.map(branch => branch.born).min() else 0) - 1,
    last_tick: branches.map(branch => branch.last_tick()).max() else 0,
    lane_height: min(widest_lane, tallest_chart / F32(branches.size)),
    largest: branches.flat_map(branch => branch.sizes).max() else 1,
  }
}

fn Layout.x_of(self, tick: Int) -> F32 {
  chart_width * F32(tick - @first_tick) / F32(@last_tick - @first_tick)
}

// The points along a river's upper bank, and back along its lower one.
fn Layout.banks(self, branch: Branch, lane: Int, joined_lane: Int) -> Text {
  mouth = @x_of(branch.last_tick())
  var upper = List<Text>(), lower = List<Text>()
  for age, size in [0] + branch.sizes {
    x = @x_of(branch.born - 1 + age)
    y = (mix(F32(lane), F32(joined_lane), smoothstep(mouth - bend, mouth, x)) + 0.5) * @lane_height
    half_width = (F32(size) / F32(@largest)).sqrt() * @lane_height * 0.46
    upper.push("{x.to_fixed(1)},{(y - half_width).to_fixed(1)}")
    lower.push("{x.to_fixed(1)},{(y + half_width).to_fixed(1)}")
  }

  (upper + lower.reversed()).join(" ")
}

test "a tributary rises in its own lane, and ends in the lane that it joins" {
  tributary = Branch { id: 5, joins: 0, tint: 2, born: 11, sizes: [100] }
  layout =
    layout_of([Branch { id: 0, joins: none, tint: 1, born: 11, sizes: [200, 400] }, tributary])
  expect layout.banks(tributary, 1, 0) == "0.0,36.0 140.0,6.5 140.0,17.5 0.0,36.0"
}

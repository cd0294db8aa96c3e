// Turns the matter's density into light. The young mist is the color of embers, and cools to blue
// as space expands. Matter warms again where it piles up, through violet and gold to white.
import graphics { Frame, Texture }
import shading { Rgb, Rgba, Vec2, clamp, exp, log2, mix, rgb, smoothstep, transparent, vec2 }
import ../geometry/cells { shortest, space_size }
import ./lens { Lens }

const night = rgb(0.001, 0.0015, 0.005)
const smoke = rgb(0.035, 0.026, 0.16)
const ember = rgb(0.26, 0.085, 0.06)
const cold = rgb(0.008, 0.03, 0.125)
const violet = rgb(0.06, 0.032, 0.11)
const rose = rgb(0.11, 0.036, 0.04)
const gold = rgb(0.1, 0.048, 0.016)

// `sharp` is what specks.stet drew. `soft` is that blurred over about a cell, and `wide` over
// several.
pub data Densities { sharp: Texture, soft: Texture, wide: Texture }

pub fn Densities.new(edit frame: Frame, sharp: Texture, lens: Lens) -> Densities {
  soft = blurred(edit frame, sharp, lens, 0.6)
  Densities { sharp, soft, wide: blurred(edit frame, sharp, lens, 2.4) }
}

// Blurs across and then down, in textures whose pixels are about `stride` cells wide.
fn blurred(edit frame: Frame, source: Texture, lens: Lens, stride: F32) -> Texture {
  level = max(log2(stride * F32(source.width) / lens.size.x), 0)
  shrink = level.to_int_clamped(1, 6)
  (width, height) = (max(source.width >> shrink, 1), max(source.height >> shrink, 1))
  across = frame.render_to_texture(width, height, transparent, (edit pass) => {
    pass.fill(pixel => smear(source, level, pixel.uv, vec2(stride / lens.size.x, 0)))
  })

  frame.render_to_texture(width, height, transparent, (edit pass) => {
    pass.fill(pixel => smear(across, 0, pixel.uv, vec2(0, stride / lens.size.y)))
  })
}

fn smear(source: Texture, level: F32, uv: Vec2, stride: Vec2) -> Rgb {
  var sum = shading.black, total_weight: F32 = 0
  for k in -5..=5 {
    weight = exp(F32(k * k) / -6)
    sum += source.sample(uv + stride * F32(k), mip_level: level).rgb() * weight
    total_weight += weight
  }

  sum / total_weight
}

// What was drawn near an edge spills over it, and belongs on the opposite side. So this adds up the
// texture at all of a place's nearest copies.
fn wrapped_sample(texture: Texture, offset: Vec2, lens: Lens) -> Rgba {
  inside = shortest(offset)

  // Even the very middle needs a lap to go, or it would be added twice.
  lap = inside.map(along => if along < 0 { 1 } else { -1 }) * space_size
  var sum = transparent
  for k in 0..4 {
    uv = lens.uv_of(inside + lap * vec2(F32(k % 2), F32(k / 2)))
    if 0 <= uv.x <= 1 and 0 <= uv.y <= 1 { sum += texture.sample(uv) }
  }

  sum
}

// `youth` falls from 1 to 0 as the ripples grow. Till then their contrast is turned up, to show
// them.
pub fn Densities.light_at(self, offset: Vec2, lens: Lens, youth: F32) -> Rgb {
  sharp = wrapped_sample(@sharp, offset, lens)
  soft = wrapped_sample(@soft, offset, lens)
  wide = wrapped_sample(@wide, offset, lens)

  // The sheet tears inside a cluster, so there the dots take over.
  crowding = smoothstep(2.5, 14, soft.g)
  gas = mix(mix(sharp.r, soft.r, 0.3), soft.g, crowding * 0.8)
  contrast = clamp(soft.r, 0.01, 2).pow(youth * 2.5)
  density = max(mix(gas, sharp.g, 0.2), 0) * contrast
  halo = violet.mix(gold, smoothstep(1, 6, wide.g))
    * (wide.g * wide.g / (wide.g + 9) * 0.42 * (1 - youth))
  light = color_of(mix(soft.r, soft.g, crowding) * contrast, youth) * density + halo
  night + light * edge_shade(offset)
}

// Past its edges space repeats, and the copies are dimmer.
fn edge_shade(offset: Vec2) -> F32 {
  beyond = offset.abs() - space_size / 2
  distance = max(beyond.x, beyond.y)
  mix(1, 0.06 + 0.3 * exp(beyond.max(Vec2.zero()).length() / -22), smoothstep(-0.5, 0.5, distance))
}

pub fn color_of(density: F32, youth: F32) -> Rgb {
  warmth = log2(max(density, 0.01))
  cold
    .mix(violet, smoothstep(0.4, 2.2, warmth))
    .mix(rose, smoothstep(2, 3.4, warmth))
    .mix(gold, smoothstep(3.2, 4.8, warmth))
    .mix(smoke.mix(ember, smoothstep(-0.5, 1.3, warmth)), smoothstep(0, 0.7, youth))
}

// Bright light fades gently to white, as it does on film.
pub fn exposed(light: Rgb) -> Rgb { light.map(amount => 1 - exp(-amount)) }

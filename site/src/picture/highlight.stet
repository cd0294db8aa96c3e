// Lights up a knot's specks wherever they are now, and the patch of the mist where they began.
import gpu
import graphics { RenderPass, Sampler, Texture }
import shading { Quad, Rgb, Vec2, fract, smoothstep, srgb }
import ../geometry/cells { space_size }
import ../rules/clusters { tint_count, unlit }
import ../rules/matter { speck_count }
import ../rules/space { columns }
import ./lens { Lens }

const tint_colors: [u32; tint_count] = [
  0x5cf2d0, 0xff7eb6, 0xffe066, 0x7db8ff, 0xff9a57, 0xb4f25c, 0xcf9bff,
]

pub fn hex_of(tint: u8) -> u32 { tint_colors[tint - 1] }

data LitSpeck { speck: u32, color: Rgb }

// Each speck began in a cell of its own, so `patch` has a pixel for each.
pub type Highlight { members: gpu.Buffer<LitSpeck>, patch: Texture }

pub fn Highlight.new(lit: [u8]) -> Highlight {
  var members = List<LitSpeck>(), pixels = List.filled(speck_count, u32(0))
  for speck, tint in lit {
    if tint == unlit { continue }
    color = srgb(hex_of(tint))
    members.push(LitSpeck { speck: u32(speck), color })
    pixels[speck] = color.opaque().to_packed()
  }

  Highlight {
    members: gpu.Buffer.of(members),
    patch: graphics.create_texture(pixels, columns, sampler: Sampler { mipmaps: false }),
  }
}

// The patch has a glowing rim, and a ghost of each speck. The ghosts fade as the specks return.
pub fn Highlight.draw_patch(self, edit pass: RenderPass, lens: Lens, youth: F32, opacity: F32) {
  patch = @patch
  pass.fill_with_alpha(:add, pixel => {
    place = lens.place_at(pixel.uv)
    seen = patch.sample(place / space_size)
    rim = smoothstep(0.16, 0, (seen.a - 0.45).abs())
    ghost = smoothstep(0.24, 0.1, (place.map(fract) - 0.5).length()) * (1 - youth.pow(0.08))
    inside = smoothstep(0.4, 0.55, seen.a) * (0.022 + ghost * 0.42)
    (seen.rgb() / max(seen.a, 0.01)).with_alpha((inside + rim * 0.22) * opacity)
  })
}

pub fn Highlight.draw_members(
  self,
  edit pass: RenderPass,
  offsets: gpu.Buffer<Vec2>,
  radius: F32,
  opacity: F32,
) {
  pass.draw_quads(
    @members,
    :alpha,
    member => Quad.square(offsets.items()[member.speck], radius),
    (pixel, member) => member.color.with_alpha(
      smoothstep(1, 0.55, (pixel.uv * 2 - 1).length()) * opacity
    ),
  )
}

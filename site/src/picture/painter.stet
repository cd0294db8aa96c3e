// Draws a frame. The painter owns all that's on the GPU, and can make it again from the snapshots.
import browser
import gpu
import graphics { Frame, Sampler, Texture }
import shading { Vec2, black, exp, transparent }
import ../geometry/cells { between }
import ../geometry/packing { unpack }
import ../history/snapshot { Snapshot }
import ../history/trace { Choice, Trace }
import ../mist/score { Dot }
import ../rules/matter { speck_count }
import ./glow { Densities }
import ./highlight { Highlight }
import ./lens { Lens }
import ./marks
import ./rings { Ring }
import ./specks

// What to draw. `time` falls between the ticks of `earlier` and `later`.
pub data Scene {
  lens: Lens,
  revision: Int,
  time: F64,
  earlier: Frozen<Snapshot>,
  later: Frozen<Snapshot>,
  rings: List<Ring>,
  scored_dots: List<Dot> = [],
  is_at_start: Bool = false,
  traced: Trace?,
  highlight_opacity: F32,
}

// `loaded` says which revision and ticks the two buffers of places have, so that each is sent only
// once.
pub type Painter {
  loaded: (Int, F64, F64)? = none,
  earlier: gpu.Buffer<u32>,
  later: gpu.Buffer<u32>,
  offsets: gpu.Buffer<Vec2>,
  highlighted: Choice? = none,
  highlight: Highlight? = none,
}

pub fn Painter.new() -> Painter {
  Painter {
    earlier: gpu.Buffer.filled_by(speck_count, _ => u32(0)),
    later: gpu.Buffer.filled_by(speck_count, _ => u32(0)),
    offsets: gpu.Buffer.filled_by(speck_count, _ => Vec2.zero()),
  }
}

pub fn Painter.draw(edit self, canvas: HTMLCanvasElement, scene: Scene) {
  @place_specks(scene)
  @load_highlight(scene.traced)
  var frame = Frame.new(canvas)
  (lens, opacity) = (scene.lens, scene.highlight_opacity)

  // The finest line is a little over a pixel wide, or more on a screen whose pixels are tiny.
  hairline = 1.3 * lens.size.y / F32(min(frame.height, 1100))
  dot_radius = max(hairline, 0.16)
  sharp = @draw_matter(edit frame, lens, dot_radius)
  densities = Densities(edit frame, sharp, lens)

  // The rest of the universe dims behind a highlight.
  (youth, exposure) = (exp(F32(scene.time) / -4.5), 1 - 0.5 * opacity)
  frame.render_to_screen(black, (edit pass) => {
    pass.camera = lens.camera()
    pass.fill(
      pixel => glow.exposed(densities.light_at(pixel.position_2d(), lens, youth) * exposure)
    )
    if @highlight is some(lit) {
      lit.draw_patch(edit pass, lens, youth, opacity)
      lit.draw_members(edit pass, @offsets, max(hairline, 0.24 + 0.12 * youth), opacity)
    }

    rings.draw(edit pass, scene.rings, lens, hairline)
    marks.draw(edit pass, scene.scored_dots, scene.is_at_start, lens, hairline)
  })
}

fn Painter.draw_matter(self, edit frame: Frame, lens: Lens, dot_radius: F32) -> Texture {
  frame.render_to_texture(
    frame.width,
    frame.height,
    transparent,
    format: :rg16_float,
    sampler: Sampler { repeats: false, most_mipmaps: 7 },
    (edit pass) => {
      pass.camera = lens.camera()
      specks.draw_sheet(edit pass, @offsets)
      specks.draw_dots(edit pass, @offsets, dot_radius)
    },
  )
}

fn Painter.load_highlight(edit self, traced: Trace?) {
  if @highlighted == traced?.choice { return }
  @highlighted = traced?.choice
  @highlight = traced.map(shown => Highlight(shown.origins.lit))
}

// Works out where each speck is between two ticks, as an offset from the lens's center.
fn Painter.place_specks(edit self, scene: Scene) {
  wanted = (scene.revision, scene.time.floor(), scene.time.ceil())
  if @loaded != wanted {
    @earlier = gpu.Buffer.of(scene.earlier.places)
    @later = gpu.Buffer.of(scene.later.places)
    @loaded = wanted
  }

  (lens, progress) = (scene.lens, F32(scene.time - scene.time.floor()))
  @offsets.each((speck, edit offset) => {
    (from, to) = (unpack(@earlier.items()[speck]), unpack(@later.items()[speck]))
    offset = lens.offset_of(between(from, to, progress))
  })
}

// The window and the controls over it, as the camera knows them.
import shading { clamp, vec2 }
import ../geometry/cells { space_size }
import ../picture/framing { zoom_to_fit }
import ../picture/screen { Screen }
import ./camera
import ./easel

pub const closest_zoom: F32 = 10

pub var screen = Screen { size: vec2(1280, 800) }

pub live aspect = @screen.aspect()
pub live farthest_zoom = zoom_to_fit(@aspect, space_size)

pub fn within_limits(zoom: F32) -> F32 { clamp(zoom, @farthest_zoom, closest_zoom) }

// A new size counts at once, but a control that has moved waits until no stroke is being drawn. A
// smudge changes the card's size, and that mustn't move the mist under the finger.
pub fn take_in(measured: Screen) {
  if measured.size != @screen.size {
    @screen = measured
    camera.follow_resize()
  } else if measured != @screen and not easel.is_drawing {
    @screen = measured
  }
}

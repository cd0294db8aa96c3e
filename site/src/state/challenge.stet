// The shape that the visitor is trying to grow, if any.
import shading { Vec2 }
import ../mist/shapes { Shape }
import ../physics/expansion { today }
import ./cosmos

pub var shape: Shape? = none

pub live outline: List<Vec2> = @shape?.outline() else []

// How much of the shape today's web covers, in percent.
pub live score: Int? = if @shape is some(aim) and cosmos.snapshots.get(today) is some(last) {
  aim.coverage(last.places)
} else {
  none
}

pub fn choose(new_shape: Shape?) { @shape = new_shape }

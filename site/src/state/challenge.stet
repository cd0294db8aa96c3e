// The shape that the visitor is trying to grow, if any.
import shading { Vec2 }
import ../mist/score { Score }
import ../mist/shapes { Shape }
import ../physics/expansion { today }
import ./cosmos

pub var shape: Shape? = none

pub live outline: List<Vec2> = @shape?.outline() else []

// Which of the shape's dots today's web covers.
pub live score: Score? = if @shape is some(aim) and cosmos.snapshots.get(today) is some(last) {
  Score(aim, last.places)
} else {
  none
}

pub fn choose(new_shape: Shape?) { @shape = new_shape }

// The shape that the visitor is trying to grow, if any, and the tries that they've made.
import shading { Vec2 }
import ../mist/score { Score }
import ../mist/shapes { Shape }
import ../mist/tries { Tries, Try }
import ../picture/thumbnail
import ./clock
import ./cosmos
import ./easel
import ./tour

pub var shape: Shape? = none
pub var tries = Tries()

pub live outline: List<Vec2> = @shape?.outline() else []

// Which of the shape's dots today's web covers.
pub live score: Score? = if @shape is some(aim) and cosmos.todays_web is some(web) {
  Score(aim, web.places)
} else {
  none
}

// A mist always scores just as it did in its try.
tested claim if @shape is some(aim) and @score is some(now) {
  @tries.listed.all(it => not it.is_of(aim, easel.mist) or it.score == now)
}

pub fn choose(new_shape: Shape?) { @shape = new_shape }

task make_try {
  run while clock.is_today and not tour.is_on and cosmos.todays_web is some(web)

  (some(aim), some(now)) = (@shape, @score) else return
  _ = @tries.note(aim, easel.mist, now, thumbnail.of(web.places))
}

pub fn bring_back(attempt: Try) {
  easel.restore(attempt.mist)
  @shape = attempt.shape
  clock.reset()
}

// The shape that the visitor is trying to grow, if any, and the tries that they've made.
import shading { Vec2 }
import ../mist/score { Dot, Score }
import ../mist/shapes { Shape }
import ../mist/tries { Tries, Try }
import ../picture/thumbnail
import ./clock
import ./cosmos
import ./easel
import ./tour

pub var shape: Shape? = none
pub var tries = Tries()

// The try that was last made, repeated or brought back.
var latest: Try? = none

pub live outline: List<Vec2> = @shape?.outline() else []

// Which of the shape's dots today's web covers.
pub live score: Score? = if @shape is some(chosen) and cosmos.todays_web is some(web) {
  Score(chosen, web.places)
} else {
  none
}

// The try whose marks belong on the mist. They'd mislead with another shape, ripples or gravity.
pub live lesson: Try? = if @latest is some(last)
    and last.shape == @shape
    and last.mist.seed == easel.mist.seed
    and last.gravity == easel.gravity {
  last
} else {
  none
}

// The dots that show as covered or missed. There are none while the dots are plain.
pub live scored_dots: List<Dot> = if clock.is_today {
  @score?.dots else []
} else if clock.is_at_start {
  @lesson?.score.dots else []
} else {
  []
}

// Under the same gravity, a mist always scores just as it did in its try.
tested claim if @shape is some(chosen) and @score is some(now) {
  @tries.listed.all(it => not it.is_of(chosen, easel.mist, easel.gravity) or it.score == now)
}

pub fn choose(new_shape: Shape?) { @shape = new_shape }

task make_try {
  run while clock.is_today and not tour.is_on and cosmos.todays_web is some(web)

  (some(chosen), some(now)) = (@shape, @score) else return
  @latest = @tries.note(chosen, easel.mist, easel.gravity, now, thumbnail.of(web.places))
}

pub fn bring_back(attempt: Try) {
  claim easel.mist == attempt.mist.value and @shape == attempt.shape
  claim easel.gravity == attempt.gravity
  claim clock.time == 0.0 and clock.goal == 0
  claim identical(@tries, old @tries)

  easel.restore(attempt.mist)
  easel.choose_gravity(attempt.gravity)
  (@shape, @latest) = (attempt.shape, attempt)
  clock.reset()
}

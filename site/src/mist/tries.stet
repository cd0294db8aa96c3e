// The visitor's tries at growing shapes: which of them are kept, and which are the best.
import ../physics/gravity { Gravity }
import ./mist { Mist }
import ./score { Score }
import ./shapes { Shape }

const most_tries = 6

// `picture` has the pixels of a thumbnail of what grew.
pub data Try {
  key number: Int,
  shape: Shape,
  mist: Frozen<Mist>,
  gravity: Gravity,
  score: Score,
  picture: Frozen<List<u8>>,
}

// `listed` has the oldest first. `made` counts the dropped ones too.
pub type Tries { pub readonly listed: List<Try> = [], made: Size = 0 }
  claim @listed.size <= 6
  claim every later in 0..@listed.size {
    1 <= @listed[later].number <= @made and every earlier in 0..later {
      @listed[earlier].number < @listed[later].number
        and not @listed[earlier].is_of(
          @listed[later].shape,
          @listed[later].mist,
          @listed[later].gravity,
        )
    }
  }

pub fn Tries.new() -> Tries { Tries {} }

pub fn Try.is_of(self, shape: Shape, mist: Mist, gravity: Gravity) -> Bool {
  @shape == shape and @mist.value == mist and @gravity == gravity
}

pub fn Try.is_best_of(self, all: [Try]) -> Bool {
  claim result == every other in all {
    other.shape != @shape
      or other.score.covered() < @score.covered()
      or (other.score.covered() == @score.covered() and other.number >= @number)
  }

  not all.any(other => other.beats(self))
}

fn Try.beats(self, other: Try) -> Bool {
  @shape == other.shape and (@score.covered(), -@number) > (other.score.covered(), -other.number)
}

// Lists a try, unless that shape, mist and gravity have one already. Either way, it returns theirs.
pub fn Tries.note(
  edit self,
  shape: Shape,
  mist: Mist,
  gravity: Gravity,
  score: Score,
  picture: List<u8>,
) -> Try {
  spec is_repeat = any before in old @listed { before.is_of(shape, mist, gravity) }
  spec all = old @listed + [result]
  claim result.is_of(shape, mist, gravity) and any kept in @listed { identical(kept, result) }
  claim if is_repeat { identical(self, old self) }
  claim if not is_repeat {
    @made == old @made + 1
      and result.number == @made
      and identical(result.score, score)
      and result.picture.value == picture
  }

  claim if not is_repeat and all.size <= 6 { identical(@listed, all) }
  claim if not is_repeat and all.size > 6 {
    any dropped in 0..all.size {
      identical(@listed, all[..dropped] + all[dropped + 1..])
        and not all[dropped].is_best_of(all)
        and every older in 0..dropped { all[older].is_best_of(all) }
    }
  }

  // A shape's best is never dropped.
  claim every before in old @listed {
    not before.is_best_of(all) or any kept in @listed { identical(kept, before) }
  }

  // A visitor never loses a try unless they keep one at that shape that's at least as good.
  claim every before in old @listed {
    any kept in @listed {
      kept.shape == before.shape and kept.score.covered() >= before.score.covered()
    }
  }

  if @listed.first_where(it => it.is_of(shape, mist, gravity)) is some(repeated) { return repeated }

  @made += 1
  newest = Try {
    number: @made,
    shape,
    mist: Frozen.of(mist),
    gravity,
    score,
    picture: Frozen.of(picture),
  }

  @listed.push(newest)
  if @listed.size > most_tries {
    oldest_beaten = @listed[..most_tries].find_where(it => not it.is_best_of(@listed))
      else panic("there are more shapes than places in the list")
    _ = @listed.remove(oldest_beaten)
  }

  newest
}

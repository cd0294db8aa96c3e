import shading { Vec2 }
import ./score { Dot }

fn score_of(covered: Int) -> Score {
  Score {
    dots: List.filled_by(9, k => Dot {
      place: Vec2.zero(),
      is_covered: k < covered,
      drift: Vec2.zero(),
    }),
  }
}

fn Tries.try_at(edit self, shape: Shape, seed: Int, covered: Int) -> ignorable Int {
  @note(shape, Mist { seed }, :ours, score_of(covered), []).number
}

fn Tries.numbers(self) -> List<Int> { @listed.map(it => it.number) }

fn Tries.bests(self) -> List<Int> {
  @listed.filter(it => it.is_best_of(@listed)).map(it => it.number)
}

test "the same mist and shape make no new try, but one cell's difference does" {
  var tries = Tries(), mist = Mist { seed: 1 }
  expect tries.try_at(:bow, 1, 3) == 1 and tries.try_at(:star, 1, 3) == 2
  expect tries.try_at(:bow, 1, 3) == 1 and tries.numbers() == [1, 2]
  mist.imprint.press(70_000, 1, 100)
  expect tries.note(:bow, mist, :ours, score_of(3), []).number == 3
}

test "each gravity makes a try of its own, and they compete to be the shape's best" {
  var tries = Tries()
  rounds: List<(Gravity, Int)> = [(:ours, 3), (:half, 5), (:double, 2), (:half, 5)]
  numbers = rounds.map(
    ((gravity, covered)) => tries.note(
      :bow,
      Mist { seed: 1 },
      gravity,
      score_of(covered),
      [],
    ).number
  )
  expect numbers == [1, 2, 3, 2] and tries.bests() == [2]
}

test "the earlier of two equal tries is the best, and outlasts the later" {
  var tries = Tries()
  for seed in 1..=9 { tries.try_at(:heart, seed, 4) }
  expect tries.numbers() == [1, 5, 6, 7, 8, 9] and tries.bests() == [1]

  // The second mist was dropped, so trying it again makes a try with a number of its own.
  expect tries.try_at(:heart, 2, 4) == 10
}

test "a seventh try can push out the one that was the best until then" {
  var tries = Tries()
  for seed, covered in [5, 1, 1, 1, 1, 1, 6] { tries.try_at(:heart, seed, covered) }
  expect tries.numbers() == [2, 3, 4, 5, 6, 7] and tries.bests() == [7]
}

type Few = Int where 0 <= it <= 3

test "each shape's best of all time is listed and marked" (steps: [(Shape, Few); 16]) {
  var tries = Tries(), records = Map<Shape, (Int, Int)>()
  for k, (shape, covered) in steps {
    expect tries.try_at(shape, k, covered) == k + 1
    if covered > (records.get(shape)?.0 else -1) { records[shape] = (covered, k + 1) }
    expect tries.bests() == records.values().map(it => it.1).sorted()
    expect tries.listed.size == min(k + 1, 6) and tries.numbers().last() == k + 1
  }
}

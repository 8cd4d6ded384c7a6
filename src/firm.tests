import random
import ./sample_levels { level_of }

// The firm ranges of these ranges at 0% and 100% sun.
fn firm_of(night: [(Int, Int)], noon: [(Int, Int)]) -> List<Text> {
  ranges([level_of(0.0, night), level_of(100.0, noon)]).map(
    firm => "{firm.low.end.kvar} at {firm.low.sun}% to {firm.high.end.kvar} at {firm.high.sun}%"
  )
}

test "the tightest end on each side sets the range, and the lowest level wins a tie" {
  expect firm_of([(-5, 9)], [(-8, 4)]) == ["-5 at 0% to 4 at 100%"]
  expect firm_of([(-5, 9)], [(-5, 9)]) == ["-5 at 0% to 9 at 0%"]
}

test "a firm range's ends may be equal, but may not cross" {
  expect firm_of([(-5, 2)], [(2, 4)]) == ["2 at 100% to 2 at 0%"]
  expect firm_of([(-5, 2)], [(3, 4)]) == []
}

test "nothing is firm if a level offers nothing" {
  expect firm_of([(-5, 2)], []) == [] and firm_of([], [(-5, 2)]) == [] and ranges([]) == []
}

test "a gap moves an end, splits the range or leaves none" {
  expect firm_of([(-5, 9)], [(-8, -7), (-3, 4)]) == ["-3 at 100% to 4 at 100%"]
  expect firm_of([(-5, 3)], [(-8, -1), (1, 4)])
    == ["-5 at 0% to -1 at 100%", "1 at 100% to 3 at 0%"]
  expect firm_of([(0, 0)], [(-8, -1), (1, 4)]) == []
}

test "a gap outside the range changes nothing, even if it reaches an end" {
  expect firm_of([(-9, -8), (-5, 4), (7, 9)], [(-5, 4)]) == ["-5 at 100% to 4 at 100%"]
}

const reach_kvar = 12

// The first and last of each run of requests that pass the test.
fn runs_where(passes: fn(Int) -> Bool) -> List<(Int, Int)> {
  var runs = List<(Int, Int)>()
  for kvar in -reach_kvar..=reach_kvar {
    if not passes(kvar) { continue }
    if edit runs.last() is some(run) and run.1 == kvar - 1 {
      run.1 = kvar
    } else {
      runs.push((kvar, kvar))
    }
  }

  runs
}

// The requests are few, so that ends often tie.
fn random_level(edit rng: random.Rng, sun: Sunshine) -> Capability {
  (low, high) = (rng.below(14) - reach_kvar, reach_kvar - rng.below(14))
  gaps = List.filled_by(rng.below(6), _ => rng.below(2 * reach_kvar + 1) - reach_kvar)
  level_of(sun, runs_where(kvar => low <= kvar <= high and not gaps.has(kvar)))
}

// A level whose outermost end is at `kvar` is named before one that only has a gap there.
fn plain_end(levels: [Capability], kvar: Int, side: Str) -> FirmEnd {
  var outermost = List<FirmEnd>(), at_gaps = List<FirmEnd>()
  for level in levels {
    inward = if side == "low" {
      level.ranges.map(range => range.low)
    } else {
      level.ranges.map(range => range.high).reversed()
    }

    for i, end in inward {
      if end.kvar != kvar { continue }
      firm_end = FirmEnd { sun: level.sun, end }
      if i == 0 { outermost.push(firm_end) } else { at_gaps.push(firm_end) }
    }
  }

  (outermost + at_gaps)[0]
}

test "on any map, the firm ranges agree with trying every kvar at every level" (seed: u64) {
  var rng = random.new(seed)
  for _ in 0..20 {
    levels = List.filled_by(1 + rng.below(5), i => random_level(edit rng, F64(25 * i)))
    runs = runs_where(
      kvar => levels.all(
        level => level.ranges.any(range => range.low.kvar <= kvar <= range.high.kvar)
      )
    )
    expect ranges(levels) == runs.map(((low, high)) => FirmRange {
      low: plain_end(levels, low, "low"),
      high: plain_end(levels, high, "high"),
    })
  }
}

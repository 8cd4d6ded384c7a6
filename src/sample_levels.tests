// Made-up levels of a map, for the tests of what's worked out or drawn from one.
import ./capability { Capability, End, Range }
import ./dispatch { Sunshine }

// Each end has a limit of its own, so that one can't be taken for another.
fn end_at(sun: Sunshine, kvar: Int, side: Str) -> End {
  End { kvar, export_mw: sun, given_up_mw: 0.0, loss_mw: 0.0, limits: [:current("{side} {sun}")] }
}

pub fn level_of(sun: Sunshine, ranges: [(Int, Int)]) -> Capability {
  Capability {
    sun,
    ranges: ranges.map(((low, high)) => Range {
      low: end_at(sun, low, "low"),
      high: end_at(sun, high, "high"),
    }),
    obstacles: [],
  }
}

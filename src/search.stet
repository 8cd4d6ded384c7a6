// Finds the total of MW or Mvar at which the grid's meter shows what's wanted. The error at the
// meter rises about as fast as the total does, and it's none where the flow doesn't converge.

// Far finer than anything that's printed.
pub const precision = 1e-8

// Beside a collapse or a peak, the search gives up if the error would have to rise faster than
// this.
const steepest = 16.0

// Rounding in the flow can keep the error above `precision`, however narrow the bracket.
const narrowest = 1e-12

// A peak that's closer than this to the high end is too low to matter.
const nearest_peak = 1e-4

const golden_section = 0.381966

pub data Sample { at: F64, error: F64 }

// Returns the sample that came closest to where the error rises through 0, which may not be close.
// `at_low` and `at_high` are the errors at the ends, if they're known.
pub fn first_root(
  low: F64,
  high: F64,
  at_low: F64?,
  at_high: F64?,
  error_at: fn(F64) -> F64?,
) -> Sample? {
  var bracket = Bracket { low, high }
  if at_low is some(error) { bracket.record(low, error) }
  if at_high is some(error) {
    top = climb(low, Sample { at: high, error }, error_at)
    bracket.record(top.at, top.error)
    if top.error < 0.0 { return bracket.closest.first() }
  }

  while bracket.next() is some(at) { bracket.record(at, error_at(at)) }
  bracket.closest.first()
}

// An error that's short of 0 at the high end may have peaked on the way there. This is a golden
// section search for the peak, which stops as soon as it reaches 0.
fn climb(start: F64, end: Sample, error_at: fn(F64) -> F64?) -> Sample {
  var low = start, high = end.at, top = end
  var at = high - min(nearest_peak, golden_section * (high - low))
  while precision < -top.error < steepest * (high - low) {
    if error_at(at) is some(error) and error > top.error {
      if at < top.at { high = top.at } else { low = top.at }
      top = Sample { at, error }
    } else if at < top.at {
      low = at
    } else {
      high = at
    }

    far = if top.at - low > high - top.at { low } else { high }
    at = top.at + golden_section * (far - top.at)
    if at == top.at { break }
  }

  top
}

// The secant method, which bisects whenever that stalls.
type Bracket {
  low: F64,
  high: F64,
  closest: List<Sample> = [],  // With the smallest error first.
  failed: List<F64> = [],
  should_bisect: Bool = false,
}

fn Bracket.has_tried(self, at: F64) -> Bool {
  @failed.has(at) or @closest.any(sample => sample.at == at)
}

fn Bracket.next(self) -> F64? {
  best = @closest.first() else return if @has_tried(@low) { none } else { @low }
  width = @high - @low
  is_beside_collapse = @failed.has(@low) or @failed.has(@high)
  if best.error.abs() <= precision or width <= narrowest { return none }
  if is_beside_collapse and best.error.abs() > steepest * width { return none }

  slope = @closest.get(1).map(other => (best.error - other.error) / (best.at - other.at)) else 1.0
  secant = (best.at - best.error / slope).clamp(@low, @high)
  at = if @should_bisect or @has_tried(secant) { @low + width / 2.0 } else { secant }
  if @has_tried(at) { none } else { at }
}

fn Bracket.record(edit self, at: F64, outcome: F64?) {
  best = @closest.first()
  error = outcome else {
    // Whatever lies beyond a collapse is out of reach.
    @failed.push(at)
    if best is some(sample) and at < sample.at { @low = at } else { @high = at }
    return
  }

  if error > 0.0 { @high = at } else { @low = at }
  has_stalled = @closest.size >= 2 and error.abs() > @closest[0].error.abs() / 2.0
  @should_bisect = has_stalled and not @should_bisect
  @closest.push(Sample { at, error })
  @closest.sort_by(sample => sample.error.abs())
}

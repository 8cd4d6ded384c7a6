// Finds the total of MW or Mvar at which the grid's meter shows what's wanted. The error at the
// meter rises about as fast as the total does, and it's none where the flow doesn't converge.

// Far finer than anything that's printed.
pub const precision = 1e-8

// Beside a collapse or a peak, the search gives up if the error would have to rise faster than
// this.
const steepest = 16.0

// Rounding in the flow can keep the error above `precision`, however narrow the bracket.
const narrowest = 1e-12

// The shortest step toward the high end, in a walk that looks for peaks.
const nearest_peak = 1e-4

// A search takes tens of samples, and a few hundred narrow any bracket down to rounding.
const max_samples = 500

const golden_section = 0.381966

pub data Sample { at: F64, error: F64 }

// Returns the sample that came closest to where the error rises through 0, which may not be close.
// `at_high` is the error at that end, if it's known.
pub fn root(low: F64, high: F64, at_high: F64?, error_at: fn(F64) -> F64?) -> Sample? {
  var bracket = Bracket { low, high }
  if at_high is some(error) {
    // If the error is short of 0 at that end, it may have peaked on the way there.
    top = climb(low, high, Sample { at: high, error }, error_at)
    bracket.record(top.at, top.error)
    if top.error < 0.0 { return top }
  }

  bracket.close_in(error_at)
}

// As `root`, for the first of several above `start`. The error may peak and fall again, as the
// inverters' MW drop ever faster toward the high end. So this walks up to that end in ever shorter
// steps, and climbs each peak that it passes.
pub fn first_root(start: Sample, high: F64, error_at: fn(F64) -> F64?) -> Sample? {
  var bracket = Bracket { low: start.at, high }, gap = high - start.at
  var before = start, last = start
  bracket.record(start.at, start.error)

  for _ in 0..max_samples {
    if not (last.error < 0.0 and last.at < high) { break }

    is_hopeless = -last.error > steepest * gap
    gap = if is_hopeless or gap <= nearest_peak { 0.0 } else { gap / 4.0 }
    at = high - gap
    outcome = error_at(at)

    if outcome is some(error) and error < last.error and before.error <= last.error {
      peak = climb(before.at, at, last, error_at)
      if peak.error > 0.0 { return root(before.at, peak.at, peak.error, error_at) }
      bracket.record(peak.at, peak.error)
    }

    bracket.record(at, outcome)
    before = last
    last = Sample { at, error: outcome else break }
  }

  bracket.close_in(error_at)
}

// A golden section search for the peak near `start`, which stops as soon as the error passes 0.
fn climb(from: F64, to: F64, start: Sample, error_at: fn(F64) -> F64?) -> Sample {
  var low = from, high = to, top = start
  for _ in 0..max_samples {
    if not (0.0 <= -top.error < steepest * (high - low)) { break }

    far = if top.at - low > high - top.at { low } else { high }
    at = top.at + golden_section * (far - top.at)
    if at == top.at { break }

    if error_at(at) is some(error) and error > top.error {
      if at < top.at { high = top.at } else { low = top.at }
      top = Sample { at, error }
    } else if at < top.at {
      low = at
    } else {
      high = at
    }
  }

  top
}

// The secant method, which bisects whenever that stalls.
type Bracket {
  low: F64,
  high: F64,
  closest: List<Sample> = [],  // With the smallest error first.
  failed: List<F64> = [],
  should_bisect: Bool = false,
}

fn Bracket.close_in(edit self, error_at: fn(F64) -> F64?) -> Sample? {
  for _ in 0..max_samples {
    at = @next() else break
    @record(at, error_at(at))
  }

  @closest.first()
}

fn Bracket.has_tried(self, at: F64) -> Bool {
  @failed.has(at) or @closest.any(sample => sample.at == at)
}

fn Bracket.next(self) -> F64? {
  best = @closest.first() else return if @has_tried(@low) { none } else { @low }
  width = @high - @low
  is_beside_collapse = @failed.has(@low) or @failed.has(@high)
  if best.error.abs() <= precision or width <= narrowest { return none }
  if is_beside_collapse and best.error.abs() > steepest * width { return none }

  // A peak may be a sample that was already recorded, and one sample twice has no slope.
  second = @closest.first_where(other => other.at != best.at)
  slope = second.map(other => (best.error - other.error) / (best.at - other.at)) else 1.0
  secant = (best.at - best.error / slope).clamp(@low, @high)
  at = if @should_bisect or @has_tried(secant) { @low + width / 2.0 } else { secant }
  if @has_tried(at) { none } else { at }
}

fn Bracket.record(edit self, at: F64, outcome: F64?) {
  error = outcome else {
    // Whatever lies beyond a collapse is out of reach.
    @failed.push(at)
    if @closest.first() is some(best) and at > best.at { @high = at } else { @low = at }
    return
  }

  if error > 0.0 { @high = at } else { @low = at }
  has_stalled = @closest.size >= 2 and error.abs() > @closest[0].error.abs() / 2.0
  @should_bisect = has_stalled and not @should_bisect
  @closest.push(Sample { at, error })
  @closest.sort_by(sample => sample.error.abs())
}

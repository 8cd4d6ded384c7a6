// Searches for the reactive power that can be offered at one level of sunshine.
//
// It needn't be one interval. Just before a tap steps, a voltage may be out of bounds or the tap
// may hunt, with good points on both sides. So the search starts from evenly spaced requests, and
// bisects between any two neighbors that behave differently, or whose trend comes close to a bound,
// until they're one kvar apart.
import ./dispatch { Sunshine }
import ./limits { Limit }
import ./network { Network }
import ./point
import ./trend { Reading }

const samples_per_direction = 32

// The first and last requests are more than any farm has, so that every range has two ends.
const unreachable_kvar = 1 << 60

// One end of a range, and what refuses the next kvar beyond it.
pub data End { kvar: Int, export_mw: F64, given_up_mw: F64, loss_mw: F64, limits: List<Limit> }

pub data Range { low: End, high: End }

pub data Capability {
  sun: Sunshine,
  ranges: List<Range>,     // In rising order, with a gap between each and the next.
  obstacles: List<Limit>,  // If there are no ranges, why not.
}

// What became of one request.
type Trial {
  kvar: Int,
  route: List<List<Int>>,
  verdict: Verdict,
  // If the taps settled. It's large, so it's dropped once the search has passed.
  reading: Reading?,
}

type Verdict = offered(export_mw: F64, given_up_mw: F64, loss_mw: F64) | refused(List<Limit>)

// The end's own request is offered, and the next one outward is refused by the limits it names.
spec fn is_exact(end: End, outward: Int, circuit: Network, sun: Sunshine) -> Bool {
  is_offered(circuit, sun, end.kvar) and is_refused(circuit, sun, end.kvar + outward, end.limits)
}

spec fn is_offered(circuit: Network, sun: Sunshine, kvar: Int) -> Bool {
  point.operate(circuit, sun, kvar) is :offered(_)
}

spec fn is_refused(circuit: Network, sun: Sunshine, kvar: Int, by_limits: [Limit]) -> Bool {
  not is_offered(circuit, sun, kvar)
    and point.operate(circuit, sun, kvar).limits(circuit) == by_limits
}

pub spec fn is_shown(ranges: [Range], kvar: Int) -> Bool {
  any range in ranges { range.low.kvar <= kvar <= range.high.kvar }
}

// They're just over a 32nd of the inverters' kVA apart. The figures are written out, so that the
// search's own constant can't thin them.
spec fn promised_requests(circuit: Network) -> [Int] {
  spacing = 1 + ((total_kva(circuit) / 32.0).floor().to_int() else 0)
  range_list(0, 65).map(i => (i - 32) * spacing)
}

pub fn Capability.new(circuit: Network, sun: Sunshine) -> Capability {
  claim terminates
  claim every range in result.ranges {
    is_exact(range.low, -1, circuit, sun) and is_exact(range.high, 1, circuit, sun)
  }

  // The map is right about 65 evenly spaced requests.
  claim every kvar: Int {
    if promised_requests(circuit).has(kvar) {
      is_shown(result.ranges, kvar) == is_offered(circuit, sun, kvar)
    }
  }

  trials = survey(circuit, sun)
  ranges = ranges_of(trials)
  Capability { sun, obstacles: if ranges.is_empty() { obstacles_in(trials) } else { [] }, ranges }
}

spec fn is_faithful(trial: Trial, circuit: Network, sun: Sunshine) -> Bool {
  match trial.verdict {
    :offered(_, _, _) => is_offered(circuit, sun, trial.kvar)
    :refused(found) => is_refused(circuit, sun, trial.kvar, found)
  }
}

fn Trial.new(circuit: Network, sun: Sunshine, kvar: Int) -> Trial {
  claim result.kvar == kvar and is_faithful(result, circuit, sun)

  point.Journey { route, seen, outcome } = point.follow(circuit, sun, kvar)
  Trial {
    kvar,
    route,
    verdict: if outcome is :offered(solved) {
      :offered(solved.export.re, solved.given_up_mw(), solved.total_loss(circuit).re)
    } else {
      :refused(outcome.limits(circuit))
    },
    reading: match outcome {
      :offered(solved) | :refused(solved, _) => Reading(circuit, solved, seen)
      :hunting(_) | :diverged => none
    },
  }
}

fn Trial.is_offered(self) -> Bool { @verdict is :offered(_, _, _) }

fn Trial.limits(self) -> [Limit] {
  if @verdict is :refused(found) { found } else { [] }
}

fn halfway(circuit: Network, sun: Sunshine, low_kvar: Int, high_kvar: Int) -> Trial {
  require low_kvar < high_kvar - 1

  Trial(circuit, sun, low_kvar + (high_kvar - low_kvar) / 2)
}

fn Trial.touches(self, next: Trial) -> Bool { next.kvar == @kvar + 1 }

// Whether the taps took the same route in two trials, and they were both offered or share a limit.
// Resting in the same place isn't enough. Taps that got there by two routes may take a third in
// between, which ends elsewhere.
fn Trial.is_like(self, other: Trial) -> Bool {
  if @route != other.route { return false }
  if @is_offered() { other.is_offered() } else { @limits().any(limit => other.limits().has(limit)) }
}

// What the trend from `outer` to `near` says of the way on to `far`, if it says anything.
fn steadiness(outer: read Trial?, near: Trial, far: Trial) -> Bool? {
  third = try outer
  if third.route != near.route { return none }

  first = try third.reading
  second = try near.reading
  if first.coincides_with(second) { none } else { trend.is_steady(first, second, try far.reading) }
}

// Whether the requests between two like trials can be taken to end as they did, given the next
// trial on each side.
fn is_uneventful(before: read Trial?, below: Trial, above: Trial, after: read Trial?) -> Bool {
  low = below.reading else return true
  if above.reading is some(high) and high.coincides_with(low) { return true }

  opinions = [steadiness(before, below, above), steadiness(after, above, below)]
  opinions.has(true) and not opinions.has(false)
}

fn total_kva(circuit: Network) -> F64 {
  1000.0 * circuit.inverters.sum(inverter => F64(inverter.mva))
}

fn first_requests(circuit: Network) -> List<Int> {
  claim result == promised_requests(circuit)

  spacing = 1
    + ((total_kva(circuit) / F64(samples_per_direction)).floor().to_int()
      else panic("ratings are bounded"))
  List.filled_by(2 * samples_per_direction + 1, i => (i - samples_per_direction) * spacing)
}

// Wherever the verdict changes, the requests are one kvar apart.
spec fn has_sharp_ends(trials: [Trial]) -> Bool {
  every i in 1..trials.size {
    trials[i].is_offered() == trials[i - 1].is_offered() or trials[i].kvar == trials[i - 1].kvar + 1
  }
}

spec fn is_rising(trials: [Trial]) -> Bool {
  every j in 0..trials.size {
    every i in 0..j { trials[i].kvar < trials[j].kvar }
  }
}

spec fn has_tried(trials: [Trial], kvar: Int) -> Bool {
  any trial in trials { trial.kvar == kvar }
}

// The pending trials are taken from the end of their list.
spec fn next_kvar(pending: [Trial], skipped: Int) -> Int {
  trial = pending.get(pending.size - 1 - skipped) else return unreachable_kvar
  trial.kvar
}

fn survey(circuit: Network, sun: Sunshine) -> List<Trial> {
  claim every trial in result { is_faithful(trial, circuit, sun) }
  claim has_sharp_ends(result)
  claim is_rising(result)
  claim every kvar in promised_requests(circuit) { has_tried(result, kvar) }

  var done: List<Trial> = [Trial(circuit, sun, -unreachable_kvar)]
  var pending: List<Trial> = [Trial(circuit, sun, unreachable_kvar)]
  requests = first_requests(circuit)
  for i, kvar in reverse requests {
    invariant every later in i..requests.size { has_tried(pending, requests[later]) }

    pending.push(Trial(circuit, sun, kvar))
  }

  while pending.pop() is some(above) {
    invariant every trial in pending { is_faithful(trial, circuit, sun) }
    invariant every kvar in requests { has_tried(done, kvar) or has_tried(pending, kvar) }

    // Each round passes a trial, or narrows the gap before or after the next one.
    decreases (
      Int.max_value() - done[done.size - 1].kvar,
      next_kvar(pending, 0) - done[done.size - 1].kvar,
      next_kvar(pending, 1) - next_kvar(pending, 0),
    )

    below = done[done.size - 1]

    // A trend needs a like trial on each side, so the search keeps one step ahead.
    if pending.last() is some(after) and not above.touches(after) and not above.is_like(after) {
      pending.push(halfway(circuit, sun, above.kvar, after.kvar))
      pending.push(above)
    } else if below.touches(above)
        or (below.is_like(above)
          and is_uneventful(done.get(done.size - 2), below, above, pending.last())) {
      record(edit done, above)
    } else {
      middle = halfway(circuit, sun, below.kvar, above.kvar)
      pending.push(above)
      pending.push(middle)
    }
  }

  done
}

// Adds a trial, and drops the reading that no trend will need again.
fn record(edit done: List<Trial>, take trial: Trial) {
  require done.last() is some(last) and last.kvar < trial.kvar
  claim done.size == (old done).size + 1 and identical(done[done.size - 1], old trial)
  claim every i, before in old done {
    done[i].kvar == before.kvar and identical(done[i].verdict, before.verdict)
  }

  if done.size >= 2 { done[done.size - 2].reading = none }
  done.push(trial)
}

// Each run of trials that were offered is a range.
fn ranges_of(trials: [Trial]) -> List<Range> {
  require trials.last() is some(beyond) and not beyond.is_offered()
  claim if is_rising(trials) {
    every trial in trials { is_shown(result, trial.kvar) == trial.is_offered() }
  }

  offered_runs(trials).map(((first, last)) => Range {
    low: End.between(trials[first], trials[first - 1]),
    high: End.between(trials[last], trials[last + 1]),
  })
}

spec fn is_run(trials: [Trial], first: Int, last: Int) -> Bool {
  0 <= first <= last < trials.size - 1
    and (first == 0 or not trials[first - 1].is_offered())
    and not trials[last + 1].is_offered()
    and every i in first..=last { trials[i].is_offered() }
}

// The first and last index of each run.
fn offered_runs(trials: [Trial]) -> List<(Int, Int)> {
  claim every run in result { is_run(trials, run.0, run.1) }
  claim if trials.last() is some(beyond) and not beyond.is_offered() {
    every i, trial in trials {
      if trial.is_offered() {
        any run in result { run.0 <= i <= run.1 }
      }
    }
  }

  var runs = List<(Int, Int)>(), first = 0
  for i, trial in trials {
    invariant 0 <= first <= i and (first == 0 or not trials[first - 1].is_offered())
    invariant every k in 0..first {
      if trials[k].is_offered() {
        any run in runs { run.0 <= k <= run.1 }
      }
    }

    if trial.is_offered() { continue }
    if first < i { runs.push((first, i - 1)) }
    first = i + 1
  }

  runs
}

fn End.between(inside: Trial, outside: Trial) -> End {
  :offered(export_mw, given_up_mw, loss_mw) =
    inside.verdict else panic("a range's ends are offered")
  End { kvar: inside.kvar, export_mw, given_up_mw, loss_mw, limits: outside.limits() }
}

// Why nothing is offered. Asking for too much always runs the inverters out or collapses the
// voltage, so those only count if no request was delivered at all.
fn obstacles_in(trials: [Trial]) -> List<Limit> {
  delivered = trials.filter(trial => trial.limits().all(limit => limit.is_breach()))
  var found = decisive_limits(if delivered.is_empty() { trials } else { delivered[..] })
  for trial in trials {
    for limit in trial.limits() {
      if limit is :hunting(_) { found.push_unique(limit) }
    }
  }

  found
}

// The limits that all of these trials meet. If there are none, then clearing one only meets
// another, so it's those of the trials that meet the fewest.
fn decisive_limits(trials: [Trial]) -> List<Limit> {
  var counts = Map<Limit, Int>()
  for trial in trials {
    for limit in trial.limits() { counts.increment(limit) }
  }

  counts.retain((_, count) => count == trials.size)
  if counts.size > 0 { return counts.keys() }

  fewest = trials.map(trial => trial.limits().size).min()
  var found = Set<Limit>()
  for trial in trials {
    if trial.limits().size == fewest { found.extend(trial.limits()) }
  }

  found.keys()
}

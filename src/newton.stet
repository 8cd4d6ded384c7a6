// Newton's method, with the taps standing still. `solve_fixed` finds the voltages for given outputs
// of the inverters. `solve` has one more unknown, their total Mvar, and one more equation, the
// request. Both start from unloaded.stet's voltages, and take their steps by jacobian.stet.
import math
import ./complex { Complex }
import ./dispatch { Ceiling, Output, Sunshine }
import ./flow { Flow }
import ./jacobian { Jacobian }
import ./network { Network }
import ./unloaded

// It takes about five. One that's still moving after this many has no solution nearby.
const max_iterations = 40

// Each step squares the error, so after one as small as this, only rounding is left.
const final_step_pu = 1e-6
const final_step_mvar = 1e-5

// Close to voltage collapse, more from the inverters can mean less at the grid. Taking the response
// to be at least this keeps the step bounded, and aimed the way that a real controller would push.
const least_response = 0.1

// Finds the flow that delivers `request_mvar` to the grid, or else the one in which the inverters
// have all run out. Returns none if it doesn't converge, or strays past a collapse.
//
// It always starts from the same voltages, so the same taps always give the same answer. That's why
// taps that come back to earlier positions are sure to go round again.
pub fn solve(
  circuit: Network,
  positions: [Int],
  sun: Sunshine,
  request_mvar: F64,
  ceiling: Ceiling = dispatch.no_ceiling,
) -> Flow? {
  claim if result is some(solved) {
    solved.is_balanced(circuit) and solved.positions == positions
  }

  claim if result is some(solved) {
    dispatch.all_respect_limits(solved.outputs, circuit.inverters, sun)
  }

  claim if result is some(solved) and ceiling == dispatch.no_ceiling {
    dispatch.give_up_nothing(solved.outputs, circuit.inverters, sun)
  }

  least_mvar = -dispatch.total_headroom(circuit.inverters, sun, :absorb, ceiling)
  most_mvar = dispatch.total_headroom(circuit.inverters, sun, :supply, ceiling)
  var voltages = try unloaded.voltages(circuit, positions)
  var outputs = dispatch.share(circuit.inverters, sun, 0.0, ceiling)
  var total_mvar = 0.0, has_stopped = false

  for _ in 0..max_iterations {
    guess = Flow(circuit, positions, voltages, outputs)
    if has_stopped and guess.is_converged() { return guess }

    // The inverters are asked for all that's wanted. What they can give may be 0, which wouldn't
    // tell them which way they're held.
    step = try Step.toward(circuit, guess, request_mvar)
    asked_mvar = total_mvar + step.wanted_mvar
    outputs = dispatch.share(circuit.inverters, sun, asked_mvar, ceiling)
    next_mvar = asked_mvar.clamp(least_mvar, most_mvar)
    added_mvar = next_mvar - total_mvar
    total_mvar = next_mvar

    changes = step.changes(circuit, guess.outputs, outputs, added_mvar)
    has_stopped = (try advance(edit voltages, changes)) and added_mvar.abs() <= final_step_mvar
  }

  none
}

// Finds the flow in which the inverters deliver these outputs, whatever reaches the grid.
pub fn solve_fixed(circuit: Network, positions: [Int], outputs: List<Output>) -> Flow? {
  claim if result is some(solved) {
    solved.is_balanced(circuit)
      and solved.positions == positions
      and identical(solved.outputs, outputs)
  }

  var voltages = try unloaded.voltages(circuit, positions), has_stopped = false
  for _ in 0..max_iterations {
    guess = Flow(circuit, positions, voltages, outputs)
    if has_stopped and guess.is_converged() { return guess }

    linearized = try Jacobian.at(circuit, guess)
    has_stopped = try advance(edit voltages, linearized.changes_for(guess.mismatches))
  }

  none
}

// Returns whether the voltages have stopped moving, or none if they have run away.
fn advance(edit voltages: List<Complex>, changes: [Complex]) -> Bool? {
  var has_stopped = true
  for bus in 0..voltages.size {
    // Changing the magnitude and the angle separately holds up far better on a weak grid than
    // adding the step does.
    change = changes[bus] / voltages[bus]
    if not (change.re > -1.0 and change.im.abs() < math.pi) { return none }
    voltages[bus] *= Complex.polar(1.0 + change.re, change.im)
    if change.magnitude() > final_step_pu { has_stopped = false }
  }

  has_stopped
}

// One step of `solve`. It's in parts, since the inverters may not have all the Mvar that it wants.
type Step {
  linearized: Jacobian,
  to_balance: List<Complex>,  // The voltage changes that clear the mismatches.
  per_mvar: List<Complex>,    // The further changes for each Mvar that the free inverters add.
  wanted_mvar: F64,           // What they would have to add to meet the request.
}

// Returns none if the guess is at or past a collapse.
fn Step.toward(circuit: Network, guess: Flow, request_mvar: F64) -> Step? {
  linearized = try Jacobian.at(circuit, guess)
  next_mvar = spread_of_next_mvar(circuit, guess)
  to_balance = linearized.changes_for(guess.mismatches)
  per_mvar = linearized.changes_for(next_mvar)

  shortfall = request_mvar - guess.export.im + linearized.mvar_drawn(to_balance)
  response = next_mvar[circuit.source.bus].im - linearized.mvar_drawn(per_mvar)
  Step { linearized, to_balance, per_mvar, wanted_mvar: shortfall / max(response, least_response) }
}

// Where one more Mvar would enter the network. If every inverter is held, they can only come back,
// so it's spread over them all, and the next iteration learns which ones did.
fn spread_of_next_mvar(circuit: Network, guess: Flow) -> List<Complex> {
  are_all_held = guess.outputs.all(output => output.hold is not none)
  var spread = List.filled(circuit.buses.size, complex.zero), total_mva = 0.0
  for i, inverter in circuit.inverters {
    if are_all_held or guess.outputs[i].hold is none {
      spread[circuit.inverter_buses[i]].im += inverter.mva
      total_mva += inverter.mva
    }
  }

  if circuit.inverters.is_empty() { spread } else { spread.map(share => share / total_mva) }
}

// The voltage changes for the inverters to go from `before` to `after`, which adds `added_mvar`.
//
// This keeps a step from collapsing a small inverter's bus with Mvar that it never makes. It can't
// help if the total that's asked for really does collapse that bus. Then `solve` gives up, and the
// controller turns to `spare_room_by_search`. That slow search would also hide a mistake here, so
// only the tests that call `solve` directly can notice one.
fn Step.changes(
  self,
  circuit: Network,
  before: [Output],
  after: [Output],
  added_mvar: F64,
) -> List<Complex> {
  // This is the usual case, and it saves solving the equations again.
  if are_held_alike(before, after) {
    return List.filled_by(@to_balance.size, bus => @to_balance[bus] + @per_mvar[bus] * added_mvar)
  }

  // The Mvar have to enter where they're really made. If only a small inverter was free, `per_mvar`
  // would push a large one's through its bus, and collapse it.
  var added = List.filled(circuit.buses.size, complex.zero)
  for i, bus in circuit.inverter_buses { added[bus].im += after[i].mvar - before[i].mvar }
  var changes = @linearized.changes_for(added)
  for bus, change in @to_balance { changes[bus] += change }
  changes
}

// Whether the same inverters are free, and the rest stay where they were held.
fn are_held_alike(before: [Output], after: [Output]) -> Bool {
  for i, output in before {
    if output.hold != after[i].hold { return false }
    if output.hold is not none and output.mvar != after[i].mvar { return false }
  }

  true
}

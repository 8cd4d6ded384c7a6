// The plant controller, with the taps standing still. It works in three layers, and each calls the
// next one many times.
//
// `settle` chooses where the Mvar come from.
//   1. The inverters' spare room follows the request. Without priority, that's all that is tried.
//   2. If the room runs out, `raised_from` gives up MW for more. If that finds nothing,
//      `freed_by_ceiling` tries the room that a lower ceiling frees.
//   3. If step 1 found no flow at all, `raised_from_collapse` is tried in place of step 2.
//
// `within_limit` chooses the ceiling on the MW. It tries the flow with no ceiling, and if that
// collapses or exports too much, `at_limit` searches for one.
//
// `under_ceiling` finds one flow. For spare room it tries Newton's method, and then
// `spare_room_by_search`.
//
// When a lower layer finds no flow, the search above takes that for a collapse, and steps back. The
// answer is "no convergence" only when the last thing that `settle` tries finds none.
import ./dispatch { Ceiling, Direction, Sunshine }
import ./flow { Flow }
import ./network { Network }
import ./newton
import ./search { Sample }
import ./tolerance

// What stays the same while the controller settles.
type Plant { circuit: read Network, positions: [Int], sun: Sunshine, request_mvar: F64 }

// Where the Mvar come from: spare room that follows the request, or a total that has priority.
type Mode = spare_room | priority(Direction, total_mvar: F64)

// The way that the Mvar have to move, from this flow to the request.
fn Plant.direction_from(self, solved: Flow) -> Direction {
  dispatch.direction_of(@request_mvar - solved.export.im)
}

// The Mvar that reach the grid beyond the request, in this direction.
fn Plant.surplus(self, solved: Flow, direction: Direction) -> F64 {
  direction.sign * (solved.export.im - @request_mvar)
}

// Half a kW is written out in these two rules, so that the code's own tolerance can't loosen them.
pub spec fn keeps_limit(circuit: Network, solved: Flow) -> Bool {
  limit_mw = circuit.max_export_mw else return true
  solved.export.re - limit_mw <= 0.0005
}

// MW are given up only at the export limit, or under priority once no inverter has room to spare.
pub spec fn wastes_nothing(circuit: Network, sun: Sunshine, solved: Flow) -> Bool {
  dispatch.give_up_nothing(solved.outputs, circuit.inverters, sun)
    or (circuit.max_export_mw is some(limit_mw) and (solved.export.re - limit_mw).abs() <= 0.0005)
    or (circuit.has_reactive_priority
      and (dispatch.have_no_room(solved.outputs, circuit.inverters, sun, :supply)
        or dispatch.have_no_room(solved.outputs, circuit.inverters, sun, :absorb)))
}

spec fn Plant.is_lawful(self, solved: Flow) -> Bool {
  solved.is_balanced(@circuit)
    and solved.positions == @positions
    and dispatch.all_respect_limits(solved.outputs, @circuit.inverters, @sun)
}

spec fn Plant.is_sound(self, solved: Flow) -> Bool {
  @is_lawful(solved) and keeps_limit(@circuit, solved) and wastes_nothing(@circuit, @sun, solved)
}

// --- Where the Mvar come from ---

// Finds the flow that keeps the export limit and delivers `request_mvar`, or else the one in which
// the inverters have all run out. Returns none if it doesn't converge. The same taps always give
// the same answer.
pub fn settle(circuit: Network, positions: [Int], sun: Sunshine, request_mvar: F64) -> Flow? {
  claim if result is some(solved) {
    solved.is_balanced(circuit)
      and solved.positions == positions
      and dispatch.all_respect_limits(solved.outputs, circuit.inverters, sun)
  }

  claim if result is some(solved) {
    keeps_limit(circuit, solved) and wastes_nothing(circuit, sun, solved)
  }

  plant = Plant { circuit, positions, sun, request_mvar }
  with_spare_room = plant.within_limit(:spare_room)
  if not circuit.has_reactive_priority { return with_spare_room }

  match with_spare_room {
    some(solved) if not plant.needs_raising(solved) => solved
    some(spent) => plant.raised_from(spent) else plant.freed_by_ceiling()
    none => plant.raised_from_collapse()
  }
}

// Whether the flow falls short of the request, with no spare room left to close the gap.
fn Plant.needs_raising(self, solved: Flow) -> Bool {
  direction = @direction_from(solved)
  @surplus(solved, direction) < -search.precision
    and dispatch.have_run_out(@circuit.inverters, solved.outputs, @sun, direction)
}

// Gives up just enough MW to meet the request, from a flow in which the spare room has run out.
fn Plant.raised_from(self, spent: Flow) -> Flow? {
  direction = @direction_from(spent)
  spare_mvar = direction.sign * spent.outputs.sum(output => output.mvar)
  start = Sample { at: spare_mvar, error: @surplus(spent, direction) }
  found = search.first_root(start, @utmost_mvar(direction), mvar => @surplus_at(direction, mvar))
  @met_or_utmost(direction, try found)
}

// Mvar that cut the losses can lift the export to its limit, where the ceiling then jumps past the
// request. The room that a ceiling frees may meet it, without any inverter being raised. With no
// ceiling the export may be under the limit, so that flow is no guide to this search.
fn Plant.freed_by_ceiling(self) -> Flow? {
  solved = try @at_limit(:spare_room, :not_solved)
  if (solved.export.im - @request_mvar).abs() <= tolerance.request_mvar { solved } else { none }
}

// A weak grid may collapse for want of Mvar that the inverters have no room to supply. Then the
// search comes down from their utmost.
fn Plant.raised_from_collapse(self) -> Flow? {
  most_mvar = @utmost_mvar(:supply)
  at_utmost = @surplus_at(:supply, most_mvar)
  found = search.root(0.0, most_mvar, at_utmost, mvar => @surplus_at(:supply, mvar))
  @met_or_utmost(:supply, try found)
}

// The flow that a search for the raised total found, or else the one at the inverters' utmost.
fn Plant.met_or_utmost(self, direction: Direction, found: Sample) -> Flow? {
  if found.error.abs() <= tolerance.request_mvar {
    return @within_limit(:priority(direction, found.at))
  }

  // If the utmost isn't too little, the request lies in a collapse on the way there.
  utmost = try @within_limit(:priority(direction, @utmost_mvar(direction)))
  if @surplus(utmost, direction) < 0.0 { utmost } else { none }
}

fn Plant.surplus_at(self, direction: Direction, total_mvar: F64) -> F64? {
  @surplus(try @within_limit(:priority(direction, total_mvar)), direction)
}

fn Plant.utmost_mvar(self, direction: Direction) -> F64 {
  dispatch.total_utmost(@circuit.inverters, @sun, direction)
}

// --- The ceiling on the MW ---

// What the search for a ceiling is told about the flow that has none.
type Unlimited = over_limit(excess_mw: F64) | collapsed | not_solved

// The flow under the highest ceiling that keeps the export limit.
fn Plant.within_limit(self, mode: Mode) -> Flow? {
  require mode is :spare_room or @circuit.has_reactive_priority
  claim if result is some(solved) { @is_sound(solved) }

  unlimited = @under_ceiling(mode, dispatch.no_ceiling)
  limit_mw = @circuit.max_export_mw else return unlimited
  solved = unlimited else return @at_limit(mode, :collapsed)
  excess_mw = solved.export.re - limit_mw
  if excess_mw <= search.precision { solved } else { @at_limit(mode, :over_limit(excess_mw)) }
}

// The flow under a ceiling that puts the export at its limit, if there is a limit.
fn Plant.at_limit(self, mode: Mode, unlimited: Unlimited) -> Flow? {
  require mode is :spare_room or @circuit.has_reactive_priority
  claim if result is some(solved) { @is_sound(solved) }

  limit_mw = try @circuit.max_export_mw
  inverters = @circuit.inverters
  outputs = match mode {
    :spare_room => dispatch.share(inverters, @sun, 0.0)
    :priority(direction, mvar) => dispatch.share_with_priority(inverters, @sun, direction, mvar)
  }

  // With no figure for the top, the search starts from the lowest ceiling that could do.
  excess_at_top = match unlimited {
    :over_limit(excess_mw) => some(excess_mw)
    :collapsed | :not_solved => none
  }

  // A weak grid may collapse under all those MW, and still take the limit. Losses are never
  // negative, so the inverters make at least that.
  most_mw = outputs.sum(output => output.mw)
  found = try search.root(min(limit_mw, most_mw), most_mw, excess_at_top, total_mw => {
    solved = try @under_ceiling(mode, dispatch.ceiling_for(inverters, outputs, total_mw))
    solved.export.re - limit_mw
  })

  solved = try @under_ceiling(mode, dispatch.ceiling_for(inverters, outputs, found.at))
  if (solved.export.re - limit_mw).abs() <= tolerance.export_mw { solved } else { none }
}

// --- One flow ---

fn Plant.under_ceiling(self, mode: Mode, ceiling: Ceiling) -> Flow? {
  require mode is :spare_room or @circuit.has_reactive_priority
  claim if result is some(solved) { @is_lawful(solved) }
  claim if result is some(solved) and ceiling == dispatch.no_ceiling {
    wastes_nothing(@circuit, @sun, solved)
  }

  match mode {
    :spare_room => {
      by_newton = newton.solve(@circuit, @positions, @sun, @request_mvar, ceiling)
      by_newton else @spare_room_by_search(ceiling)
    }
    :priority(direction, mvar) => {
      outputs = dispatch.share_with_priority(@circuit.inverters, @sun, direction, mvar, ceiling)
      newton.solve_fixed(@circuit, @positions, outputs)
    }
  }
}

// Newton's method may ask for a total that really does collapse a bus, as when a large inverter's
// losses fall to a small one on a weak line. This search for the total is slower, but can step back
// from that. A collapse that's only in the method's own step is avoided by its `Step.changes`.
fn Plant.spare_room_by_search(self, ceiling: Ceiling) -> Flow? {
  // If the farm collapses with no Mvar, it needs some supplied.
  direction = @sharing(0.0, ceiling).map(idle => @direction_from(idle)) else Direction.supply
  all_held = dispatch.all_held(@circuit.inverters, @sun, direction, ceiling)
  spent = newton.solve_fixed(@circuit, @positions, all_held)
  at_most = spent.map(solved => @surplus(solved, direction))
  if at_most is some(surplus) and surplus <= 0.0 { return spent }

  most_mvar = dispatch.total_headroom(@circuit.inverters, @sun, direction, ceiling)
  found = try search.root(0.0, most_mvar, at_most, mvar => {
    @surplus(try @sharing(direction.sign * mvar, ceiling), direction)
  })

  if found.error.abs() <= tolerance.request_mvar {
    @sharing(direction.sign * found.at, ceiling)
  } else {
    none
  }
}

// The flow in which the inverters share `total_mvar`, as far as their spare room goes.
fn Plant.sharing(self, total_mvar: F64, ceiling: Ceiling) -> Flow? {
  outputs = dispatch.share(@circuit.inverters, @sun, total_mvar, ceiling)
  newton.solve_fixed(@circuit, @positions, outputs)
}

// The plant controller, with the taps standing still. Newton's method settles the inverters' Mvar.
// Around that, one search settles the ceiling on their MW, and another the MW that go for Mvar.
import ./dispatch { Ceiling, Direction, Sunshine }
import ./flow { Flow }
import ./network { Network }
import ./newton
import ./search { Sample }

// Half a kW, or half a kvar.
const tolerance = 0.0005

// Finds the flow that keeps the export limit and delivers `request_mvar`, or else the one in which
// the inverters have all run out. Returns none if it doesn't converge. The same taps always give
// the same answer.
pub fn settle(circuit: Network, positions: [Int], sun: Sunshine, request_mvar: F64) -> Flow? {
  with_spare_room = within_limit(circuit, positions, sun, :at_grid(request_mvar))
  if not circuit.has_reactive_priority { return with_spare_room }

  // A weak grid may collapse for want of the Mvar that the inverters have no room to supply.
  solved = with_spare_room else return raised(circuit, positions, sun, request_mvar, :supply, none)
  shortfall = request_mvar - solved.export.im
  direction = dispatch.direction_of(shortfall)
  if shortfall.abs() <= search.precision
      or not dispatch.have_run_out(circuit.inverters, solved.outputs, sun, direction) {
    return solved
  }

  spare_mvar = direction.sign * solved.outputs.sum(output => output.mvar)
  raised(circuit, positions, sun, request_mvar, direction, Sample {
    at: spare_mvar,
    error: -shortfall.abs(),
  })
}

// Gives up just enough MW to meet the request, or else puts every inverter at its utmost. `spare`
// is how far their spare room went, if that converged.
fn raised(
  circuit: Network,
  positions: [Int],
  sun: Sunshine,
  request_mvar: F64,
  direction: Direction,
  spare: Sample?,
) -> Flow? {
  most_mvar = dispatch.total_utmost(circuit.inverters, sun, direction)
  utmost = within_limit(circuit, positions, sun, :at_inverters(direction, most_mvar))
  at_utmost = utmost.map(solved => direction.sign * (solved.export.im - request_mvar))
  found = try search.first_root(spare?.at else 0.0, most_mvar, spare?.error, at_utmost, mvar => {
    solved = try within_limit(circuit, positions, sun, :at_inverters(direction, mvar))
    direction.sign * (solved.export.im - request_mvar)
  })

  if found.error.abs() <= tolerance {
    return within_limit(circuit, positions, sun, :at_inverters(direction, found.at))
  }

  if (try at_utmost) < 0.0 { utmost } else { none }
}

// The Mvar that are kept up while the ceiling moves. At the grid they come from spare room alone.
// At the inverters they have priority.
type Aim = at_grid(mvar: F64) | at_inverters(Direction, mvar: F64)

// The flow under the highest ceiling that keeps the export limit.
fn within_limit(circuit: Network, positions: [Int], sun: Sunshine, aim: Aim) -> Flow? {
  unlimited = under_ceiling(circuit, positions, sun, aim, dispatch.no_ceiling)
  limit_mw = circuit.max_export_mw else return unlimited
  excess_mw = unlimited.map(solved => solved.export.re - limit_mw)
  if excess_mw is some(excess) and excess <= search.precision { return unlimited }

  outputs = match aim {
    :at_grid(_) => dispatch.share(circuit.inverters, sun, 0.0)
    :at_inverters(direction, mvar) =>
      dispatch.share_with_priority(circuit.inverters, sun, direction, mvar)
  }

  // A weak grid may collapse under all those MW, and still take the limit. Losses are never
  // negative, so the inverters make at least that.
  most_mw = outputs.sum(output => output.mw)
  found = try search.first_root(min(limit_mw, most_mw), most_mw, none, excess_mw, total_mw => {
    ceiling = dispatch.ceiling_for(circuit.inverters, outputs, total_mw)
    (try under_ceiling(circuit, positions, sun, aim, ceiling)).export.re - limit_mw
  })

  ceiling = dispatch.ceiling_for(circuit.inverters, outputs, found.at)
  solved = try under_ceiling(circuit, positions, sun, aim, ceiling)
  if (solved.export.re - limit_mw).abs() <= tolerance { solved } else { none }
}

fn under_ceiling(
  circuit: Network,
  positions: [Int],
  sun: Sunshine,
  aim: Aim,
  ceiling: Ceiling,
) -> Flow? {
  match aim {
    :at_grid(mvar) => newton.solve(circuit, positions, sun, mvar, ceiling)
    :at_inverters(direction, mvar) => {
      outputs = dispatch.share_with_priority(circuit.inverters, sun, direction, mvar, ceiling)
      newton.solve_fixed(circuit, positions, outputs)
    }
  }
}

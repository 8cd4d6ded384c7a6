// The plant controller, with the taps standing still. It settles the inverters' MW around Newton's
// method, which settles their Mvar.
import ./dispatch { Sunshine }
import ./flow { Flow }
import ./network { Network }
import ./newton
import ./search

// Half a kW.
const tolerance = 0.0005

// Finds the flow under the highest ceiling that keeps the export limit. Returns none if it doesn't
// converge. The same taps always give the same answer.
pub fn settle(circuit: Network, positions: [Int], sun: Sunshine, request_mvar: F64) -> Flow? {
  unlimited = newton.solve(circuit, positions, sun, request_mvar)
  limit_mw = circuit.max_export_mw else return unlimited
  excess_mw = unlimited.map(solved => solved.export.re - limit_mw)
  if excess_mw is some(excess) and excess <= search.precision { return unlimited }

  // A weak grid may collapse under all that the sun gives, and still take the limit. Losses are
  // never negative, so the inverters make at least that.
  outputs = dispatch.share(circuit.inverters, sun, 0.0)
  most_mw = outputs.sum(output => output.mw)
  found = try search.root(min(limit_mw, most_mw), most_mw, excess_mw, total_mw => {
    ceiling = dispatch.ceiling_for(circuit.inverters, outputs, total_mw)
    (try newton.solve(circuit, positions, sun, request_mvar, ceiling)).export.re - limit_mw
  })

  ceiling = dispatch.ceiling_for(circuit.inverters, outputs, found.at)
  solved = try newton.solve(circuit, positions, sun, request_mvar, ceiling)
  if (solved.export.re - limit_mw).abs() <= tolerance { solved } else { none }
}

// Whether a voltage or a current could cross its bound and come back between two requests. A
// current dips where its Mvar change sign, and peaks where an inverter is first held.
//
// A curve that bends only one way lies between its chord and the extension of the chord beside it.
// So a third reading, with the same taps, bounds the curve without solving anything more.
import ./flow { Flow }
import ./network { Network }
import ./tolerance

// With corners, a curve may bend both ways. There it has to stay clear of its bound by this many
// times as far as it moves.
const corner_clearance = 16.0

// The curves have a corner wherever one of these changes.
type Stretch {
  held: Int,       // The inverters that are held supplying, less those that are held absorbing.
  giving_up: Int,  // Those that give up MW.
  stopped: Int,    // Those of them that are at their Mvar limit.
  emptied: Int,    // Those of them that have no MW left.
  is_at_export_limit: Bool,
}

fn Stretch.new(circuit: Network, solved: Flow) -> Stretch {
  giving_up = solved.outputs.filter(output => output.given_up_mw > 0.0)
  Stretch {
    held: solved.outputs.count(output => output.hold is not none and output.mvar > 0.0)
      - solved.outputs.count(output => output.hold is not none and output.mvar < 0.0),
    giving_up: giving_up.size,
    stopped: giving_up.count(output => output.hold == :reactive_limit),
    emptied: giving_up.count(output => output.mw == 0.0),
    is_at_export_limit: circuit.max_export_mw is some(mw) and solved.export.re.is_near(mw, 1e-6),
  }
}

pub type Reading {
  delivered_mvar: F64,
  stretch: Stretch,
  excesses: List<F64>,  // Each voltage and current, less its bound. Above 0, it's broken.
  margins: List<F64>,   // Each tap's voltage in each round, less each edge of its deadband.
}

pub fn Reading.new(circuit: Network, solved: Flow, seen: [List<F64>]) -> Reading {
  var excesses = List<F64>()
  for i, bus in circuit.buses {
    excesses.extend([solved.voltage_pu(i) - bus.max_pu, bus.min_pu - solved.voltage_pu(i)])
  }

  for i, branch in circuit.branches {
    (from_amps, to_amps) = solved.branch_amps(circuit, i)
    excesses.extend([from_amps - branch.max_from_amps, to_amps - branch.max_to_amps])
  }

  for i, inverter in circuit.inverters {
    if inverter.max_amps is some(most) { excesses.push(solved.inverter_amps(circuit, i) - most) }
  }

  Reading {
    delivered_mvar: solved.export.im,
    stretch: Stretch(circuit, solved),
    excesses,
    margins: deadband_margins(circuit, seen),
  }
}

// Under priority a voltage commonly peaks, as the falling MW pull it down, and may step a tap only
// there. Otherwise that's rare, and isn't worth the time.
fn deadband_margins(circuit: Network, seen: [List<F64>]) -> List<F64> {
  var margins = List<F64>()
  if not circuit.has_reactive_priority { return margins }

  for voltages_pu in seen {
    for i, changer in circuit.changers {
      control = changer.tap.control else continue
      margins.extend([voltages_pu[i] - control.max_pu, voltages_pu[i] - control.min_pu])
    }
  }

  margins
}

// Flows that deliver the same to half a kvar are one point, as when the inverters have all run out.
pub fn Reading.coincides_with(self, other: Reading) -> Bool {
  (@delivered_mvar - other.delivered_mvar).abs() < tolerance.request_mvar
}

// Whether the taps keep their route from `near` to `far`, and one bound is broken all the way, or
// else none is broken anywhere. `outer` is on the other side of `near`.
pub fn is_steady(outer: Reading, near: Reading, far: Reading) -> Bool {
  reach = (far.delivered_mvar - near.delivered_mvar) / (near.delivered_mvar - outer.delivered_mvar)
  for i, margin in near.margins {
    extended = margin + (margin - outer.margins[i]) * reach
    if (extended > 0.0) != (margin > 0.0) { return false }
  }

  clearance = if outer.stretch == far.stretch { 0.0 } else { corner_clearance }
  var are_all_kept = true
  for i, excess in near.excesses {
    (seen, extended) = (far.excesses[i] - excess, (excess - outer.excesses[i]) * reach)
    doubt = clearance * max(seen.abs(), extended.abs())
    if excess + min(0.0, min(seen, extended)) - doubt > 0.0 { return true }
    if excess + max(0.0, max(seen, extended)) + doubt > 0.0 { are_all_kept = false }
  }

  are_all_kept
}

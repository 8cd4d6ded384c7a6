// The currents and powers that follow from a set of bus voltages.
import ./complex { Complex }
import ./dispatch { Output }
import ./network { Network }

// Ten volt-amperes.
const tolerance_mva = 1e-5

pub type Flow {
  pub readonly positions: List<Int>,  // One for each tap changer.
  pub readonly voltages: List<Complex>,  // One for each bus.
  pub readonly outputs: List<Output>,  // One for each inverter.
  pub readonly currents: List<(Complex, Complex)>,  // Into the two ends of each branch.
  pub readonly export: Complex,  // The MW and Mvar that the farm delivers to the grid.
  pub readonly mismatches: List<Complex>,  // The power that enters each bus, less what leaves it.
}

// What the first `count` inverters put into a bus.
spec fn power_in(circuit: Network, outputs: [Output], bus: Int, count: Int) -> Complex {
  if count <= 0 { return complex.zero }
  before = power_in(circuit, outputs, bus, count - 1)
  output = outputs.get(count - 1) else return before
  if circuit.inverter_buses.get(count - 1) != bus { return before }
  before + Complex(output.mw, output.mvar)
}

// What's left of `power` at a bus, once the branches have drawn these currents.
spec fn power_left(
  circuit: Network,
  currents: [(Complex, Complex)],
  bus: Int,
  voltage: Complex,
  power: Complex,
) -> Complex {
  (at_from, at_to) = currents.last() else return power
  before = power_left(circuit, currents[..currents.size - 1], bus, voltage, power)
  branch = circuit.branches.get(currents.size - 1) else return before
  left = if branch.from == bus { before - voltage * at_from.conjugate() } else { before }
  if branch.to == bus { left - voltage * at_to.conjugate() } else { left }
}

spec fn Flow.surplus(self, circuit: Network, bus: Int) -> Complex {
  made = power_in(circuit, @outputs, bus, @outputs.size)
  power_left(circuit, @currents, bus, @voltages[bus], made)
}

// The surplus, less what the grid takes.
spec fn Flow.imbalance(self, circuit: Network, bus: Int) -> Complex {
  source = circuit.source
  surplus = @surplus(circuit, bus)
  if bus != source.bus { return surplus }
  admittance = source.admittance else return surplus - @export
  surplus - @voltages[bus] * (admittance * (@voltages[bus] - source.voltage)).conjugate()
}

// The currents and the export are those of this circuit, at the flow's own voltages and taps.
spec fn Flow.belongs_to(self, circuit: Network) -> Bool {
  @voltages.size == circuit.buses.size
    and 0 <= circuit.source.bus < circuit.buses.size
    and @currents.size == circuit.branches.size
    and identical(@export, @surplus(circuit, circuit.source.bus))
    and every i, branch in circuit.branches {
      identical(
        @currents[i],
        branch.currents(branch.ratio_at(circuit.changers, @positions), @voltages),
      )
    }
}

// Power balances at every bus to 10 VA. The figure is the README's, and is written out here so that
// the code's own tolerance can't loosen it.
pub spec fn Flow.is_balanced(self, circuit: Network) -> Bool {
  @belongs_to(circuit)
    and every bus in 0..circuit.buses.size { @imbalance(circuit, bus).magnitude() <= 0.00001 }
}

pub fn Flow.new(
  circuit: Network,
  take positions: List<Int>,
  take voltages: List<Complex>,
  take outputs: List<Output>,
) -> Flow {
  require voltages.size == circuit.buses.size
  claim identical(result.voltages, old voltages) and result.belongs_to(circuit)
  claim result.positions == old positions and identical(result.outputs, old outputs)
  claim result.mismatches.size == circuit.buses.size
  claim every bus in 0..circuit.buses.size {
    identical(result.mismatches[bus], result.imbalance(circuit, bus))
  }

  var mismatches = List.filled(circuit.buses.size, complex.zero)
  for i, output in outputs {
    mismatches[circuit.inverter_buses[i]] += Complex(output.mw, output.mvar)
  }

  var currents = List<(Complex, Complex)>()
  for i, branch in circuit.branches {
    invariant currents.size == i
    invariant every bus in 0..circuit.buses.size {
      identical(
        mismatches[bus],
        power_left(
          circuit,
          currents,
          bus,
          voltages[bus],
          power_in(circuit, outputs, bus, outputs.size),
        ),
      )
    }

    (at_from, at_to) = branch.currents(branch.ratio_at(circuit.changers, positions), voltages)
    mismatches[branch.from] -= voltages[branch.from] * at_from.conjugate()
    mismatches[branch.to] -= voltages[branch.to] * at_to.conjugate()
    currents.push((at_from, at_to))
  }

  // A grid with no impedance takes whatever the farm sends it.
  source = circuit.source
  export = mismatches[source.bus]
  taken = source.current(voltages).map(current => voltages[source.bus] * current.conjugate())
  mismatches[source.bus] -= taken else export

  Flow { positions, voltages, outputs, currents, export, mismatches }
}

pub fn Flow.is_converged(self) -> Bool {
  @mismatches.all(mismatch => mismatch.magnitude() <= tolerance_mva)
}

pub fn Flow.given_up_mw(self) -> F64 { @outputs.sum(output => output.given_up_mw) }

pub fn Flow.voltage_pu(self, bus: Int) -> F64 { @voltages[bus].magnitude() }

// The currents at a branch's `from` and `to` ends.
pub fn Flow.branch_amps(self, circuit: Network, branch: Int) -> (F64, F64) {
  ends = circuit.branches[branch]
  (at_from, at_to) = @currents[branch]
  from_amps = network.amps(at_from.magnitude(), circuit.buses[ends.from].kv)
  to_amps = network.amps(at_to.magnitude(), circuit.buses[ends.to].kv)
  (from_amps, to_amps)
}

pub fn Flow.inverter_amps(self, circuit: Network, inverter: Int) -> F64 {
  bus = circuit.inverter_buses[inverter]
  mva = Complex(@outputs[inverter].mw, @outputs[inverter].mvar).magnitude()
  network.amps(mva, @voltage_pu(bus) * circuit.buses[bus].kv)
}

// The MW and Mvar that a branch consumes. A lightly loaded cable's Mvar are negative.
pub fn Flow.branch_loss(self, circuit: Network, branch: Int) -> Complex {
  ends = circuit.branches[branch]
  (at_from, at_to) = @currents[branch]
  @voltages[ends.from] * at_from.conjugate() + @voltages[ends.to] * at_to.conjugate()
}

pub fn Flow.total_loss(self, circuit: Network) -> Complex {
  var total = complex.zero
  for branch in 0..circuit.branches.size { total += @branch_loss(circuit, branch) }
  total
}

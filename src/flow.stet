// The currents and powers that follow from a set of bus voltages.
import ./complex { Complex }
import ./dispatch { Output }
import ./network { Network }

// Ten volt-amperes.
const tolerance_mva = 1e-5

pub type Flow {
  pub readonly positions: List<Int>,  // One for each tap changer.
  pub readonly voltages: List<Complex>,  // One for each bus.
  pub readonly outputs: List<Output>,  // One for each inverter.
  pub readonly currents: List<(Complex, Complex)>,  // Into the two ends of each branch.
  pub readonly export: Complex,  // The MW and Mvar that the farm delivers to the grid.
  pub readonly mismatches: List<Complex>,  // The power that enters each bus, less what leaves it.
}

pub fn Flow.new(
  circuit: Network,
  take positions: List<Int>,
  take voltages: List<Complex>,
  take outputs: List<Output>,
) -> Flow {
  claim result.positions == old positions and identical(result.outputs, old outputs)
  claim result.mismatches.size == circuit.buses.size

  var mismatches = List.filled(circuit.buses.size, complex.zero)
  for i, output in outputs {
    mismatches[circuit.inverter_buses[i]] += Complex(output.mw, output.mvar)
  }

  var currents = List<(Complex, Complex)>()
  for branch in circuit.branches {
    (at_from, at_to) = branch.currents(branch.ratio_at(circuit.changers, positions), voltages)
    mismatches[branch.from] -= voltages[branch.from] * at_from.conjugate()
    mismatches[branch.to] -= voltages[branch.to] * at_to.conjugate()
    currents.push((at_from, at_to))
  }

  // A grid with no impedance takes whatever the farm sends it.
  source = circuit.source
  export = mismatches[source.bus]
  taken = source.current(voltages).map(current => voltages[source.bus] * current.conjugate())
  mismatches[source.bus] -= taken else export

  Flow { positions, voltages, outputs, currents, export, mismatches }
}

pub fn Flow.is_converged(self) -> Bool {
  @mismatches.all(mismatch => mismatch.magnitude() <= tolerance_mva)
}

pub fn Flow.voltage_pu(self, bus: Int) -> F64 { @voltages[bus].magnitude() }

// The currents at a branch's `from` and `to` ends.
pub fn Flow.branch_amps(self, circuit: Network, branch: Int) -> (F64, F64) {
  ends = circuit.branches[branch]
  (at_from, at_to) = @currents[branch]
  from_amps = network.amps(at_from.magnitude(), circuit.buses[ends.from].kv)
  to_amps = network.amps(at_to.magnitude(), circuit.buses[ends.to].kv)
  (from_amps, to_amps)
}

pub fn Flow.inverter_amps(self, circuit: Network, inverter: Int) -> F64 {
  bus = circuit.inverter_buses[inverter]
  mva = Complex(@outputs[inverter].mw, @outputs[inverter].mvar).magnitude()
  network.amps(mva, @voltage_pu(bus) * circuit.buses[bus].kv)
}

// The MW and Mvar that a branch consumes. A lightly loaded cable's Mvar are negative.
pub fn Flow.branch_loss(self, circuit: Network, branch: Int) -> Complex {
  ends = circuit.branches[branch]
  (at_from, at_to) = @currents[branch]
  @voltages[ends.from] * at_from.conjugate() + @voltages[ends.to] * at_to.conjugate()
}

pub fn Flow.total_loss(self, circuit: Network) -> Complex {
  var total = complex.zero
  for branch in 0..circuit.branches.size { total += @branch_loss(circuit, branch) }
  total
}

// What the tests of Newton's method and of the controller share.
import ./circuit_laws { Answer }
import ./complex { Complex }
import ./farm { Farm }
import ./flow { Flow }
import ./network { Network }
import ./plain_solver

// The taps' positions as the farm lists them.
pub fn listed_positions(circuit: Network) -> List<Int> {
  circuit.changers.map(changer => Int(changer.tap.position))
}

pub fn converged(take found: Flow?) -> Flow { found else panic("it didn't converge") }

// The plain solver's answer for these MW and Mvar, by inverter. Only the names of the live buses
// are taken from the network.
pub fn plain_answer(site: Farm, outputs: Map<Text, Complex>) -> Answer? {
  plain_solver.solve(site, Network(site).buses.map(bus => "{bus.name}"), outputs)
}

pub fn expect_same_voltages(found: Answer, expected: Answer, within_pu: F64) {
  for bus, voltage in expected.voltages_pu {
    expect found.voltages_pu.get(bus) is some(own) and (own - voltage).magnitude() < within_pu
  }
}

import ./samples

// No current flows, so all that the inverter makes is out of balance.
fn stranded(mw: F64, mvar: F64) -> Flow {
  circuit = Network(samples.one_cable(1.0, 2.0))
  Flow(circuit, [], [complex.one, complex.one], [Output { mw, mvar, hold: none }])
}

test "a flow has converged within 10 VA, and no further out" {
  expect stranded(5.9e-6, -7.9e-6).is_converged()
  expect not stranded(6.1e-6, -8.1e-6).is_converged()
  expect not stranded(F64.nan(), 0.0).is_converged()
}

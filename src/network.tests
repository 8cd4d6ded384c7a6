import ./samples

test "a nameplate becomes an impedance and two rated currents" {
  main = Network(samples.meadow()).branches[0]
  impedance = complex.one / main.series
  expect impedance.magnitude().is_near(0.12 / 20.0, 1e-12)
  expect impedance.re.is_near(0.095 / 400.0, 1e-12)
  expect main.max_from_amps.is_near(87.48, 0.01) and main.max_to_amps.is_near(349.91, 0.01)
}

test "each tap step changes the ratio by its percentage" {
  circuit = Network(samples.meadow())
  expect circuit.branches[0].ratio_at(circuit.changers, [-4]).is_near(0.95, 1e-12)
  expect circuit.branches[1].ratio_at(circuit.changers, [-4]) == 1.0
}

test "a cable with no impedance is refused" {
  var site = samples.meadow()
  site.cables[0] = Cable { ..site.cables[0], r_ohm_per_km: 0.0, x_ohm_per_km: 0.0 }
  expect Network(site) fails Invalid {
    message: "north-feeder has almost no impedance, so list its two ends as one bus",
  }
}

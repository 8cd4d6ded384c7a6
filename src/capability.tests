import random
import ./farm { Farm }
import ./samples

fn ranges(site: Farm, sun: Sunshine) -> List<(Int, Int)> {
  Capability(Network(site), sun).bands.map(band => (band.low.kvar, band.high.kvar))
}

fn Capability.covers(self, kvar: Int) -> Bool {
  @bands.any(band => band.low.kvar <= kvar <= band.high.kvar)
}

test "each end is found to the kvar, with its own limit" {
  // In the dark, the field is at 1 + 0.02 Q, and 100 A carry 1732.05 kvar.
  var site = samples.one_cable(0.0, 2.0)
  site.cables[0].max_amps = 100.0
  site.buses[1].max_pu = 1.02501

  [band] = Capability(Network(site), 0.0).bands else panic("expected one band")
  expect band.low.kvar == -1732 and band.low.limits == [:current("line")]
  expect band.high.kvar == 1250 and band.high.limits == [:high_voltage("field")]
}

test "a short cable leaves the inverter's own circle" {
  site = samples.one_cable(1e-5, 1e-5)
  expect ranges(site, 100.0) == [(-6000, 6000)] and ranges(site, 0.0) == [(-10_000, 10_000)]
}

test "with no inverters, only the cable's charging is offered" {
  var site = samples.one_cable(0.01, 0.01)
  site.inverters[0].connected = false
  site.cables[0].c_nf_per_km = 1000.0
  expect ranges(site, 100.0) == [(31, 31)]
}

test "when nothing is offered, the limit that's always in the way is named" {
  var site = samples.one_cable(0.5, 2.0)
  site.cables[0].max_amps = 100.0
  expect Capability(Network(site), 100.0)
    == Capability { sun: 100.0, bands: [], obstacles: [:current("line")] }
  expect Capability(Network(samples.one_cable(0.0, 60.0)), 100.0).obstacles == [:no_convergence]
}

test "when two limits leave nothing between them, both are named" {
  var site = samples.one_cable(0.0, 2.0)
  site.cables[0].max_amps = 100.0
  site.buses[1].min_pu = 1.05
  expect Capability(Network(site), 0.0).obstacles == [:low_voltage("field"), :current("line")]
}

test "hunting doesn't hide an overload" {
  var site = samples.meadow()
  edit tap = site.transformers[0].tap else panic("main has a tap")
  tap.control = farm.TapControl { min_pu: 0.995, max_pu: 1.005 }
  for edit cable in site.cables { cable.max_amps = 50.0 }
  expect Capability(Network(site), 100.0).obstacles
    == [:current("north-feeder"), :current("south-feeder"), :hunting("main")]
}

test "the map agrees with trying every kvar, on farms whose range has gaps" {
  set_time_limit(120s)
  var site = samples.meadow()
  if each(false, true) {
    // The tap hunts in a narrow gap at each step.
    edit tap = site.transformers[0].tap else panic("main has a tap")
    tap.control = farm.TapControl { min_pu: 0.994, max_pu: 1.006 }
  } else {
    // The far end of a feeder is too high just before each step.
    site.buses[3].max_pu = 1.0225
  }

  circuit = Network(site)
  found = Capability(circuit, 50.0)
  expect found.bands.size >= 3
  for kvar in -13_000..=11_000 {
    expect found.covers(kvar) == (point.operate(circuit, 50.0, kvar) is :offered(_))
  }
}

test "on any farm, the map agrees with solving single requests" (seed: u64) {
  set_time_limit(120s)
  var rng = random.new(seed)
  circuit = Network(samples.random_farm(edit rng))
  sun = F64(25 * rng.below(5))
  found = Capability(circuit, sun)
  expect found.bands.is_empty() != found.obstacles.is_empty()

  for band in found.bands {
    for (end, beyond) in [(band.low, band.low.kvar - 1), (band.high, band.high.kvar + 1)] {
      expect not end.limits.is_empty() and not end.limits.has(:no_convergence)
      expect end.limits == point.operate(circuit, sun, beyond).limits(circuit)
    }
  }

  for _ in 0..40 {
    kvar = rng.below(24_000) - 12_000
    expect found.covers(kvar) == (point.operate(circuit, sun, kvar) is :offered(_))
  }
}

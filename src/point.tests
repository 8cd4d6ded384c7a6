import random
import ./circuit_laws { Answer }
import ./farm { Farm }
import ./samples

fn limits_at(site: Farm, sun: Sunshine, request_kvar: Int) -> List<Text> {
  circuit = Network(site)
  operate(circuit, sun, request_kvar).limits(circuit).map(limit => limit.describe())
}

test "the main tap moves to bring the collector into its deadband" {
  (request_kvar, direction) = each((5000, 1), (-5000, -1))
  :offered(solved) = operate(Network(samples.meadow()), 50.0, request_kvar) else panic("refused")
  expect solved.positions[0].sign() == direction
  expect 0.99 <= solved.voltage_pu(1) <= 1.01
}

test "a deadband that lies between two steps hunts" {
  var site = samples.meadow()
  edit tap = site.transformers[0].tap else panic("main has a tap")
  tap.control = farm.TapControl { min_pu: 1.018, max_pu: 1.022 }

  expect operate(Network(site), 50.0, 0) is :hunting([[-1], [-2]])
  expect limits_at(site, 50.0, 0) == ["tap hunting at main"]
}

test "a voltage just out of bounds is refused" {
  // In the dark, the field is at 1 + 0.02 Q.
  site = samples.one_cable(0.0, 2.0)
  expect limits_at(site, 0.0, 4999).is_empty() and limits_at(site, 0.0, -4999).is_empty()
  expect limits_at(site, 0.0, 5001) == ["high voltage at field"]
  expect limits_at(site, 0.0, -5001) == ["low voltage at field"]
}

test "a current just out of bounds is refused" {
  // At 10 kV, 100 A carry 1732.05 kvar.
  var site = samples.one_cable(0.0, 2.0)
  site.cables[0].max_amps = 100.0
  site.inverters[0].max_amps = 200.0
  expect limits_at(site, 0.0, 1732).is_empty()
  expect limits_at(site, 0.0, each(1733, -3464)) == ["current in line"]
  expect limits_at(site, 0.0, -3465) == ["current in line", "current in unit"]
}

test "charging current counts at whichever end carries it" {
  var site = samples.one_cable(0.01, 0.01)
  site.cables[0] = farm.Cable { ..site.cables[0], c_nf_per_km: 1000.0, max_amps: 1.0 }
  if each(false, true) {
    site.cables[0] = farm.Cable { ..site.cables[0], from: "field", to: "grid" }
  }

  expect limits_at(site, 0.0, 31) == ["current in line"]
}

test "a request that the inverters can't meet is refused" {
  expect limits_at(samples.one_cable(0.0, 0.1), 100.0, 6000) == ["inverter ratings"]
  expect limits_at(samples.meadow(), 0.0, 9000) == ["inverter Mvar limits", "inverters asleep"]
}

test "a flow that doesn't converge is refused" {
  expect limits_at(samples.one_cable(0.0, 40.0), 100.0, 0) == ["no convergence"]
}

test "wherever the taps settle, the answer obeys the circuit laws" (seed: u64) {
  var rng = random.new(seed)
  site = samples.random_farm(edit rng)
  circuit = Network(site)
  match operate(circuit, samples.random_sun(edit rng), rng.below(10_000) - 5000) {
    :offered(solved) | :refused(solved, _) => expect Answer(circuit, solved).is_lawful(site)
    :hunting(cycle) => expect not taps.moving_in(cycle).is_empty()
    :diverged => panic("these farms are far from collapse")
  }
}

test "a disconnected inverter changes nothing" (seed: u64, is_on_dead_bus: Bool) {
  var rng = random.new(seed)
  site = samples.random_farm(edit rng)
  var larger = copy site
  larger.buses.insert(0, farm.Bus { name: "island", kv: 0.69 })
  extra = samples.random_inverter(edit rng, "extra", if is_on_dead_bus { "island" } else { "lv1" })
  larger.inverters.insert(0, farm.Inverter { ..extra, connected: is_on_dead_bus })

  request_kvar = rng.below(20_000) - 10_000
  expect operate(Network(larger), 60.0, request_kvar) == operate(Network(site), 60.0, request_kvar)
}

test "a disconnected branch beside any other changes nothing" (seed: u64) {
  var rng = random.new(seed)
  site = samples.random_farm(edit rng)
  larger = Farm {
    ..site,
    cables: site.cables.map(each => farm.Cable { ..each, name: "{each.name}b", connected: false })
      + site.cables,
    transformers: site.transformers.map(each => farm.Transformer {
      ..each,
      name: "{each.name}b",
      connected: false,
    }) + site.transformers,
  }

  request_kvar = rng.below(20_000) - 10_000
  expect operate(Network(larger), 60.0, request_kvar) == operate(Network(site), 60.0, request_kvar)
}

test "a verdict names the bounds that are broken in volts and amperes, and no others" (seed: u64) {
  var rng = random.new(seed), site = samples.random_farm(edit rng)
  for edit unit in site.transformers { unit.mva *= samples.between(edit rng, 0.7, 1.0) }
  circuit = Network(site)
  sun = samples.random_sun(edit rng)

  for request_kvar in -10_000..=10_000 by 2000 {
    outcome = operate(circuit, sun, request_kvar)
    solved = match outcome {
      :offered(settled) | :refused(settled, _) => settled
      :hunting(_) | :diverged => continue
    }

    named = outcome.limits(circuit)
    expect named.filter(limit => limit.is_breach()).map(limit => limit.describe()).sorted()
      == Answer(circuit, solved).broken_bounds(site)

    // The inverters are blamed only once they have all run out.
    expect named.all(limit => limit.is_breach())
      or solved.outputs.all(each => each.hold is not none)
  }
}

// What can leave an inverter with little or no reactive power, in one direction or both.
type Handicap = unhindered | capped | no_supply | no_absorb | clipped | sleeper

fn Handicap.inverter(self, name: Str) -> farm.Inverter {
  plain = farm.Inverter { name, bus: "field", mva: 1.0, peak_mw: 0.8 }
  match self {
    :unhindered => plain
    :capped => farm.Inverter { ..plain, max_supply_mvar: 0.2, max_absorb_mvar: 0.3 }
    :no_supply => farm.Inverter { ..plain, max_supply_mvar: 0.0 }
    :no_absorb => farm.Inverter { ..plain, max_absorb_mvar: 0.0 }
    :clipped => farm.Inverter { ..plain, peak_mw: 1.3 }
    :sleeper => farm.Inverter { ..plain, reactive_at_night: false }
  }
}

test "when a request is missed, every inverter is held, by just the limits that are named" {
  var site = samples.one_cable(0.1, 0.2)
  site.inverters = [each(Handicap.all).inverter("a"), each(Handicap.all).inverter("b")]
  site.grid.max_export_mw = each(none, 1.0)
  circuit = Network(site, has_reactive_priority: each(false, true))
  :refused(solved, named) =
    operate(circuit, each(0.0, 100.0), each(-2500, 2500)) else panic("it's more than their ratings")

  blamed = named.filter_map(limit => if limit is :inverters_held(_, hold) { hold } else { none })
  expect solved.outputs.all(output => output.hold is not none)
  expect Set.of(solved.outputs.filter_map(output => output.hold)) == Set.of(blamed)
}

test "with a limit and priority, a point obeys the circuit laws and wastes no MW" (seed: u64) {
  var rng = random.new(seed)
  site = samples.oversized_farm(edit rng)
  circuit = Network(site, has_reactive_priority: true)
  request_kvar = rng.below(30_000) - 15_000
  outcome = operate(circuit, samples.random_sun(edit rng), request_kvar)
  solved = match outcome {
    :offered(settled) | :refused(settled, _) => settled
    :hunting(_) => return
    :diverged => panic("these farms are far from collapse")
  }

  spare_mw = (site.grid.max_export_mw else panic("it has a limit")) - solved.export.re
  are_all_held = solved.outputs.all(each => each.hold is not none)
  expect Answer(circuit, solved).is_lawful(site) and spare_mw >= -1e-6
  expect solved.given_up_mw() == 0.0 or spare_mw <= 1e-6 or are_all_held

  // If the request is missed, no MW are left that could go for it.
  if not solved.export.im.is_near(to_mvar(request_kvar), 0.0005) {
    expect are_all_held and solved.outputs.all(each => each.hold != :rating or each.mw == 0.0)
  }
}

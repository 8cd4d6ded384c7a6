import json { Json }
import random
import ./farm { Farm }
import ./flow { Flow }
import ./live
import ./samples

fn ranges(site: Farm, sun: Sunshine) -> List<(Int, Int)> {
  Capability(Network(site), sun).ranges.map(range => (range.low.kvar, range.high.kvar))
}

fn Capability.covers(self, kvar: Int) -> Bool {
  @ranges.any(range => range.low.kvar <= kvar <= range.high.kvar)
}

test "each end is found to the kvar, with its own limit" {
  // In the dark, the field is at 1 + 0.02 Q, and 100 A carry 1732.05 kvar.
  var site = samples.one_cable(0.0, 2.0)
  site.cables[0].max_amps = 100.0
  site.buses[1].max_pu = 1.02501

  [range] = Capability(Network(site), 0.0).ranges else panic("expected one range")
  expect range.low.kvar == -1732 and range.low.limits == [:current("line")]
  expect range.high.kvar == 1250 and range.high.limits == [:high_voltage("field")]
}

test "a short cable leaves the inverter's own circle" {
  site = samples.one_cable(1e-5, 1e-5)
  expect ranges(site, 100.0) == [(-6000, 6000)] and ranges(site, 0.0) == [(-10_000, 10_000)]
}

test "with no inverters, only the cable's charging is offered" {
  var site = samples.one_cable(0.01, 0.01)
  site.inverters[0].connected = false
  site.cables[0].c_nf_per_km = 1000.0
  expect ranges(site, 100.0) == [(31, 31)]
}

test "when nothing is offered, the limit that's always in the way is named" {
  var site = samples.one_cable(0.5, 2.0)
  site.cables[0].max_amps = 100.0
  expect Capability(Network(site), 100.0)
    == Capability { sun: 100.0, ranges: [], obstacles: [:current("line")] }
  expect Capability(Network(samples.one_cable(0.0, 60.0)), 100.0).obstacles == [:no_convergence]
}

test "when two limits leave nothing between them, both are named" {
  var site = samples.one_cable(0.0, 2.0)
  site.cables[0].max_amps = 100.0
  site.buses[1].min_pu = 1.05
  expect Capability(Network(site), 0.0).obstacles == [:low_voltage("field"), :current("line")]
}

test "hunting doesn't hide an overload" {
  var site = samples.meadow()
  edit tap = site.transformers[0].tap else panic("main has a tap")
  tap.control = farm.TapControl { min_pu: 0.995, max_pu: 1.005 }
  for edit cable in site.cables { cable.max_amps = 50.0 }
  expect Capability(Network(site), 100.0).obstacles
    == [:current("north-feeder"), :current("south-feeder"), :hunting("main")]
}

test "the map agrees with trying every kvar, on farms whose range has gaps" {
  set_time_limit(120s)
  var site = samples.meadow()
  if each(false, true) {
    // The tap hunts in a narrow gap at each step.
    edit tap = site.transformers[0].tap else panic("main has a tap")
    tap.control = farm.TapControl { min_pu: 0.994, max_pu: 1.006 }
  } else {
    // The far end of a feeder is too high just before each step.
    site.buses[3].max_pu = 1.0225
  }

  circuit = Network(site)
  found = Capability(circuit, 50.0)
  expect found.ranges.size >= 3
  for kvar in -13_000..=11_000 {
    expect found.covers(kvar) == (point.operate(circuit, 50.0, kvar) is :offered(_))
  }
}

test "on any farm, the map agrees with solving single requests" (seed: u64) {
  set_time_limit(120s)
  var rng = random.new(seed)
  circuit = Network(samples.random_farm(edit rng))
  sun = samples.random_sun(edit rng)
  found = Capability(circuit, sun)
  expect found.ranges.is_empty() != found.obstacles.is_empty()

  for range in found.ranges {
    for (end, beyond) in [(range.low, range.low.kvar - 1), (range.high, range.high.kvar + 1)] {
      expect not end.limits.is_empty() and not end.limits.has(:no_convergence)
      expect end.limits == point.operate(circuit, sun, beyond).limits(circuit)
    }
  }

  for _ in 0..40 {
    kvar = rng.below(24_000) - 12_000
    expect found.covers(kvar) == (point.operate(circuit, sun, kvar) is :offered(_))
  }
}

fn disagreements(
  site: Farm,
  sun: Sunshine,
  requests: [Int],
  has_priority: Bool = false,
) -> List<Int> {
  circuit = Network(site, has_priority)
  found = Capability(circuit, sun)
  requests.filter(kvar => found.covers(kvar) != (point.operate(circuit, sun, kvar) is :offered(_)))
}

fn every_kvar(low: Int, high: Int) -> List<Int> { List.filled_by(high - low + 1, i => low + i) }

test "a nearly full transformer leaves a narrow range, with the same limit on both sides" {
  var site = samples.one_transformer(each(8.00401, 8.0042))
  site.transformers[0].magnetizing_kvar = 100.0

  [range] = Capability(Network(site), 100.0).ranges else panic("expected one range")
  expect range.high.kvar - range.low.kvar < 200
  expect range.low.limits == [:current("main")] and range.high.limits == [:current("main")]
  expect disagreements(site, 100.0, every_kvar(-1000, 1000)) == []
}

test "a narrow range is found when the inverters run out on both sides of it" {
  // The inverter has 40 kvar to spare, and the cable's ends are least loaded when they share its
  // 63 kvar of charging.
  var site = samples.one_cable(0.0, 0.001)
  site.inverters[0].mva = 8.0001
  site.cables[0] = farm.Cable { ..site.cables[0], c_nf_per_km: 2000.0, max_amps: 461.8845 }
  expect ranges(site, 100.0).size == 1
  expect disagreements(site, 100.0, every_kvar(-500, 500)) == []
}

test "a narrow gap shows where an inverter's current peaks, as it reaches its rating" {
  // Once it's held, its neighbor goes on raising the voltage, so its current falls again.
  var site = samples.one_cable(0.0, 0.5)
  site.inverters[0] = farm.Inverter {
    ..site.inverters[0],
    mva: 5.0,
    peak_mw: 4.0,
    max_amps: 280.3,
    max_absorb_mvar: 1.0,
  }

  site.inverters.push(farm.Inverter { name: "neighbor", bus: "field", mva: 5.0, peak_mw: 0.0 })
  expect ranges(site, 100.0).size == 2
  expect disagreements(site, 100.0, every_kvar(5000, 7000)) == []
}

test "a voltage that peaks leaves a narrow gap under a ceiling, or a narrow range over a floor" {
  // On a resistive cable in the dark, |V|^2 is about 1 + 2XQ - (RQ)^2, which peaks at Q = X / R^2.
  var site = samples.one_cable(2.0, 0.106)
  :offered(peak) = point.operate(Network(site), 0.0, 2650) else panic("refused")
  bound = peak.voltage_pu(1) - 1e-7
  if each(false, true) { site.buses[1].max_pu = bound } else { site.buses[1].min_pu = bound }

  expect disagreements(site, 0.0, every_kvar(2000, 3000)) == []
}

test "a narrow gap or range shows where parallel taps rest differently than on either side" {
  // At 40% sun they rest at 4 and 0 from about 7.25 to 7.42 Mvar, and at 7 and -2 around that.
  var site = samples.meadow(), second = farm.Transformer { ..site.transformers[0], name: "second" }
  edit tap = second.tap else panic("main has a tap")
  tap.position = -2
  tap.control = farm.TapControl { min_pu: 1.0075, max_pu: 1.0325 }
  site.transformers.push(second)
  if each(false, true) { site.buses[1].max_pu = 1.009 } else { site.buses[1].min_pu = 1.009 }

  expect disagreements(site, 40.0, every_kvar(7000, 7700)) == []
}

test "under priority, a gap shows where a voltage peaks just past a tap's deadband" {
  var site = samples.one_transformer(25.0)
  site.grid = farm.Grid { bus: "grid", short_circuit_mva: each(100.0, 150.0, 200.0), x_over_r: 5.0 }
  site.buses[1].max_pu = 1.2
  scan = scan_of(Network(site, has_reactive_priority: true), 100.0, 8500, 10_000, stride: 7)
  (kvar, peak) = scan.max_by(((_, solved)) => solved.voltage_pu(1)) else panic("none is offered")

  // The deadband is narrower than a step, so the tap hunts wherever it moves at all.
  max_pu = peak.voltage_pu(1) - 1e-6
  control = farm.TapControl { min_pu: max_pu - 0.005, max_pu }
  site.transformers[0].tap = farm.Tap { lowest: 0, highest: 1, step_percent: 1.25, control }
  circuit = Network(site, has_reactive_priority: true)
  expect point.operate(circuit, 100.0, kvar) is :hunting(_)
  expect not Capability(circuit, 100.0).covers(kvar)
}

// A voltage or a current whose bound can be moved without changing the flow.
type Gauge = voltage(bus: Int) | cable(branch: Int) | inverter(Int)

fn Gauge.value(self, circuit: Network, solved: Flow) -> F64 {
  match self {
    :voltage(i) => solved.voltage_pu(i)
    :cable(i) => max(solved.branch_amps(circuit, i).0, solved.branch_amps(circuit, i).1)
    :inverter(i) => solved.inverter_amps(circuit, i)
  }
}

// All of `site` is live, so its order is its network's.
fn Gauge.bounded(self, take site: Farm, most: F64) -> Farm {
  match self {
    :voltage(i) => site.buses[i].max_pu = most
    :cable(i) => site.cables[i - site.transformers.size].max_amps = most
    :inverter(i) => site.inverters[i].max_amps = most
  }

  site
}

fn gauges(site: Farm) -> List<Gauge> {
  List.filled_by(site.buses.size, i => Gauge.voltage(i))
    + List.filled_by(site.cables.size, i => Gauge.cable(site.transformers.size + i))
    + List.filled_by(site.inverters.size, i => Gauge.inverter(i))
}

fn without_bounds(take site: Farm) -> Farm {
  for edit bus in site.buses { bus = farm.Bus { ..bus, min_pu: 0.01, max_pu: 2.0 } }
  for edit cable in site.cables { cable.max_amps = 1e6 }
  for edit inverter in site.inverters { inverter.max_amps = none }
  site
}

// A farm with a bound that only just offers `kvar` or only just refuses it, unlike those around it.
data Trap { site: Farm, kvar: Int }

// The requests that are offered, `stride` kvar apart, with their flows.
fn scan_of(circuit: Network, sun: Sunshine, low: Int, high: Int, stride: Int) -> List<(Int, Flow)> {
  var scan = List<(Int, Flow)>()
  for kvar in low..high by stride {
    if point.operate(circuit, sun, kvar) is :offered(solved) { scan.push((kvar, solved)) }
  }

  scan
}

// Sets one at each peak and trough of each voltage and current, but for those at a lasting tap
// step.
fn traps(listed: Farm, sun: Sunshine, has_priority: Bool, low: Int, high: Int) -> List<Trap> {
  site = without_bounds(live.live_part(listed))
  circuit = Network(site, has_priority)
  scan = scan_of(circuit, sun, low, high, stride: 41)
  var found = List<Trap>()
  for gauge in gauges(site) {
    values = scan.map(((_, solved)) => gauge.value(circuit, solved))
    for i in 1..values.size - 1 {
      if scan[i - 1].1.positions != scan[i + 1].1.positions { continue }
      (under, over) = (values[i] - 1e-6, values[i] + 1e-6)
      if max(values[i - 1], values[i + 1]) < under {
        found.push(Trap { site: gauge.bounded(site, under), kvar: scan[i].0 })
      } else if min(values[i - 1], values[i + 1]) > over {
        found.push(Trap { site: gauge.bounded(site, over), kvar: scan[i].0 })
      }
    }
  }

  found
}

// A generated farm, and how it's run.
data Setting is Json { site: Farm, has_priority: Bool, sun: Sunshine }

fn plain_setting(seed: u64) -> Setting {
  var rng = random.new(seed)
  site = samples.random_farm(edit rng)
  sun = samples.random_sun(edit rng)
  Setting { site, has_priority: false, sun }
}

fn expect_traps_found(setting: Setting) {
  Setting { site, has_priority, sun } = setting
  for trap in traps(site, sun, has_priority, low: -12_000, high: 12_000) {
    expect disagreements(trap.site, sun, [trap.kvar], has_priority) == []
  }
}

test "on any farm, a bound that grazes a peak or a trough shows on the map" (seed: u64) {
  set_time_limit(10m)
  expect_traps_found(plain_setting(seed))
}

test "a bound that grazes a peak shows where a trough is close by, as inverters are held in turn" {
  (seed, fingerprint) = each(
    (57, "406fb498"),
    (86, "f11f67bf"),
    (242, "3cd84273"),
    (698, "66b96792"),
    (92117786027948, "d394d478"),
  )

  setting = plain_setting(u64(seed))
  expect samples.fingerprint(setting) == fingerprint
  expect_traps_found(setting)
}

fn setting_that_gives_up(seed: u64) -> Setting {
  var rng = random.new(seed), site = samples.oversized_farm(edit rng)
  has_priority = rng.below(3) > 0
  if has_priority and rng.below(2) == 0 { site.grid.max_export_mw = none }
  Setting { site, has_priority, sun: F64(25 + 25 * rng.below(4)) }
}

// The map is slower with a limit or priority, so this sets only the traps within 200 kvar of
// `kvar`.
fn expect_traps_found_near(setting: Setting, kvar: Int) {
  Setting { site, has_priority, sun } = setting
  expect disagreements(site, sun, List.filled_by(20, i => kvar + 1201 * (i - 10)), has_priority)
    == []
  for trap in traps(site, sun, has_priority, kvar - 205, kvar + 205) {
    expect disagreements(trap.site, sun, [trap.kvar], has_priority) == []
  }
}

test "on any farm that gives up MW, the map agrees with solving single requests" (seed: u64) {
  set_time_limit(10m)
  var rng = random.new(seed)
  expect_traps_found_near(setting_that_gives_up(seed), rng.below(24_000) - 12_000)
}

test "a bound that grazes a peak or a trough shows where inverters are raised" {
  set_time_limit(120s)
  (seed, fingerprint, kvar) = each(
    (10_023, "c0166eef", 15_559),
    (10_037, "93fc9714", 6923),
    (30_012, "9bff20ab", 10_748),
    (40_006, "846e8642", -5368),
  )

  setting = setting_that_gives_up(u64(seed))
  expect samples.fingerprint(setting) == fingerprint
  expect_traps_found_near(setting, kvar)
}

// Sets one in each stretch where the taps leave their positions and come back. A bus's voltage
// jumps there, and its bound goes halfway up the jump.
fn tap_traps(listed: Farm, sun: Sunshine) -> List<Trap> {
  site = without_bounds(live.live_part(listed))
  circuit = Network(site)
  scan = scan_of(circuit, sun, -12_000, 12_000, stride: 151)
  var found = List<Trap>()
  for i in 1..scan.size {
    (kvar, inside) = scan[i]
    before = scan[i - 1].1
    (_, after) = scan[i..].first_where(((_, next)) => next.positions != inside.positions) else break
    if after.positions != before.positions { continue }

    gauge = Gauge.voltage(circuit.changers[0].bus)
    bound = (gauge.value(circuit, before) + gauge.value(circuit, inside)) / 2.0
    found.push(Trap { site: gauge.bounded(site, bound), kvar })
  }

  found
}

// An inverter that delivers nothing leaves every flow as it was, but moves the sampled requests.
fn with_idle_inverter(take site: Farm, mva: F64) -> Farm {
  site.inverters.push(farm.Inverter {
    name: "idle",
    bus: site.grid.bus,
    mva,
    peak_mw: 0.0,
    max_supply_mvar: 0.0,
    max_absorb_mvar: 0.0,
  })

  site
}

test "on any farm, a stretch where the taps rest differently shows on the map" (seed: u64) {
  set_time_limit(10m)
  var rng = random.new(seed), found = List<Trap>()
  sun = samples.random_sun(edit rng)
  while found.is_empty() { found = tap_traps(samples.tangled_farm(edit rng), sun) }

  trap = found[rng.below(found.size)]
  for _ in 0..3 {
    resampled = with_idle_inverter(trap.site, samples.between(edit rng, 1.0, 100.0))
    expect disagreements(resampled, sun, [trap.kvar]) == []
  }
}

test "the search leaves no more than a 32nd of the inverters' rating untried" {
  tried = survey(Network(samples.one_cable(1e-5, 1e-5)), 0.0).map(trial => trial.kvar)
  for kvar in -10_000..=10_000 { expect tried.any(each => kvar <= each < kvar + 313) }
}

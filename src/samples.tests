// Farms that the tests of several modules share.
//
// Some tests keep a seed that once found a bug. Its farm depends on the order of every draw in this
// file, so those tests check it by `fingerprint`. To draw something new, add a function.
import codec
import json { Json }
import random
import sha256
import ./dispatch { Sunshine }
import ./farm { Farm }
import ./farm_files

pub fn meadow() -> Farm { farm.parse(farm_files.meadow) }

// A 10 MVA inverter with 8 MW of panels, at the end of a 10 kV cable from a stiff grid.
pub fn one_cable(r_ohms: F64, x_ohms: F64) -> Farm {
  Farm {
    frequency_hz: 50.0,
    grid: farm.Grid { bus: "grid" },
    buses: [farm.Bus { name: "grid", kv: 10.0 }, farm.Bus { name: "field", kv: 10.0 }],
    cables: [
      farm.Cable {
        name: "line",
        from: "grid",
        to: "field",
        km: 1.0,
        r_ohm_per_km: r_ohms,
        x_ohm_per_km: x_ohms,
        max_amps: 1000.0,
      },
    ],
    inverters: [farm.Inverter { name: "unit", bus: "field", mva: 10.0, peak_mw: 8.0 }],
  }
}

// The same inverter behind a lossless transformer, in place of the cable.
pub fn one_transformer(mva: F64) -> Farm {
  unit = farm.Transformer {
    name: "main",
    high: "grid",
    low: "field",
    mva,
    impedance_percent: 8.0,
    load_loss_kw: 0.0,
  }

  Farm { ..one_cable(0.0, 1.0), cables: [], transformers: [unit] }
}

// Tells whether a kept seed still draws what it drew when it found its bug.
pub fn fingerprint<T: Json>(drawn: T) -> Text { codec.hex(sha256.sha256(json.encode(drawn))[..4]) }

pub fn between(edit rng: random.Rng, low: F64, high: F64) -> F64 {
  low + (high - low) * rng.float()
}

// Night, full sun or a quarter in between.
pub fn random_sun(edit rng: random.Rng) -> Sunshine { F64(25 * rng.below(5)) }

pub fn total_mva(site: Farm) -> F64 { site.inverters.sum(each => F64(each.mva)) }

// A plausible farm of up to six fields. It may have a weak grid, parallel transformers, a ring,
// taps behind other taps, a deadband that hunts, thin cables and equipment that's switched off.
pub fn random_farm(edit rng: random.Rng) -> Farm {
  var site = Farm {
    frequency_hz: if rng.below(2) == 0 { 50.0 } else { 60.0 },
    grid: farm.Grid { bus: "grid", voltage_pu: between(edit rng, 0.95, 1.05) },
    buses: [farm.Bus { name: "mv0", kv: 33.0 }, farm.Bus { name: "grid", kv: 132.0 }],
  }

  if rng.below(3) > 0 {
    site.grid.short_circuit_mva = between(edit rng, 150.0, 900.0)
  }

  for i in 0..1 + rng.below(2) {
    site.transformers.push(random_transformer(edit rng, "main{i}", "grid", "mv0", 25.0))
  }

  field_count = 1 + rng.below(6)
  for i in 1..=field_count {
    site.buses.push(farm.Bus { name: "mv{i}", kv: 33.0, min_pu: 0.95, max_pu: 1.04 })
    site.buses.push(farm.Bus { name: "lv{i}", kv: 0.69 })
    site.cables.push(random_cable(edit rng, "cable{i}", "mv{rng.below(i)}", "mv{i}"))
    site.transformers.push(random_transformer(edit rng, "tx{i}", "mv{i}", "lv{i}", 5.0))
    site.inverters.push(random_inverter(edit rng, "inverter{i}", "lv{i}"))
  }

  if rng.below(2) == 0 {
    site.cables.push(random_cable(edit rng, "tie", "mv{field_count}", "mv0"))
  }

  if rng.below(3) == 0 {
    standby = random_transformer(edit rng, "standby", "grid", "mv0", 25.0)
    site.transformers.insert(0, farm.Transformer { ..standby, connected: false })
  }

  site
}

// As above, on a grid of 1.5 to 5 times the inverters' MVA, with main taps up to 24% from nominal.
// Those in parallel are sometimes far apart.
pub fn weak_farm(edit rng: random.Rng) -> Farm {
  var site = random_farm(edit rng)
  site.grid.short_circuit_mva = total_mva(site) * between(edit rng, 1.5, 5.0)
  site.grid.x_over_r = between(edit rng, 1.0, 20.0)

  var position = rng.below(33) - 16
  for edit unit in site.transformers {
    if unit.high != "grid" { continue }
    if rng.below(3) == 0 { position = rng.below(33) - 16 }
    edit tap = unit.tap else panic("they all have taps")
    tap = farm.Tap { ..tap, lowest: -16, highest: 16, step_percent: 1.5, position }
  }

  site
}

// As `random_farm`, with main taps in parallel whose deadbands barely overlap. They pull against
// each other, so where they come to rest changes back and forth as the request rises.
pub fn tangled_farm(edit rng: random.Rng) -> Farm {
  var site = random_farm(edit rng)
  var rival = random_transformer(edit rng, "rival", "grid", "mv0", 25.0)
  edit tap = rival.tap else panic("they all have taps")
  tap.control = farm.TapControl { min_pu: 0.97, max_pu: between(edit rng, 0.99, 0.995) }
  site.transformers.push(rival)
  site
}

// Adds panels, so that many inverters clip, and leaves some with no Mvar limits.
pub fn oversize(edit site: Farm, edit rng: random.Rng) {
  for edit inverter in site.inverters {
    inverter.peak_mw *= 1.4
    if rng.below(2) == 0 {
      inverter.max_supply_mvar = none
      inverter.max_absorb_mvar = none
    }
  }
}

// As `random_farm`, oversized, and with a limit on the export.
pub fn oversized_farm(edit rng: random.Rng) -> Farm {
  var site = random_farm(edit rng)
  oversize(edit site, edit rng)
  farm_mva = total_mva(site)
  site.grid.max_export_mw = if rng.below(10) == 0 {
    0.0
  } else {
    farm_mva * between(edit rng, 0.2, 1.0)
  }

  site
}

// Two to four inverters of 10 kVA to 100 MVA, each behind a transformer of its own size. Any of
// them may have little or no room, in one direction or both, or a line that's too weak for its
// whole rating.
pub fn uneven_farm(edit rng: random.Rng) -> Farm {
  var site = Farm {
    frequency_hz: 50.0,
    grid: farm.Grid { bus: "grid", x_over_r: between(edit rng, 1.0, 20.0) },
    buses: [farm.Bus { name: "grid", kv: 132.0 }, farm.Bus { name: "mv", kv: 33.0 }],
  }

  for i in 0..2 + rng.below(3) {
    mva = 10.0.pow(between(edit rng, -2.0, 2.0))
    impedance_pu = if rng.below(3) == 0 { between(edit rng, 0.05, 0.6) } else { 0.01 }
    ohms = impedance_pu * 33.0 * 33.0 / mva
    radians = between(edit rng, 0.3, 1.5)
    site.buses.push(farm.Bus { name: "mv{i}", kv: 33.0 })
    site.buses.push(farm.Bus { name: "lv{i}", kv: 0.69 })
    site.cables.push(farm.Cable {
      name: "line{i}",
      from: "mv",
      to: "mv{i}",
      km: 1.0,
      r_ohm_per_km: ohms * radians.cos(),
      x_ohm_per_km: ohms * radians.sin(),
      max_amps: 1e4,
    })

    site.transformers.push(fixed_transformer(edit rng, "tx{i}", "mv{i}", "lv{i}", 1.2 * mva))
    site.inverters.push(farm.Inverter {
      name: "inverter{i}",
      bus: "lv{i}",
      mva,
      peak_mw: mva * between(edit rng, 0.3, 1.3),
      max_supply_mvar: random_mvar_limit(edit rng, mva),
      max_absorb_mvar: random_mvar_limit(edit rng, mva),
      reactive_at_night: rng.below(3) > 0,
    })
  }

  farm_mva = total_mva(site)
  site.grid.short_circuit_mva = farm_mva * 10.0.pow(between(edit rng, 0.3, 3.0))
  site.transformers.push(fixed_transformer(edit rng, "main", "grid", "mv", 1.2 * farm_mva))
  site
}

fn random_mvar_limit(edit rng: random.Rng, mva: F64) -> farm.NonNegative? {
  match rng.below(4) {
    0 => 0.0
    1 => mva * between(edit rng, 0.0, 0.6)
    else => none
  }
}

fn fixed_transformer(
  edit rng: random.Rng,
  name: Str,
  high: Str,
  low: Str,
  mva: F64,
) -> farm.Transformer {
  farm.Transformer {
    name,
    high,
    low,
    mva,
    impedance_percent: between(edit rng, 4.0, 12.0),
    load_loss_kw: mva * between(edit rng, 3.0, 15.0),
  }
}

// A farm on a grid of 0.4 to 2.5 times its MVA, so that many requests are near or past collapse.
pub fn frail_farm(edit rng: random.Rng) -> Farm {
  var site = if rng.below(2) == 0 { uneven_farm(edit rng) } else { weak_farm(edit rng) }
  farm_mva = total_mva(site)
  site.grid.short_circuit_mva = farm_mva * between(edit rng, 0.4, 2.5)
  if rng.below(2) == 0 { oversize(edit site, edit rng) }
  if rng.below(3) == 0 { site.grid.max_export_mw = farm_mva * rng.float() }
  if rng.below(3) == 0 {
    for edit cable in site.cables { cable.km *= 5.0 }
  }

  site
}

fn random_cable(edit rng: random.Rng, name: Str, from: Str, to: Str) -> farm.Cable {
  farm.Cable {
    name,
    from,
    to,
    km: between(edit rng, 0.05, 8.0),
    r_ohm_per_km: between(edit rng, 0.05, 0.4),
    x_ohm_per_km: between(edit rng, 0.1, 0.2),
    c_nf_per_km: between(edit rng, 0.0, 350.0),
    max_amps: between(edit rng, 70.0, 500.0),
    connected: rng.below(10) > 0,
  }
}

fn random_transformer(
  edit rng: random.Rng,
  name: Str,
  high: Str,
  low: Str,
  mva: F64,
) -> farm.Transformer {
  is_main = high == "grid"
  var tap = farm.Tap { lowest: -6, highest: 7, step_percent: 1.25, position: rng.below(5) - 2 }
  if is_main or rng.below(4) == 0 {
    tap.control = farm.TapControl { min_pu: 0.99, max_pu: between(edit rng, 0.999, 1.035) }
  }

  farm.Transformer {
    name,
    high,
    low,
    mva,
    impedance_percent: between(edit rng, 5.0, 12.0),
    load_loss_kw: mva * between(edit rng, 3.0, 10.0),
    no_load_loss_kw: mva * between(edit rng, 0.0, 1.0),
    magnetizing_kvar: mva * between(edit rng, 0.0, 5.0),
    high_kv: (if is_main { 132.0 } else { 33.0 }) * between(edit rng, 0.98, 1.02),
    low_kv: (if is_main { 33.0 } else { 0.69 }) * between(edit rng, 0.98, 1.02),
    tap,
  }
}

pub fn random_inverter(edit rng: random.Rng, name: Str, bus: Str) -> farm.Inverter {
  farm.Inverter {
    name,
    bus,
    mva: between(edit rng, 3.0, 5.0),
    peak_mw: between(edit rng, 2.0, 5.0),
    max_supply_mvar: between(edit rng, 1.0, 5.0),
    max_absorb_mvar: between(edit rng, 1.0, 3.0),
    max_amps: between(edit rng, 3500.0, 6000.0),
    reactive_at_night: rng.below(3) > 0,
    connected: rng.below(10) > 0,
  }
}

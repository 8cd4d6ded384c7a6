// A farm as the engineer lists it, in the units of its datasheets.
import json { Json }

// A million is far beyond any real equipment in these units, and keeps products of them finite.
pub type Positive = F64 where 1e-6 <= it <= 1e6, "must be from 0.000001 to 1000000"
pub type NonNegative = F64 where 0.0 <= it <= 1e6, "must be from 0 to 1000000"

// A voltage as a fraction of nominal. The bound catches one that's given in percent or kilovolts.
pub type PerUnit = F64 where 0.0 < it <= 2.0, "must be above 0 and at most 2 per unit"
pub type TapPosition = Int where -1000 <= it <= 1000
pub type Name = Text where not it.is_blank(), "can't be blank"

pub data Farm is Json {
  frequency_hz: Positive,
  grid: Grid,
  buses: List<Bus>,
  cables: List<Cable> = [],
  transformers: List<Transformer> = [],
  inverters: List<Inverter> = [],
}

// A voltage source behind an impedance. With no short-circuit level, it holds its bus's voltage.
pub data Grid {
  bus: Name,
  voltage_pu: PerUnit = 1.0,
  short_circuit_mva: Positive? = none,
  x_over_r: NonNegative = 10.0,
  max_export_mw: NonNegative? = none,  // Metered at its bus.
}

pub data Bus { name: Name, kv: Positive, min_pu: PerUnit = 0.9, max_pu: PerUnit = 1.1 }
  where min_pu < max_pu, "min_pu must be below max_pu"

pub data Cable {
  name: Name,
  from: Name,
  to: Name,
  km: Positive,
  r_ohm_per_km: NonNegative,
  x_ohm_per_km: NonNegative,
  c_nf_per_km: NonNegative = 0.0,
  max_amps: Positive,
  connected: Bool = true,
}

pub data Transformer {
  name: Name,
  high: Name,
  low: Name,
  mva: Positive,
  impedance_percent: Positive,
  load_loss_kw: NonNegative,
  no_load_loss_kw: NonNegative = 0.0,
  magnetizing_kvar: NonNegative = 0.0,
  // A winding is rated at its bus's voltage, unless this says otherwise.
  high_kv: Positive? = none,
  low_kv: Positive? = none,
  tap: Tap? = none,
  connected: Bool = true,
}
  where load_loss_kw <= 10.0 * impedance_percent * mva,
    "load_loss_kw implies more resistance than impedance_percent allows"

// Each step up adds `step_percent` to the high winding's turns, which lowers the low side's
// voltage.
pub data Tap {
  lowest: TapPosition,
  highest: TapPosition,
  step_percent: Positive,
  position: TapPosition = 0,
  control: TapControl? = none,
}
  where lowest <= position <= highest, "position must be from lowest to highest",
    F64(lowest) * step_percent > -100.0, "the lowest position leaves the winding no turns"

// The tap moves while the low side's voltage is outside this deadband.
pub data TapControl { min_pu: PerUnit, max_pu: PerUnit }
  where min_pu < max_pu, "min_pu must be below max_pu"

pub data Inverter {
  name: Name,
  bus: Name,
  mva: Positive,
  peak_mw: NonNegative,  // What its panels would deliver in full sun, were there no rating.
  max_supply_mvar: NonNegative? = none,
  max_absorb_mvar: NonNegative? = none,
  max_amps: Positive? = none,
  reactive_at_night: Bool = true,
  connected: Bool = true,
}

pub data Invalid { message: Text }

// Reads a farm, and checks that its parts fit together.
pub fn parse(source: [u8]) -> Farm {
  farm = json.decode_strict<Farm>(source, accepts_non_finite: false) catch e {
    fail Invalid { message: "{e}" }
  }

  check_unique("buses", farm.buses.map(bus => bus.name))
  check_unique("pieces of equipment", farm.equipment_names())
  check_wiring(farm)
  farm
}

pub fn Farm.equipment_names(self) -> List<Name> {
  @cables.map(cable => cable.name)
    + @transformers.map(transformer => transformer.name)
    + @inverters.map(inverter => inverter.name)
}

fn check_unique(kind: Str, names: [Name]) {
  var seen = Set<Text>()
  for name in names {
    if seen.has(name) { fail Invalid { message: "two {kind} are named {name}" } }
    seen.add(name)
  }
}

fn check_wiring(farm: Farm) {
  levels = Levels { kv_by_bus: Map.of(farm.buses, bus => (bus.name, bus.kv)) }
  _ = levels.at("the grid", farm.grid.bus)
  for inverter in farm.inverters { _ = levels.at("inverter {inverter.name}", inverter.bus) }

  for cable in farm.cables {
    owner = "cable {cable.name}"
    (from, to) = levels.across(owner, cable.from, cable.to)
    if from != to {
      fail Invalid { message: "{owner} joins {from} kV to {to} kV" }
    }
  }

  for transformer in farm.transformers {
    owner = "transformer {transformer.name}"
    (high, low) = levels.across(owner, transformer.high, transformer.low)
    if high < low {
      fail Invalid { message: "{owner} has its high and low sides swapped" }
    }
  }
}

// The buses' nominal voltages. A lookup that fails blames `owner`, which named the bus.
type Levels { kv_by_bus: Map<Name, Positive> }

fn Levels.at(self, owner: Str, bus: Name) -> F64 {
  @kv_by_bus.get(bus) else fail Invalid { message: "{owner} is on bus {bus}, which isn't listed" }
}

fn Levels.across(self, owner: Str, from: Name, to: Name) -> (F64, F64) {
  if from == to {
    fail Invalid { message: "{owner} joins bus {from} to itself" }
  }

  (@at(owner, from), @at(owner, to))
}

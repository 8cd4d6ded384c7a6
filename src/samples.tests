// Farms that the tests of several modules share.
import ./farm { Farm }

pub const meadow_json: Str = embed "../examples/meadow.json"

pub fn meadow() -> Farm { farm.parse(meadow_json) }

// A 10 MVA inverter with 8 MW of panels, at the end of a 10 kV cable from a stiff grid.
pub fn one_cable(r_ohms: F64, x_ohms: F64) -> Farm {
  Farm {
    frequency_hz: 50.0,
    grid: farm.Grid { bus: "grid" },
    buses: [farm.Bus { name: "grid", kv: 10.0 }, farm.Bus { name: "field", kv: 10.0 }],
    cables: [
      farm.Cable {
        name: "line",
        from: "grid",
        to: "field",
        km: 1.0,
        r_ohm_per_km: r_ohms,
        x_ohm_per_km: x_ohms,
        max_amps: 1000.0,
      },
    ],
    inverters: [farm.Inverter { name: "unit", bus: "field", mva: 10.0, peak_mw: 8.0 }],
  }
}

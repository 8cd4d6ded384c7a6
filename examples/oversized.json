{
  "frequency_hz": 50,
  "grid": {"bus": "grid", "short_circuit_mva": 600, "max_export_mw": 14},
  "buses": [
    {"name": "grid", "kv": 132},
    {"name": "collector", "kv": 33, "min_pu": 0.94, "max_pu": 1.06},
    {"name": "field", "kv": 33, "min_pu": 0.94, "max_pu": 1.06}
  ],
  "cables": [
    {"name": "feeder", "from": "collector", "to": "field", "km": 4,
     "r_ohm_per_km": 0.16, "x_ohm_per_km": 0.12, "c_nf_per_km": 230, "max_amps": 300}
  ],
  "transformers": [
    {"name": "main", "high": "grid", "low": "collector", "mva": 25, "impedance_percent": 12,
     "load_loss_kw": 110, "no_load_loss_kw": 14, "magnetizing_kvar": 40,
     "tap": {"lowest": -9, "highest": 9, "step_percent": 1.25,
             "control": {"min_pu": 0.99, "max_pu": 1.01}}}
  ],
  "inverters": [
    {"name": "east", "bus": "field", "mva": 8, "peak_mw": 10,
     "max_supply_mvar": 4.8, "max_absorb_mvar": 4.8},
    {"name": "west", "bus": "field", "mva": 6, "peak_mw": 7,
     "max_supply_mvar": 4.5, "max_absorb_mvar": 4.5, "reactive_at_night": false},
    {"name": "shaded", "bus": "collector", "mva": 5, "peak_mw": 3,
     "max_supply_mvar": 3, "max_absorb_mvar": 3},
    {"name": "spare", "bus": "field", "mva": 8, "peak_mw": 10, "connected": false}
  ]
}

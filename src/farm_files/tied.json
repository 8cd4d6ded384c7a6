{
  "frequency_hz": 50,
  "grid": {"bus": "grid", "voltage_pu": 1.0, "short_circuit_mva": 800, "x_over_r": 10},
  "buses": [
    {"name": "grid", "kv": 132},
    {"name": "collector", "kv": 33, "min_pu": 0.94, "max_pu": 1.06},
    {"name": "north", "kv": 33, "min_pu": 0.94, "max_pu": 1.06},
    {"name": "south", "kv": 33, "min_pu": 0.94, "max_pu": 1.06},
    {"name": "north-lv", "kv": 0.69},
    {"name": "south-lv", "kv": 0.69},
    {"name": "east", "kv": 33}
  ],
  "cables": [
    {"name": "north-feeder", "from": "collector", "to": "north", "km": 2.5, "r_ohm_per_km": 0.16,
     "x_ohm_per_km": 0.12, "c_nf_per_km": 230, "max_amps": 330},
    {"name": "south-feeder", "from": "collector", "to": "south", "km": 7, "r_ohm_per_km": 0.41,
     "x_ohm_per_km": 0.14, "c_nf_per_km": 170, "max_amps": 150, "connected": false},
    {"name": "tie", "from": "north", "to": "south", "km": 3, "r_ohm_per_km": 0.16,
     "x_ohm_per_km": 0.12, "max_amps": 330, "c_nf_per_km": 230},
    {"name": "east-feeder", "from": "collector", "to": "east", "km": 1, "r_ohm_per_km": 0.16,
     "x_ohm_per_km": 0.12, "max_amps": 330, "connected": false}
  ],
  "transformers": [
    {"name": "main", "high": "grid", "low": "collector", "mva": 20, "impedance_percent": 12,
     "load_loss_kw": 95, "no_load_loss_kw": 14, "magnetizing_kvar": 40,
     "tap": {"lowest": -4, "highest": 4, "step_percent": 1.25, "position": 0,
             "control": {"min_pu": 0.99, "max_pu": 1.01}}},
    {"name": "north-tx", "high": "north", "low": "north-lv", "mva": 9.5, "impedance_percent": 7,
     "load_loss_kw": 70, "no_load_loss_kw": 7, "magnetizing_kvar": 25},
    {"name": "south-tx", "high": "south", "low": "south-lv", "mva": 9.5, "impedance_percent": 7,
     "load_loss_kw": 70, "no_load_loss_kw": 7, "magnetizing_kvar": 25}
  ],
  "inverters": [
    {"name": "north-1", "bus": "north-lv", "mva": 4.4, "peak_mw": 4.2, "max_supply_mvar": 2.64,
     "max_absorb_mvar": 2.64, "max_amps": 1500},
    {"name": "north-2", "bus": "north-lv", "mva": 4.4, "peak_mw": 3.8, "max_supply_mvar": 2.64,
     "max_absorb_mvar": 2.64},
    {"name": "south-1", "bus": "south-lv", "mva": 4.4, "peak_mw": 4.0, "max_supply_mvar": 2.64,
     "max_absorb_mvar": 2.64},
    {"name": "south-2", "bus": "south-lv", "mva": 4.4, "peak_mw": 4.0, "max_supply_mvar": 2.64,
     "max_absorb_mvar": 2.64, "reactive_at_night": false},
    {"name": "spare", "bus": "south-lv", "mva": 4.4, "peak_mw": 4.0, "connected": false},
    {"name": "east-1", "bus": "east", "mva": 4.4, "peak_mw": 4}
  ]
}

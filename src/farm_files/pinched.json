{
  "frequency_hz": 50,
  "grid": {"bus": "grid", "max_export_mw": 13.55},
  "buses": [
    {"name": "grid", "kv": 33},
    {"name": "field", "kv": 33}
  ],
  "cables": [
    {"name": "line", "from": "grid", "to": "field", "km": 1, "r_ohm_per_km": 0,
     "x_ohm_per_km": 0.1, "max_amps": 400}
  ],
  "inverters": [
    {"name": "a", "bus": "field", "mva": 5, "peak_mw": 5.9},
    {"name": "b", "bus": "field", "mva": 20, "peak_mw": 10, "max_supply_mvar": 0,
     "max_absorb_mvar": 0}
  ]
}

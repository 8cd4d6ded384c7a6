{
  "frequency_hz": 50,
  "grid": {"bus": "grid", "max_export_mw": 43.28},
  "buses": [
    {"name": "grid", "kv": 33},
    {"name": "far", "kv": 33}
  ],
  "cables": [
    {"name": "line", "from": "grid", "to": "far", "km": 15, "r_ohm_per_km": 0.15,
     "x_ohm_per_km": 0.4, "max_amps": 1000}
  ],
  "inverters": [
    {"name": "field", "bus": "far", "mva": 45, "peak_mw": 50},
    {"name": "yard", "bus": "grid", "mva": 6, "peak_mw": 2}
  ]
}

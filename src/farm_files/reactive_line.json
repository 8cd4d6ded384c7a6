{
  "frequency_hz": 50,
  "grid": {"bus": "grid"},
  "buses": [
    {"name": "grid", "kv": 10},
    {"name": "field", "kv": 10, "max_pu": 1.25}
  ],
  "cables": [
    {"name": "line", "from": "grid", "to": "field", "km": 20, "r_ohm_per_km": 0,
     "x_ohm_per_km": 0.375, "max_amps": 600}
  ],
  "inverters": [
    {"name": "pv", "bus": "field", "mva": 10, "peak_mw": 12}
  ]
}

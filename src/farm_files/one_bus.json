{
  "frequency_hz": 50,
  "grid": {"bus": "grid"},
  "buses": [
    {"name": "grid", "kv": 33}
  ],
  "inverters": [
    {"name": "a", "bus": "grid", "mva": 5, "peak_mw": 6},
    {"name": "b", "bus": "grid", "mva": 10, "peak_mw": 10, "max_supply_mvar": 2.8},
    {"name": "c", "bus": "grid", "mva": 5, "peak_mw": 3}
  ]
}

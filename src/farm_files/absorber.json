{
  "frequency_hz": 50,
  "grid": {"bus": "grid"},
  "buses": [
    {"name": "grid", "kv": 33},
    {"name": "big", "kv": 0.69},
    {"name": "small", "kv": 0.4}
  ],
  "transformers": [
    {"name": "big-tx", "high": "grid", "low": "big", "mva": 11, "impedance_percent": 6,
     "load_loss_kw": 80},
    {"name": "small-tx", "high": "grid", "low": "small", "mva": 0.25, "impedance_percent": 6,
     "load_loss_kw": 3}
  ],
  "inverters": [
    {"name": "field", "bus": "big", "mva": 10, "peak_mw": 8, "max_supply_mvar": 0},
    {"name": "roof", "bus": "small", "mva": 0.2, "peak_mw": 0.16}
  ]
}

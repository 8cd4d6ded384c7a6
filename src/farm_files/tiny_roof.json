{
  "frequency_hz": 50,
  "grid": {"bus": "grid"},
  "buses": [
    {"name": "grid", "kv": 132},
    {"name": "big", "kv": 33},
    {"name": "small", "kv": 0.4}
  ],
  "transformers": [
    {"name": "big-tx", "high": "grid", "low": "big", "mva": 110, "impedance_percent": 12,
     "load_loss_kw": 400},
    {"name": "small-tx", "high": "big", "low": "small", "mva": 0.1, "impedance_percent": 4,
     "load_loss_kw": 1.5}
  ],
  "inverters": [
    {"name": "field", "bus": "big", "mva": 100, "peak_mw": 90, "max_supply_mvar": 33,
     "max_absorb_mvar": 33},
    {"name": "roof", "bus": "small", "mva": 0.08, "peak_mw": 0.05}
  ]
}

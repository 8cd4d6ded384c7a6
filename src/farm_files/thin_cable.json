{
  "frequency_hz": 50,
  "grid": {"bus": "grid"},
  "buses": [
    {"name": "grid", "kv": 33},
    {"name": "big", "kv": 0.69},
    {"name": "shed", "kv": 0.69}
  ],
  "cables": [
    {"name": "thin", "from": "big", "to": "shed", "km": 6, "r_ohm_per_km": 0.4,
     "x_ohm_per_km": 0.35, "max_amps": 150}
  ],
  "transformers": [
    {"name": "tx", "high": "grid", "low": "big", "mva": 11, "impedance_percent": 6,
     "load_loss_kw": 80}
  ],
  "inverters": [
    {"name": "field", "bus": "big", "mva": 10, "peak_mw": 8, "max_absorb_mvar": 0},
    {"name": "roof", "bus": "shed", "mva": 0.1, "peak_mw": 0.04}
  ]
}

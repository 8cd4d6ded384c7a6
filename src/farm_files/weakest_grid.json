{
  "frequency_hz": 50,
  "grid": {"bus": "grid", "short_circuit_mva": 5, "x_over_r": 3},
  "buses": [
    {"name": "grid", "kv": 33},
    {"name": "site", "kv": 33},
    {"name": "lv", "kv": 0.69}
  ],
  "cables": [
    {"name": "line", "from": "grid", "to": "site", "km": 10, "r_ohm_per_km": 0.2,
     "x_ohm_per_km": 0.12, "c_nf_per_km": 200, "max_amps": 400}
  ],
  "transformers": [
    {"name": "tx", "high": "site", "low": "lv", "mva": 6, "impedance_percent": 6,
     "load_loss_kw": 50}
  ],
  "inverters": [
    {"name": "pv", "bus": "lv", "mva": 5, "peak_mw": 6}
  ]
}

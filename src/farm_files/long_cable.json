{
  "frequency_hz": 50,
  "grid": {"bus": "grid", "voltage_pu": 0.97, "short_circuit_mva": 4.5, "x_over_r": 2},
  "buses": [
    {"name": "grid", "kv": 33},
    {"name": "site", "kv": 33},
    {"name": "lv", "kv": 0.69}
  ],
  "cables": [
    {"name": "line", "from": "grid", "to": "site", "km": 25, "r_ohm_per_km": 0.16,
     "x_ohm_per_km": 0.12, "c_nf_per_km": 200, "max_amps": 400}
  ],
  "transformers": [
    {"name": "tx", "high": "site", "low": "lv", "mva": 3.6, "impedance_percent": 6,
     "load_loss_kw": 30}
  ],
  "inverters": [
    {"name": "pv", "bus": "lv", "mva": 3, "peak_mw": 2.1}
  ]
}

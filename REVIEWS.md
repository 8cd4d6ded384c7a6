# Reviews

Bugs 1 to 3 below have since been fixed, and the owner has settled the questions. NOTES.md has the rules.

## 2027-01-08, at f13c46b
Two bugs, both on farms that have one inverter much smaller than the rest. The right answers come from a separate solver, written for this review from NOTES.md.

### Bug 1: a range ends far too early, at a false "no convergence"
A field that may only absorb, beside a small roof, on an infinite grid:

    {"frequency_hz": 50, "grid": {"bus": "grid"},
     "buses": [{"name": "grid", "kv": 33}, {"name": "big", "kv": 0.69}, {"name": "small", "kv": 0.4}],
     "transformers": [
      {"name": "big-tx", "high": "grid", "low": "big", "mva": 11, "impedance_percent": 6, "load_loss_kw": 80},
      {"name": "small-tx", "high": "grid", "low": "small", "mva": 0.25, "impedance_percent": 6, "load_loss_kw": 3}],
     "inverters": [
      {"name": "field", "bus": "big", "mva": 10, "peak_mw": 8, "max_supply_mvar": 0},
      {"name": "roof", "bus": "small", "mva": 0.2, "peak_mw": 0.16}]}

| Command | Right answer | What it did |
|-|-|-|
| `range --firm` | Firm from -6.704, limited by inverter ratings. At night, from -10.820. | Firm from -2.047, and every level from about -2.05, limited by "no convergence". |
| `solve --sun 50 --mvar -4` | Offered, with every bus above 0.98 per unit and both transformers about half loaded. | Not offered (no convergence). |
| `solve --sun 50 --mvar -2.08` | Offered. | Not offered. It shows `small` at 0.046 per unit, 920 kW lost, and the roof *supplying* at its rating. |

A limit on supplying can't stop the farm from absorbing, and with `max_supply_mvar` at 0.001 the program gives the right answers itself. The farm is nowhere near collapse, so this breaks rule 7 in NOTES.md, and the operator's form would get less than a third of what the farm can absorb. A generated farm, whose largest inverter was only six times its smallest, did it too.

### Bug 2: `solve` refuses good requests inside the firm range, and shows a collapsed bus
A 100 MVA field with an 80 kVA roof. No limit is 0 here:

    {"frequency_hz": 50, "grid": {"bus": "grid"},
     "buses": [{"name": "grid", "kv": 132}, {"name": "big", "kv": 33}, {"name": "small", "kv": 0.4}],
     "transformers": [
      {"name": "big-tx", "high": "grid", "low": "big", "mva": 110, "impedance_percent": 12, "load_loss_kw": 400},
      {"name": "small-tx", "high": "big", "low": "small", "mva": 0.1, "impedance_percent": 4, "load_loss_kw": 1.5}],
     "inverters": [
      {"name": "field", "bus": "big", "mva": 100, "peak_mw": 90, "max_supply_mvar": 33, "max_absorb_mvar": 33},
      {"name": "roof", "bus": "small", "mva": 0.08, "peak_mw": 0.05}]}

| Command | Right answer | What it did |
|-|-|-|
| `solve --mvar -33.04` | Offered, with `small` at 0.9724 per unit and 303 kW lost. | Not offered (low voltage at small, current in small-tx), with `small` at 0.0217 per unit and 1,185 kW lost. |
| `solve --mvar -33.06` | Offered, with the same figures. | Not offered (no convergence). |

It refuses all 36 requests from -33.062 to -33.027, and offers those on either side with `small` at 0.9724. `range --firm` shows no gap: -43.948 to 23.664 in full sun, and firm from -34.371. So the two commands disagree, and `solve` names limits that the farm doesn't break.

### For the owner to decide
These are known gaps, which could put a wrong figure on the operator's form.
- **Should the firm range cover sunshine between the levels?** The form says "whatever the sunshine", and the worst level needn't be a mapped one. `range examples/meadow.json --max-export 15 --firm` is firm to 6.211 Mvar, but at 97% sun the farm reaches only 6.178.
- **Which range should the form get, when gaps split the firm range?** This is the open question in NOTES.md. Of 192 generated farms that had a firm range, 73 had several. Many of those farms had narrow deadbands or tight bounds.

### What else I tried, with no bug found
- Maps of about 2,400 generated farms against solving every kvar, with rings, parallel and series taps, hunting, export limits and priority.
- About 1,500 single points against the separate solver, and the "no convergence" answers on 6,000 farms. Apart from bug 1, they differed only on weak grids, at points that neither would offer. For 652 points offered under priority, I checked the flow, and that MW go only to a rating or the limit.
- `--firm` on 300 farms, against the kvar that all levels share: its ends, ties, exit code, and that the rest of the JSON is unchanged.
- The other gaps that README.md names: 60 to 120 km of cable on a grid of twice the farm's MVA, and a limit just under the natural export. Neither gave an answer that I could fault.
- Odd numbers and options, control characters in names, a file cut short, a repeated field, a byte order mark, the program's own output as input, and a full disk.
- Speed, which is as README.md says. 200 inverters took 4 s, or 14 s with a limit and priority, and 40 with a controlled tap each took 17 s.

## 2027-01-08, second review, at 9f66ca0
The code is as it was, so bugs 1 and 2 still stand. This review looked mostly at weak grids under a limit or priority, and at the printed reports. It found one more bug.

### Bug 3: under `--reactive-priority`, `range` and `solve` can run forever
A 3 MVA farm at the end of 25 km of cable, on a grid of 1.5 times its MVA:

    {"frequency_hz": 50,
     "grid": {"bus": "grid", "voltage_pu": 0.97, "short_circuit_mva": 4.5, "x_over_r": 2},
     "buses": [{"name": "grid", "kv": 33}, {"name": "site", "kv": 33}, {"name": "lv", "kv": 0.69}],
     "cables": [{"name": "line", "from": "grid", "to": "site", "km": 25,
       "r_ohm_per_km": 0.16, "x_ohm_per_km": 0.12, "c_nf_per_km": 200, "max_amps": 400}],
     "transformers": [{"name": "tx", "high": "site", "low": "lv", "mva": 3.6, "impedance_percent": 6, "load_loss_kw": 30}],
     "inverters": [{"name": "pv", "bus": "lv", "mva": 3, "peak_mw": 2.1}]}

| Command | Right answer | What it did |
|-|-|-|
| `range --reactive-priority --firm` | Firm from -0.171 to 0.060, in well under a second. | Printed nothing, and was still running when I stopped it after 500 s. |
| `range --reactive-priority --sun 40` | From -0.462 to 0.339. | Hadn't returned in 2 s. Nor had 41%, 42% or 45%, though 39% and 50% return at once. |
| `solve --reactive-priority --sun 40 --mvar 8.835` | Not offered, at once, as 8.834 and 8.836 are. | Hadn't returned in 20 s. |

Those ranges are what the program gives without priority, in 0.01 s. Priority can't change them, since the inverter has room to spare at their ends, and it doesn't change the ends of the other ten levels. README.md says that priority takes three to ten times as long.

It happened to about one map in a thousand, with or without an export limit, and always on a weak grid. The strongest was 2.5 times the farm's MVA, and I never saw it at 3 times or more. Most of those farms had 10 km of cable or more.

### For the owner to decide
- **Should the program warn of a grid that's weaker than it's tested on?** README.md names this gap: the solver is tested down to 1.5 times the farm's MVA, and the map can miss a stretch where it goes wrong. Below that, the map can promise too much, as well as too little. In the farm above, give the grid `"short_circuit_mva": 5, "x_over_r": 3` and no `voltage_pu`, the cable 10 km at 0.2 ohm, the transformer 6 MVA and 50 kW, and the inverter 5 MVA and 6 MW. Then `range --sun 80 --firm` is firm from 0.863 to 0.979, but `solve` refuses 67 of those 117 requests, all from 0.864 to 0.932. The end at 0.863 is past the point of collapse: the same inverter output also gives a flow with `lv` at 1.21 per unit, where the report shows 0.96. I saw such ranges only on grids of at most the farm's own MVA.

### What else I tried, with no bug found
- 21,330 requests built from a known answer. A separate solver took a ceiling and a fraction, with or without priority, and found a point in bounds. The program offered every one, and none exported over 10 kW less. Taps were fixed.
- About 1,800 farms, each rewritten four ways that shouldn't move its ranges: shuffled with its cables reversed, with an inverter and a transformer split into twins, with a 1 m link at the grid's bus, and 50 times as large. No end moved by more than the rounding.
- The text table and every cell of the chart against the JSON, on 1,500 farms. The MW, losses and MW given up at their ends agree with the separate solver, apart from the weak grids above.
- What's named when a level offers nothing, an infinite grid exactly at its bus's bound, and the main breaker open.
- A file reached through a link or a pipe, a folder, UTF-16, Windows line ends, the same farm twice in one file, and wide characters in names.
- Speed with 50 and 100 inverters on weak grids, under a limit and priority: at most 4 s.

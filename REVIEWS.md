# Reviews

## 2027-01-08, at f13c46b
Two bugs, both on farms that have one inverter much smaller than the rest. The right answers come from a separate solver, written for this review from NOTES.md.

### Bug 1: a range ends far too early, at a false "no convergence"
A field that may only absorb, beside a small roof, on an infinite grid:

    {"frequency_hz": 50, "grid": {"bus": "grid"},
     "buses": [{"name": "grid", "kv": 33}, {"name": "big", "kv": 0.69}, {"name": "small", "kv": 0.4}],
     "transformers": [
      {"name": "big-tx", "high": "grid", "low": "big", "mva": 11, "impedance_percent": 6, "load_loss_kw": 80},
      {"name": "small-tx", "high": "grid", "low": "small", "mva": 0.25, "impedance_percent": 6, "load_loss_kw": 3}],
     "inverters": [
      {"name": "field", "bus": "big", "mva": 10, "peak_mw": 8, "max_supply_mvar": 0},
      {"name": "roof", "bus": "small", "mva": 0.2, "peak_mw": 0.16}]}

| Command | Right answer | What it did |
|-|-|-|
| `range --firm` | Firm from -6.704, limited by inverter ratings. At night, from -10.820. | Firm from -2.047, and every level from about -2.05, limited by "no convergence". |
| `solve --sun 50 --mvar -4` | Offered, with every bus above 0.98 per unit and both transformers about half loaded. | Not offered (no convergence). |
| `solve --sun 50 --mvar -2.08` | Offered. | Not offered. It shows `small` at 0.046 per unit, 920 kW lost, and the roof *supplying* at its rating. |

A limit on supplying can't stop the farm from absorbing, and with `max_supply_mvar` at 0.001 the program gives the right answers itself. The farm is nowhere near collapse, so this breaks rule 7 in NOTES.md, and the operator's form would get less than a third of what the farm can absorb. A generated farm, whose largest inverter was only six times its smallest, did it too.

### Bug 2: `solve` refuses good requests inside the firm range, and shows a collapsed bus
A 100 MVA field with an 80 kVA roof. No limit is 0 here:

    {"frequency_hz": 50, "grid": {"bus": "grid"},
     "buses": [{"name": "grid", "kv": 132}, {"name": "big", "kv": 33}, {"name": "small", "kv": 0.4}],
     "transformers": [
      {"name": "big-tx", "high": "grid", "low": "big", "mva": 110, "impedance_percent": 12, "load_loss_kw": 400},
      {"name": "small-tx", "high": "big", "low": "small", "mva": 0.1, "impedance_percent": 4, "load_loss_kw": 1.5}],
     "inverters": [
      {"name": "field", "bus": "big", "mva": 100, "peak_mw": 90, "max_supply_mvar": 33, "max_absorb_mvar": 33},
      {"name": "roof", "bus": "small", "mva": 0.08, "peak_mw": 0.05}]}

| Command | Right answer | What it did |
|-|-|-|
| `solve --mvar -33.04` | Offered, with `small` at 0.9724 per unit and 303 kW lost. | Not offered (low voltage at small, current in small-tx), with `small` at 0.0217 per unit and 1,185 kW lost. |
| `solve --mvar -33.06` | Offered, with the same figures. | Not offered (no convergence). |

It refuses all 36 requests from -33.062 to -33.027, and offers those on either side with `small` at 0.9724. `range --firm` shows no gap: -43.948 to 23.664 in full sun, and firm from -34.371. So the two commands disagree, and `solve` names limits that the farm doesn't break.

### For the owner to decide
These are known gaps, which could put a wrong figure on the operator's form.
- **Should the firm range cover sunshine between the levels?** The form says "whatever the sunshine", and the worst level needn't be a mapped one. `range examples/meadow.json --max-export 15 --firm` is firm to 6.211 Mvar, but at 97% sun the farm reaches only 6.178.
- **Which range should the form get, when gaps split the firm range?** This is the open question in NOTES.md. Of 192 generated farms that had a firm range, 73 had several. Many of those farms had narrow deadbands or tight bounds.

### What else I tried, with no bug found
- Maps of about 2,400 generated farms against solving every kvar, with rings, parallel and series taps, hunting, export limits and priority.
- About 1,500 single points against the separate solver, and the "no convergence" answers on 6,000 farms. Apart from bug 1, they differed only on weak grids, at points that neither would offer. For 652 points offered under priority, I checked the flow, and that MW go only to a rating or the limit.
- `--firm` on 300 farms, against the kvar that all levels share: its ends, ties, exit code, and that the rest of the JSON is unchanged.
- The other gaps that README.md names: 60 to 120 km of cable on a grid of twice the farm's MVA, and a limit just under the natural export. Neither gave an answer that I could fault.
- Odd numbers and options, control characters in names, a file cut short, a repeated field, a byte order mark, the program's own output as input, and a full disk.
- Speed, which is as README.md says. 200 inverters took 4 s, or 14 s with a limit and priority, and 40 with a controlled tap each took 17 s.

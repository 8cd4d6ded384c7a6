# solarflow

Solves the alternating current voltages across a solar farm by Newton's method, moving transformer taps and holding inverters at their ratings. It maps the reactive power that the farm can offer the grid at each level of sunshine, and names what limits it.

Build it with `stet release -o out/solarflow`, and then:

    out/solarflow solve examples/meadow.json --sun 80 --mvar -4
    out/solarflow range examples/meadow.json
    out/solarflow range examples/meadow.json --sun 50 --sun 100 --grid-voltage 1.05 --json
    out/solarflow range examples/meadow.json --firm
    out/solarflow range examples/oversized.json --max-export 16 --reactive-priority

- `solve` asks for `--mvar` at the grid's bus, and reports the voltages, currents, losses, taps and inverters ([its output](examples/meadow-solve.txt)). Positive Mvar are supplied to the grid, and negative are absorbed.
- `range` lists and draws what's on offer, at every 10% of sun or at the levels you name ([its output](examples/meadow-range.txt)).

A level can have several ranges. Here a feeder is overloaded until the tap takes its next step:

    Sun            Mvar      MW  kW lost  Limited by
    100%  from   -8.355  15.572    428.1  current in south-feeder
            to   -8.257  15.574    425.7  current in south-feeder
          from   -8.035  15.571    429.4  current in south-feeder
            to    4.896  15.587    412.7  inverter ratings

The exit code is 0 if the point is offered, or every level offers something, and 1 if not. With `--firm`, it's 0 if there's a firm range, and 1 if not. It's 2 for bad input, and 3 if the output couldn't be written.

## The firm range
`range --firm` adds the Mvar that the farm offers at every whole percent of sun from 0 to 100, with that run's other options. Sunshine between whole percents isn't tried. With `--sun`, only the levels that you name count. For meadow.json, it ends the report with:

    Firm    Mvar   Sun  Limited by
    from  -8.035  100%  current in south-feeder
    to     4.896  100%  inverter ratings

It runs from the highest of the levels' lowest ends to the lowest of their highest ends. `Sun` is the level that sets the end, or the lowest of those that tie. The map still shows every 10%, so that level may not be on it, and `range` with that `--sun` gives the same end. What falls in any level's gap isn't firm, so a gap can move an end or split the range into several. Here the night's end is -8.063, but that's in the gap above. If nothing is left, the report says `Firm: none`.

JSON gains `firm`, a list like a level's `ranges`, in which each end also has its `sun_percent`.

## Giving up megawatts
By default an inverter makes all that the sun gives, so one that's full offers no Mvar. Two options change that, on both commands:
- `--max-export MW` sets or replaces the grid's `max_export_mw`, from 0 to 1,000,000. It's metered at the grid's bus, after losses. All inverters get the highest ceiling on their MW that keeps it, and the rating that this frees is room for Mvar.
- `--reactive-priority` lets inverters give up just enough MW to meet the request, once they have all run out of spare room.

With a limit or priority, the reports show the MW that are `Given up`: what the sunshine would give after clipping, less what's made. JSON always has `given_up_mw`. MW are never given up to relieve a voltage or a current.

## Voltage collapse
A flow is past collapse if the same inverter outputs and taps also give a flow at higher voltages. It's never offered or shown, and if no other flow serves the request, the answer is "no convergence".

One rule tells: each pivot of Newton's Jacobian has to keep the sign that it has with no load, at every step of the method. The program doesn't search for the higher flow, so the rule has a limit on each side. It would miss two collapses that cancel in one pivot, if a single step passed them both, which none of three million generated requests did. And it can give up on a good flow that's right beside collapse, or whose cables' charging is more than the grid's short-circuit MVA, so a range may stop short there.

## Listing a farm
A farm is a JSON file such as [meadow.json](examples/meadow.json), or `-` for standard input. Rings and parallel branches are fine. Unknown fields are refused.

| Part | Required | Optional, with its default |
|-|-|-|
| the file | `frequency_hz`, `grid`, `buses` | `cables`, `transformers`, `inverters` |
| `grid` | `bus` | `voltage_pu` (1), `short_circuit_mva` (infinite), `x_over_r` (10), `max_export_mw` (no limit) |
| a bus | `name`, `kv` | `min_pu` (0.9), `max_pu` (1.1) |
| a cable | `name`, `from`, `to`, `km`, `r_ohm_per_km`, `x_ohm_per_km`, `max_amps` | `c_nf_per_km` (0), `connected` (true) |
| a transformer | `name`, `high`, `low`, `mva`, `impedance_percent`, `load_loss_kw` | `no_load_loss_kw` (0), `magnetizing_kvar` (0), `high_kv` and `low_kv` (its buses'), `tap`, `connected` (true) |
| its `tap` | `lowest`, `highest`, `step_percent` | `position` (0), `control` (the tap is fixed) |
| the tap's `control` | `min_pu`, `max_pu`: the deadband for the low side's voltage | |
| an inverter | `name`, `bus`, `mva`, `peak_mw`: its output in full sun, before clipping | `max_supply_mvar`, `max_absorb_mvar` and `max_amps` (only the rating limits it), `reactive_at_night` (true), `connected` (true) |

[NOTES.md](NOTES.md) has the modeling choices, which you should read before you rely on a result.

## How far to trust it
**Proved,** for every input on which the calculation returns. The proofs start once the farm and the options are read, and stop before the reports and the exit code.
- A tap moves at most one whole step in a round, and never leaves its range.
- Taps are found to be hunting exactly when they would go back to earlier positions, and the sequence that's found really repeats. At an offered point, no tap is about to move.
- No inverter makes less than 0 MW or more than its sunshine gives, or exceeds its Mvar limits, or its rating by more than a part in a trillion. What it's said to give up is that sunshine less what it makes.
- MW are given up only when the export is at its limit, to half a kW, or under priority once no inverter has spare room left in one direction. That priority gives up no more than it needs is only tested.
- The circuit that's solved has exactly the equipment that's switched on and has a path to the grid, on the buses that you listed. Its buses, cables and inverters have the bounds that you listed, and the grid has its export limit.
- A point that settles is refused only if it misses the request or breaks a bound, and the voltages and currents that it names are exactly those out of bounds.
- Both ends of each range are offered, and the request one kvar further out is refused, by the limits that are named.
- The map agrees with `solve` on 65 evenly spaced requests, which span the inverters' total rating in both directions.
- Without `--sun`, a request is firm exactly when the map of each whole percent of sun has it. From any levels, the firm ranges have just what they all offer, and each end is an end that the map has at the level that's named, on the same side and with the same limits.
- Solving a point, mapping a level and drawing the map always end. The proof doesn't say how soon, or rule out a crash, and the searches in it end because their rounds are counted.

No proof says that a refused request is really beyond the farm, or that a flow isn't past collapse. Both are only tested.

**Checked on every call,** with a proof that the check can't be skipped or loosened: an offered point balances power at every bus to 10 VA, meets the request to half a kvar, and has every voltage and current in bounds. It exports no more than the limit, to half a kW. A refused point that has voltages balances and keeps the limit too.

**Only tested:**
- The electrical formulas behind that check, a transformer's rated currents, and giving each transformer its tap. Solutions and verdicts of generated farms are judged by a separate model in volts and ohms, and small cases by closed forms.
- That no flow past collapse is shown. A separate solver looks for a higher one, on grids as weak as 0.4 times the inverters' MVA.
- That "no convergence" is true. Newton's method is compared with that solver, on grids as weak as 1.5 times the inverters' MVA, with taps up to 24% from nominal, and on farms that mix inverters of 10 kVA to 100 MVA, with any Mvar limits and weak lines. It can miss a solution at the edge of collapse, even one that's in bounds. That's where a further Mvar from the inverters reaches the grid as less than a tenth, or as several, which takes a great deal of cable charging. With about 100 km of 33 kV cable on a grid of twice the farm's MVA, a range can end half an Mvar early. It can also miss one far above nominal voltage, or under priority, one near collapse at about 0.8 per unit.
- That every other request in a range is offered, and no range is missed. The search bisects wherever neighbors differ in their verdict or in any step that the taps take, or a voltage or a current is heading for its bound between them. Tests put bounds at the peaks and troughs of generated farms, and where their taps briefly rest differently. Between two requests that agree, it could still miss a tap step where a voltage peaks less than about 0.00001 per unit past its deadband (which it does look for under priority), a stretch where the solver goes wrong, a narrow range with no convergence on both sides, or a curve that turns twice. `solve` checks any one request.
- What the inverters deliver within their limits: sleeping at night, and how they share a request. That they're blamed only once they have all run out.
- That they share one ceiling, that it's the highest, and that priority raises them in the direction that's needed, and just enough. A plain model gives generated farms a ceiling and a fraction, and the controller has to reach the same export. Where several settings give that export, it may find another of them. That happens with a limit just under what the farm would export anyway, or with a limit and priority close to the inverters' utmost, where it can also miss a peak of about ten kvar. If a higher ceiling would collapse a weak line, it can miss a lower one that gives the same export.
- Which level is named when several tie for a firm end, and that firm ranges come in order and don't touch, both against a plain model. That with `--sun` just the named levels count, and that `--firm` changes nothing else in the report. A firm range is only as sure as the map that it comes from.
- That the rest of a run ends, what's named when a level offers nothing, the MW, losses and MW given up at a range's ends, reading the file, and the reports.

## Speed
On four cores, `range` takes 0.03 s for the example, 5 s for 200 inverters on 400 buses with 2 controlled taps, and about four minutes for 1,000 inverters on 2,000 buses with 10. Its time grows with the buses times the controlled taps. `solve` takes 0.04 s on the largest. A limit or priority solves several flows for each one, so it takes about three to ten times as long.

`--firm` without `--sun` maps 101 levels in place of 11, so it takes about nine times as long. That's 0.2 s for the example and 40 s for the 200 inverters, and should be about half an hour for the 1,000.

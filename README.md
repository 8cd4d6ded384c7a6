# solarflow

A grid operator asks a solar farm for reactive power, the part of alternating flow that supports voltage without delivering energy. solarflow tells the farm's engineer how much the farm can really offer at each level of sunshine, and what limits it.

You list the farm's cables, transformers and inverters in a file. The program solves the voltages by Newton's method, moving transformer taps and holding inverters at their ratings when they run out. It offers a request only if the solution converges with every voltage and current in bounds.

Reactive power is measured in Mvar, and a kvar is a thousandth of one. Positive Mvar are supplied to the grid, and negative Mvar are absorbed from it.

## Running it
Build the program with `stet release -o out/solarflow`. Then map what the example farm offers in half sun and in full sun:

    out/solarflow range examples/meadow.json --sun 50 --sun 100

It prints:

    Sun            Mvar      MW  kW lost  Limited by
    50%   from  -11.836   7.722    277.6  inverter Mvar limits
            to    9.448   7.748    252.1  inverter Mvar limits
    100%  from   -8.355  15.572    428.1  current in south-feeder
            to   -8.257  15.574    425.7  current in south-feeder
          from   -8.035  15.571    429.4  current in south-feeder
            to    4.896  15.587    412.7  inverter ratings

    Disconnected: spare

    100% ·········░░███████████████████████████████░··················
     50% ░█████████████████████████████████████████████████████░······
         ┬─────────┬─────────┬─────────┬─────────┬─────────┬─────────┬
        -12       -8        -4         0         4         8        12 Mvar
         absorbing       █ offered   ░ partly offered        supplying

In half sun, the farm can absorb up to 11.836 Mvar or supply up to 9.448, and its inverters' Mvar limits stop it at both ends. Each row also gives the MW that reach the grid there, and the losses. In full sun it has two ranges, because a feeder is overloaded between them until the tap takes its next step. Without `--sun`, `range` maps every 10% ([its output](examples/meadow-range.txt)).

To look at one request, use `solve`. It reports the voltages, currents, losses, taps and inverters ([its output](examples/meadow-solve.txt)), and says why if the request isn't offered:

    out/solarflow solve examples/meadow.json --sun 80 --mvar -4

| Option | Command | What it does |
|-|-|-|
| `--sun PERCENT` | both | It sets the level of sunshine, which is 100 for `solve` if you leave it out. `range` takes several. |
| `--mvar MVAR` | `solve` | It sets the request at the grid's bus, which is 0 if you leave it out. |
| `--grid-voltage PU` | both | It replaces the grid's voltage in the file. |
| `--max-export MW` | both | It limits the export. See [Giving up megawatts](#giving-up-megawatts). |
| `--reactive-priority` | both | It lets inverters give up MW for Mvar, as that section describes. |
| `--firm` | `range` | It adds what's on offer whatever the sunshine. See [The firm range](#the-firm-range). |
| `--json` | both | It prints JSON, for other programs. |

The exit code is 0 if the point is offered, or every level offers something, and 1 if not. With `--firm`, it's 0 if there's a firm range, and 1 if not. It's 2 for bad input, and 3 if the output couldn't be written.

## Listing a farm
A farm is a JSON file such as [meadow.json](examples/meadow.json). Give `-` in place of its name to read standard input. Rings and parallel branches are fine, and unknown fields are refused. A field that ends in `_pu` is a voltage per unit, which means as a fraction of its bus's `kv`.

| Part | Required | Optional, with its default |
|-|-|-|
| the file | `frequency_hz`, `grid`, `buses` | `cables`, `transformers`, `inverters` |
| `grid` | `bus` | `voltage_pu` (1), `short_circuit_mva` (infinite), `x_over_r` (10), `max_export_mw` (no limit) |
| a bus | `name`, `kv` | `min_pu` (0.9), `max_pu` (1.1) |
| a cable | `name`, `from`, `to`, `km`, `r_ohm_per_km`, `x_ohm_per_km`, `max_amps` | `c_nf_per_km` (0), `connected` (true) |
| a transformer | `name`, `high`, `low`, `mva`, `impedance_percent`, `load_loss_kw` | `no_load_loss_kw` (0), `magnetizing_kvar` (0), `high_kv` and `low_kv` (its buses'), `tap`, `connected` (true) |
| its `tap` | `lowest`, `highest`, `step_percent` | `position` (0), `control` (the tap is fixed) |
| the tap's `control` | `min_pu`, `max_pu`: the deadband for the low side's voltage | |
| an inverter | `name`, `bus`, `mva`, `peak_mw`: its output in full sun, before clipping | `max_supply_mvar`, `max_absorb_mvar` and `max_amps` (only the rating limits it), `reactive_at_night` (true), `connected` (true) |

[NOTES.md](NOTES.md) has the modeling choices, which you should read before you rely on a result.

## Giving up megawatts
By default an inverter makes all that the sun gives, so one that's full offers no Mvar. Two options change that:
- `--max-export MW` sets or replaces the grid's `max_export_mw`, from 0 to 1,000,000. It's metered at the grid's bus, after losses. All inverters get the highest ceiling on their MW that keeps it, and the rating that this frees is room for Mvar.
- `--reactive-priority` lets inverters give up just enough MW to meet the request, once they have all run out of spare room.

This farm has more panels than its inverters can use, and shows both:

    out/solarflow range examples/oversized.json --max-export 16 --reactive-priority

With a limit or priority, the reports show the MW that are `Given up`: what the sunshine would give after clipping, less what's made. JSON always has `given_up_mw`. MW are never given up to relieve a voltage or a current.

## The firm range
The firm range is the Mvar that the farm offers at every whole percent of sun from 0 to 100, with that run's other options. Sunshine between whole percents isn't tried. With `--sun`, only the levels that you name count.

    out/solarflow range examples/meadow.json --firm

That prints the usual report, and ends it with:

    Firm    Mvar   Sun  Limited by
    from  -8.035  100%  current in south-feeder
    to     4.896  100%  inverter ratings

The firm range runs from the highest of the levels' lowest ends to the lowest of their highest ends. `Sun` is the level that sets the end, or the lowest of those that tie. The map still shows every 10%, so that level may not be on it, and `range` with that `--sun` gives the same end.

What falls in any level's gap isn't firm, so a gap can move an end, or split the range into several, which are all listed. Here the night's end is -8.063, but that's in the gap at full sun. If nothing is left, the report says `Firm: none`.

JSON gains `firm`, a list like a level's `ranges`, in which each end also has its `sun_percent`.

## Voltage collapse
A flow is past collapse if the same inverter outputs and taps also give a flow at higher voltages. It's never offered or shown, and if no other flow serves the request, the answer is "no convergence".

The program doesn't search for the higher flow. It uses one rule instead: each pivot of Newton's Jacobian has to keep the sign that it has with no load, at every step of the method. That rule has a [limit on each side](#collapse).

## How far to trust it

### What is proved
These hold for every input on which the calculation returns. The proofs start once the farm and the options are read, and stop before the reports and the exit code.
- A tap moves at most one whole step in a round, and never leaves its range.
- Taps are found to be hunting exactly when they would go back to earlier positions, and the sequence that's found really repeats. At an offered point, no tap is about to move.
- No inverter makes less than 0 MW or more than its sunshine gives, or exceeds its Mvar limits, or its rating by more than a part in a trillion. What it's said to give up is that sunshine less what it makes.
- MW are given up only when the export is at its limit, to half a kW, or under priority once no inverter has spare room left in one direction. That priority gives up no more than it needs is only tested.
- The circuit that's solved has exactly the equipment that's switched on and has a path to the grid, on the buses that you listed. Its buses, cables and inverters have the bounds that you listed, and the grid has its export limit.
- A point that settles is refused only if it misses the request or breaks a bound, and the voltages and currents that it names are exactly those out of bounds.
- Both ends of each range are offered, and the request one kvar further out is refused, by the limits that are named.
- The map agrees with `solve` on 65 evenly spaced requests, which span the inverters' total rating in both directions.
- Without `--sun`, a request is firm exactly when the map of each whole percent of sun has it. From any levels, the firm ranges have just what they all offer, and each end is an end that the map has at the level that's named, on the same side and with the same limits.
- Solving a point, mapping a level and drawing the map always end. The proof doesn't say how soon, or rule out a crash, and the searches in it end because their rounds are counted.

### What is checked on every call
An offered point balances power at every bus to 10 VA, meets the request to half a kvar, and has every voltage and current in bounds. It exports no more than the limit, to half a kW. A refused point that has voltages balances and keeps the limit too. A proof shows that this check can't be skipped or loosened.

### What is only tested
No proof says that a refused request is really beyond the farm, or that a flow isn't past collapse. The cases that are known to go wrong are under [Known limits](#known-limits).
- **The electrical formulas are right.** That covers those behind the check above, a transformer's rated currents, and giving each transformer its tap. A separate model in volts and ohms judges the solutions and verdicts of generated farms, and closed forms judge small cases.
- **No flow past collapse is shown.** A separate solver looks for a higher one, on grids as weak as 0.4 times the inverters' MVA.
- **"No convergence" is true.** Newton's method is compared with that solver on grids as weak as 1.5 times the inverters' MVA, with taps up to 24% from nominal. It's also compared on farms that mix inverters of 10 kVA to 100 MVA, with any Mvar limits and weak lines.
- **Every other request in a range is offered, and no range is missed.** Tests put bounds at the peaks and troughs of generated farms, and where their taps briefly rest differently.
- **The inverters deliver what they should within their limits.** They sleep at night if they're listed so, share a request by rating, and are blamed only once they have all run out.
- **They share one ceiling, and it's the highest.** Priority also raises them in the direction that's needed, and just enough. A plain model gives generated farms a ceiling and a fraction, and the controller has to reach the same export.
- **The firm ranges are reported rightly.** A plain model checks which level is named when several tie, and that the ranges come in order and don't touch. Examples check that with `--sun` just the named levels count, and that `--firm` changes nothing else in the report.
- **The rest of a run ends, and is right.** That covers reading the file, the reports, what's named when a level offers nothing, and the MW, losses and MW given up at a range's ends.

## Known limits

### Collapse
- The rule for collapse would miss two collapses that cancel in one pivot, if a single step passed them both. None of three million generated requests did that.
- The rule can give up on a good flow that's right beside collapse, or whose cables' charging is more than the grid's short-circuit MVA. A range may stop short there.

### A false "no convergence"
- The solver can miss a solution at the edge of collapse, even one that's in bounds. That's where a further Mvar from the inverters reaches the grid as less than a tenth, or as several, which takes a great deal of cable charging. With about 100 km of 33 kV cable on a grid of twice the farm's MVA, a range can end half an Mvar early.
- It can miss a solution far above nominal voltage.
- Under priority, it can miss a solution near collapse, at about 0.8 per unit.

### The export limit and priority
- If a higher ceiling would collapse a weak line, the controller can miss a lower one that gives the same export. A request that the farm could meet is then refused.
- Where several settings give the same export, the controller may find any of them. That happens with a limit just under what the farm would export anyway, or with a limit and priority close to the inverters' utmost.
- With a limit and priority close to the utmost, it can also miss a peak of about ten kvar.

### The map
The map doesn't try every request. It bisects wherever two neighbors differ in their verdict or in any step that the taps take, or a voltage or a current is heading for its bound between them. Between two requests that agree, it could still miss:
- a narrow range with no convergence on both sides
- a tap step where a voltage peaks less than about 0.00001 per unit past its deadband, though it does look for that under priority
- a stretch where the solver goes wrong
- a curve that turns twice

A firm range is only as sure as the map that it comes from. To check any one request, use `solve`.

## Speed
On four cores, `range` takes 0.03 s for the example, 5 s for 200 inverters on 400 buses with 2 controlled taps, and about four minutes for 1,000 inverters on 2,000 buses with 10. Its time grows with the buses times the controlled taps. `solve` takes 0.04 s on the largest. A limit or priority solves several flows for each one, so it takes about three to ten times as long.

`--firm` without `--sun` maps 101 levels in place of 11, so it takes about nine times as long. That's 0.2 s for the example and 40 s for the 200 inverters, and should be about half an hour for the 1,000.

## Finding your way in the code
The code is in src/. This table goes from the command line down to the circuit.

| File | Its job |
|-|-|
| main.stet | It reads the command line and the farm, and prints the answer. |
| point_report.stet, range_report.stet, chart.stet | They lay out the reports. |
| range_map.stet, firm.stet | They choose the levels of sunshine, and find the firm range. |
| capability.stet, trend.stet | They search for one level's ranges. |
| point.stet, taps.stet, limits.stet | They step the taps for one request, and judge it against the bounds. |
| controller.stet, search.stet | They settle the MW and Mvar while the taps stand still. |
| newton.stet, jacobian.stet, unloaded.stet, sparse.stet | They solve one flow. |
| dispatch.stet, flow.stet | They work out what each inverter delivers, and the currents that follow from the voltages. |
| network.stet, live.stet, farm.stet | They parse the farm, and turn its live part into a circuit. |

A module's tests are beside it, in a .tests file. main.tests and the three that end in _command.tests run the whole program, on the farms in farm_files.tests. samples.tests generates farms. plain_solver.tests and circuit_laws.tests are the separate solver and model, which have to stay apart from the code that they check.

Run `stet test` as you work. A change has to pass `stet prove --thorough`, and then `stet test --thorough --scripts`.

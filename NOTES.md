# Notes

## Rules that must always hold
1. A point is offered only if it converged, with every voltage and current in bounds.
2. The voltages and losses that are shown obey the circuit laws for the farm that was listed.
3. A tap takes only whole steps, and never leaves its range.
4. A repeating sequence of taps is reported as hunting, and is never offered.
5. No inverter makes less than 0 MW or more than its sunshine gives, or passes its rating or its Mvar limits.
6. A disconnected inverter contributes nothing.
7. If the map shows a range, the farm can deliver it, and the limit that's named is what stops it going further. README.md gives the limits of the search, under Known limits.
8. An offered point never exports more than the limit, to half a kW, and no megawatt is given up needlessly. MW are given up only while the export is at its limit, again to half a kW, or under priority when no inverter has spare room left in the direction that's needed.
9. `--firm` adds the firm range, and changes nothing else in the report. Without `--sun`, a request is firm exactly when `range` offers it at every whole percent of sun. Each firm end is an end that `range` gives at the level that's named, with the same limits.
10. A request that the farm can meet in bounds, well clear of collapse, is offered, however its inverters differ in size or limits. README.md gives the exceptions, under Known limits. They include two misses that the owner accepts: a lower ceiling where a higher one would collapse a weak line, and a narrow range with no convergence on both sides.
11. Every run ends with an answer.
12. No flow past collapse is offered or shown. That's one whose inverter outputs and taps also give a flow at higher voltages.

## Other rules

### The circuit
- The three phases are balanced. Angles are measured from the grid's source, and leave out the shifts of transformers' vector groups.
- The grid's `voltage_pu` is the voltage behind its short-circuit impedance, so the grid bus's own voltage moves with the flow.
- A cable's current is bounded at both ends, and a transformer's by the rated current of each winding at position 0.
- Equipment with no path to the grid counts as disconnected. Dead buses aren't shown, and their bounds don't apply. A disconnected cable is open at both ends.

### The inverters
- An inverter's sunshine gives `peak_mw` times the level of sun, clipped at its rating. Its own losses aren't counted. Night is exactly 0% sun.
- An inverter's rating doesn't fall with its voltage, and a point that exceeds its `max_amps` is refused.
- One plant controller meters the grid's bus, and asks every inverter for the same fraction of its rating in Mvar. Inverters don't regulate their own voltage.
- The export limit is never a reason for refusal. The ceiling that keeps it is one fraction of every inverter's rating. Under priority, the request comes before both the MW and the highest ceiling:
  - Inverters that are held by their rating are raised to a common fraction of it in Mvar, the lowest that meets the request. Each gives up only the MW that its rating requires, which others may make up under the limit. One stops at its Mvar limit, and sleepers stay asleep.
  - If no fraction meets the request, it's refused with every inverter at its utmost. That can show a little less than the range's end. Fewer MW mean that the transformers absorb fewer Mvar, so the farm can absorb the most just before its inverters reach 0 MW.
  - The ceiling is lower than the highest if that's what meets the request, with the export at its limit. That happens close to the utmost, where MW that others make up can cost more Mvar than the raised inverters gain, and it moves a range's end by some kvar. It also happens if raising the inverters jumps past the request as the export reaches its limit.

### The taps
- A tap is on the high winding, and a step up lowers the low side's voltage. The impedance, seen from the low side, doesn't change with it.
- For every request, taps start from the positions in the file.
- Taps don't wait for each other: all that are outside their deadbands step together. So two in series can hunt together, and two in parallel can end many steps apart.
- A tap at the end of its range may rest outside its deadband. Only the buses' own bounds refuse a point.
- The controller settles both MW and Mvar between one tap step and the next. "No convergence" means that, at some step on the taps' way, no flow was found that it could hold. So a limit or priority can leave the taps elsewhere, and refuse a request that's offered without it.

### The file and the reports
- Buses have different names, and so do all cables, transformers and inverters. A cable joins buses of the same `kv`.
- A file is refused for a quantity above 1,000,000, a size or rating below 0.000001, a voltage above 2 per unit, a tap position beyond ±1,000, or a branch of less than 1e-10 per unit on 1 MVA.
- Requests are in whole kvar. A farm with no headroom offers the single kvar that it happens to exchange.
- The text of `range` names at most four limits in a row, and counts the rest. JSON has them all.
- A firm end is named at a level's gap only where that gap cuts something out.

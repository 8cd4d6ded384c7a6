# Notes

## Open questions
- **Does energy come before reactive power?** Taken as yes. An inverter never gives up megawatts to make room for megavars, so one that the sun has filled offers none.
- **How is a request shared?** Taken as one plant controller that meters the grid bus, and asks every inverter for the same fraction of its rating. Inverters don't regulate their own voltage.
- **Where do taps start?** Taken as the positions in the file, for every request. A real tap stays where the last request left it, so it may rest elsewhere in its deadband.
- **Does an inverter's rating fall with its voltage?** Taken as no: it's held at its MVA. If `max_amps` is listed, a point that exceeds it is refused, and the inverter isn't turned down to fit.
- **Do taps wait for each other?** Taken as no: each follows its own deadband, and all step together. So two in series can overshoot together and hunt, and two in parallel with different settings can end many steps apart. The alternative is time delays, or one tap that leads the others.
- **Does a range have to reach the edge of collapse?** Taken as no. With about 100 km of 33 kV cable on a grid of twice the farm's MVA, a range can end in "no convergence" half an Mvar before the voltage collapses. The alternative is to trace the voltage curve there, with more solves.
- **May the map miss a tap step that a voltage only just causes?** Taken as yes, though it breaks rule 7. Behind a cable that's nearly all resistance, a voltage can peak. If the peak passes a deadband by less than about 0.00001 per unit, the tap steps for a few hundred kvar, and the map may not see it. The alternative is to follow each tap's voltage in every round, which slows `range`.

## Rules that must always hold
1. A point is offered only if it converged, with every voltage and current in bounds.
2. The voltages and losses that I'm shown obey the circuit laws for the farm that I listed.
3. A tap takes only whole steps, and never leaves its range.
4. A repeating sequence of taps is reported as hunting, and is never offered.
5. No inverter is run beyond its rating or its reactive limits.
6. A disconnected inverter contributes nothing.
7. If the map shows a range, the farm can deliver it, and the limit that's named is what stops it going further.

## Other rules
- The three phases are balanced. Angles are measured from the grid's source, and leave out the shifts of transformers' vector groups.
- The grid's `voltage_pu` is the voltage behind its short-circuit impedance, so the grid bus's own voltage moves with the flow.
- An inverter's MW are `peak_mw` times the sunshine, clipped at its rating. Its own losses aren't counted. Night is exactly 0% sun.
- A tap is on the high winding, and a step up lowers the low side's voltage. The impedance, seen from the low side, doesn't change with it.
- All taps that are outside their deadbands step together, and the flow has to converge at each step on the way.
- "No convergence" means that, with the taps at some step on their way, no flow was found that the plant controller could hold. One in which a further Mvar reaches the grid as less than a tenth, or as several, may count as collapsed.
- A tap at the end of its range may rest outside its deadband. Only the buses' own bounds refuse a point.
- A cable's current is bounded at both ends, and a transformer's by the rated current of each winding at position 0.
- Equipment with no path to the grid counts as disconnected. Dead buses aren't shown, and their bounds don't apply. A disconnected cable is open at both ends.
- Requests are in whole kvar. A farm with no headroom offers the single kvar that it happens to exchange.
- Buses have different names, and so do all cables, transformers and inverters. A cable joins buses of the same `kv`.
- A file is refused for a quantity above 1,000,000, a size or rating below 0.000001, a voltage above 2 per unit, a tap position beyond ±1,000, or a branch of less than 1e-10 per unit on 1 MVA.
- The text of `range` names at most four limits in a row, and counts the rest. JSON has them all.

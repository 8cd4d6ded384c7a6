# Notes

## Rules that must always hold
1. A point is offered only if it converged, with every voltage and current in bounds.
2. The voltages and losses that I'm shown obey the circuit laws for the farm that I listed.
3. A tap takes only whole steps, and never leaves its range.
4. A repeating sequence of taps is reported as hunting, and is never offered.
5. No inverter makes less than 0 MW or more than its sunshine gives, or passes its rating or its Mvar limits.
6. A disconnected inverter contributes nothing.
7. If the map shows a range, the farm can deliver it, and the limit that's named is what stops it going further. README.md gives the limits of the search.
8. An offered point never exports more than the limit, to half a kW.
9. No megawatt is given up needlessly: only while the export is at its limit, to half a kW, or under priority when no inverter has spare room left in the direction that's needed.
10. Each firm end is an end that `range` gives at the level that's named, with the same limits.
11. `--firm` changes nothing else in the report.
12. Without `--sun`, a request is firm exactly when `range` offers it at every whole percent of sun.
13. A request that the farm can meet in bounds, well clear of collapse, is offered, however its inverters differ in size or limits.
14. Every run ends with an answer.
15. No flow past collapse is offered or shown. That's one whose inverter outputs and taps also give a flow at higher voltages.

## Other rules
- The three phases are balanced. Angles are measured from the grid's source, and leave out the shifts of transformers' vector groups.
- The grid's `voltage_pu` is the voltage behind its short-circuit impedance, so the grid bus's own voltage moves with the flow.
- An inverter's sunshine gives `peak_mw` times the level of sun, clipped at its rating. What it makes less than that is given up. Its own losses aren't counted. Night is exactly 0% sun.
- One plant controller meters the grid's bus, and asks every inverter for the same fraction of its rating in Mvar. Inverters don't regulate their own voltage.
- The export limit is metered after losses. All inverters get one ceiling on their MW, as a fraction of their ratings, and it's the highest that keeps the limit. The rating that this frees is room for Mvar. The limit is never a reason for refusal.
- By default energy comes first: an inverter gives up no MW for Mvar, so one that the sun has filled offers none.
- Under reactive priority, once all have run out, those held by their rating are raised to a common fraction of it in Mvar, just enough to meet the request. Each gives up only the MW that its rating requires, which others may make up under the export limit. One stops at its Mvar limit, and sleepers stay asleep. If that's too little, the request is refused with every inverter at its utmost.
- A request that's met on the way to the inverters' utmost, but not at it, is offered, at the lowest fraction that meets it. Fewer MW mean that the transformers absorb fewer Mvar, so under priority the farm can absorb the most just before its inverters reach 0 MW. A request beyond that peak is refused at the utmost, so it shows a little less than the range's end.
- With a limit and priority, the request comes before the ceiling. Close to the utmost, MW that others make up can cost more Mvar than the raised inverters gain. The request is then met if any fraction meets it with the export at its limit, though a higher ceiling would also keep the limit and miss the request. That moves a range's end by some kvar. Likewise, if raising the inverters jumps past the request as the export reaches its limit, it's met from the room that a lower ceiling frees.
- MW are never given up to relieve a voltage or a current. An inverter's rating doesn't fall with its voltage, and a point that exceeds its `max_amps` is refused.
- A tap is on the high winding, and a step up lowers the low side's voltage. The impedance, seen from the low side, doesn't change with it.
- For every request, taps start from the positions in the file.
- Taps don't wait for each other: all that are outside their deadbands step together. So two in series can hunt together, and two in parallel can end many steps apart.
- The controller settles both MW and Mvar between one tap step and the next, and the flow has to converge at each step on the way. So a limit or priority can leave the taps elsewhere, and refuse a request that's offered without it.
- "No convergence" means that, with the taps at some step on their way, no flow was found that the plant controller could hold. One in which a further Mvar reaches the grid as less than a tenth, or as several, may count as collapsed, so a range needn't reach the edge of collapse. A weak grid gets no warning.
- A tap at the end of its range may rest outside its deadband. Only the buses' own bounds refuse a point.
- A cable's current is bounded at both ends, and a transformer's by the rated current of each winding at position 0.
- Equipment with no path to the grid counts as disconnected. Dead buses aren't shown, and their bounds don't apply. A disconnected cable is open at both ends.
- Requests are in whole kvar. A farm with no headroom offers the single kvar that it happens to exchange.
- Buses have different names, and so do all cables, transformers and inverters. A cable joins buses of the same `kv`.
- A file is refused for a quantity above 1,000,000, a size or rating below 0.000001, a voltage above 2 per unit, a tap position beyond ±1,000, or a branch of less than 1e-10 per unit on 1 MVA.
- The text of `range` names at most four limits in a row, and counts the rest. JSON has them all.
- What's in a level's gap isn't firm, and all the firm ranges are listed, for the engineer to choose from. If several levels tie for an end, the lowest is named. An end at a gap is named only where the gap cuts something out.

# Notes

## Open questions
- **Does energy come before reactive power?** Taken as yes. An inverter never gives up megawatts to make room for megavars, so one that the sun has filled offers none.
- **How is a request shared?** Taken as one plant controller that meters the grid bus, and asks every inverter for the same fraction of its rating. Inverters don't regulate their own voltage.
- **Where do taps start?** Taken as the positions in the file, for every request. A real tap stays where the last request left it, so it may rest elsewhere in its deadband.

## Rules that must always hold
1. A point is offered only if it converged, with every voltage and current in bounds.
2. The voltages and losses that I'm shown obey the circuit laws for the farm that I listed.
3. A tap takes only whole steps, and never leaves its range.
4. A repeating sequence of taps is reported as hunting, and is never offered.
5. No inverter is run beyond its rating or its reactive limits.
6. A disconnected inverter contributes nothing.
7. If the map shows a range, the farm can deliver it, and the limit that's named is what stops it going further.

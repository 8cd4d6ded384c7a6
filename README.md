# solarflow

Solves the voltages across a solar farm, and maps the reactive power that it can offer the grid.

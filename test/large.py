#!/usr/bin/env python3
"""Runs the built program on a farm of FIELDS fields, and checks its map against single solves."""
import json
import os
import subprocess

FIELDS = int(os.environ.get("FIELDS", 200))
FIELDS_PER_FEEDER = 5
FIELDS_PER_COLLECTOR = 100


def cable(name, start, end, km):
    return {"name": name, "from": start, "to": end, "km": km, "r_ohm_per_km": 0.1,
            "x_ohm_per_km": 0.11, "c_nf_per_km": 280, "max_amps": 450}


def transformer(name, high, low, mva, impedance_percent):
    return {"name": name, "high": high, "low": low, "mva": mva,
            "impedance_percent": impedance_percent, "load_loss_kw": 5 * mva}


def write_farm(fields):
    buses, cables, transformers, inverters = [{"name": "grid", "kv": 400}], [], [], []
    tap = {"lowest": -10, "highest": 10, "step_percent": 1.25,
           "control": {"min_pu": 0.99, "max_pu": 1.01}}
    for i in range(fields):
        collector = f"collector{i // FIELDS_PER_COLLECTOR}"
        if i % FIELDS_PER_COLLECTOR == 0:
            buses.append({"name": collector, "kv": 33})
            main = transformer(f"main{i}", "grid", collector, 450, 12 + i % 7 / 3)
            transformers.append({**main, "tap": tap})

        buses += [{"name": f"mv{i}", "kv": 33}, {"name": f"lv{i}", "kv": 0.69}]
        upstream = f"mv{i - 1}" if i % FIELDS_PER_FEEDER else collector
        cables.append(cable(f"cable{i}", upstream, f"mv{i}", 0.3 + i % 11 / 10))
        if (i + 1) % (2 * FIELDS_PER_FEEDER) == 0:
            cables.append(cable(f"ring{i}", f"mv{i - FIELDS_PER_FEEDER}", f"mv{i}", 1))
        transformers.append(transformer(f"tx{i}", f"mv{i}", f"lv{i}", 4.4, 7))
        inverters.append({"name": f"inverter{i}", "bus": f"lv{i}", "mva": 4,
                          "peak_mw": 3.3 + i % 13 / 20})

    farm = {"frequency_hz": 50, "grid": {"bus": "grid", "short_circuit_mva": 60 * fields},
            "buses": buses, "cables": cables, "transformers": transformers, "inverters": inverters}
    with open("farm.json", "w") as file:
        json.dump(farm, file)


def run(exit_code, *arguments):
    command = [os.environ["PROGRAM"], *arguments, "farm.json", "--json"]
    done = subprocess.run(command, capture_output=True, text=True)
    assert done.returncode == exit_code, (arguments, done.returncode, done.stderr)
    return json.loads(done.stdout)


def check_end(sun, end, outward_mvar, options):
    solution = run(0, "solve", *options, f"--sun={sun}", f"--mvar={end['mvar']:.3f}")["solution"]
    assert all(solution[field] == end[field] for field in ["export_mw", "given_up_mw"])
    assert all(0.9 <= bus["pu"] <= 1.1 for bus in solution["buses"])
    assert all(branch["loading_percent"] <= 100 for branch in solution["branches"])
    made_mw = sum(inverter["mw"] for inverter in solution["inverters"])
    assert abs(made_mw - solution["export_mw"] - solution["loss_kw"] / 1000) < 1e-5

    beyond = run(1, "solve", *options, f"--sun={sun}", f"--mvar={end['mvar'] + outward_mvar:.3f}")
    assert beyond["limits"] == end["limits"] != ["no convergence"]


def check_level(level, *options):
    check_end(level["sun_percent"], level["ranges"][0]["from"], -0.001, options)
    check_end(level["sun_percent"], level["ranges"][-1]["to"], 0.001, options)


def check_firm_end(end, side, levels, options):
    [level] = [level for level in levels if level["sun_percent"] == end["sun_percent"]]
    assert end in [{**each[side], "sun_percent": level["sun_percent"]} for each in level["ranges"]]
    for level in levels:
        run(0, "solve", *options, f"--sun={level['sun_percent']}", f"--mvar={end['mvar']:.3f}")


def check_firm(ranges, levels, *options):
    assert ranges
    for firm in ranges:
        for side in ["from", "to"]:
            check_firm_end(firm[side], side, levels, options)


def named(percents):
    return [f"--sun={percent}" for percent in percents]


write_farm(FIELDS)
report = run(0, "range", "--firm", *named(range(0, 101, 10)))
levels = report["levels"]
assert len(levels) == 11
for level in levels:
    check_level(level)

check_firm(report["firm"], levels)

limit_mw = 2 * FIELDS
options = [f"--max-export={limit_mw}", "--reactive-priority"]
[level] = run(0, "range", "--sun=100", *options)["levels"]
check_level(level, *options)
assert abs(level["ranges"][0]["from"]["export_mw"] - limit_mw) <= 0.0005
assert level["ranges"][-1]["to"]["mvar"] > levels[-1]["ranges"][-1]["to"]["mvar"]

# Every whole percent takes nine times as long, so this farm is smaller.
write_farm(30)
report = run(0, "range", "--firm", "--max-export=105")
levels = run(0, "range", "--max-export=105", *named(range(101)))["levels"]
assert report["levels"] == levels[::10]
check_firm(report["firm"], levels, "--max-export=105")
assert report["firm"][-1]["to"]["sun_percent"] % 10 != 0

#!/usr/bin/env python3
# Checks what the grid costs, which no answer shows. `stet eval --cost` counts a call's work and the
# most memory that it held, so nothing here depends on how fast or how busy the machine is.
import json
import subprocess
import sys

BALLAST = 32 << 20  # As in tests/costs.stet.
failures = []


def measure(calls):
    """Makes each call of tests/costs.stet, and returns its cost."""
    command = ["stet", "eval", "tests/costs.stet", "--cost", "--json"]
    run = subprocess.run(command, input="\n".join(calls), capture_output=True, text=True)
    cases = [case for line in json.loads(run.stdout)["lines"] for case in line["cases"]]
    if len(cases) != len(calls) or any(case["ending"] != "finished" for case in cases):
        sys.exit(f"a load didn't finish: {run.stdout}{run.stderr}")
    return cases


def check(name, cost, limit, unit):
    print(f"{name}: {cost:.0f} {unit}, of at most {limit:.0f}")
    if not 0 < cost <= limit:
        failures.append(name)


def check_memory():
    # Each load, and how many items it ends with.
    loads = [("roam(10, 2000)", 10)]
    for cell_size in [10, 1_000_000]:
        for spacing in [0, 2 * cell_size, 1 << 40]:
            loads += [(f"drain({cell_size}, {spacing}, 10_000, {n})", n) for n in [0, 10, 1000]]

    # The smallest list that's left unshrunk would hold 4 bytes for each of the 10,000 items.
    for (call, items), case in zip(loads, measure([call for call, _ in loads])):
        check(call, case["peak_bytes"] - BALLAST, 8000 + 1000 * items, "bytes")


check_memory()
sys.exit(f"too costly: {'; '.join(failures)}" if failures else 0)

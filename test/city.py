#!/usr/bin/env python3
# Runs the built program on a large city: a grid of 180,000 pipes with a valve on each, 200,000 past
# reports and 40 open breaks. The answers for a grid are known without searching it.
import os
import subprocess
import time

SIDE = 300


def write(name, lines):
    with open(name, "w") as file:
        file.writelines(line + "\n" for line in lines)


def run(*arguments):
    started = time.monotonic()
    command = [os.environ["PROGRAM"], "map", "ledger", *arguments]
    output = subprocess.run(command, check=True, stdout=subprocess.PIPE, text=True).stdout
    print(f"{' '.join(arguments)}: {time.monotonic() - started:.1f} s")
    return output


# Each pipe is a street of its own. Its valve at the west or north end has its name.
junctions = [(x, y) for x in range(SIDE) for y in range(SIDE)]
pipes = [(f"E{x}_{y}", f"{x}_{y}", f"{x + 1}_{y}") for x, y in junctions if x + 1 < SIDE]
pipes += [(f"S{x}_{y}", f"{x}_{y}", f"{x}_{y + 1}") for x, y in junctions if y + 1 < SIDE]
write(
    "map",
    ["source 0_0"]
    + [f"junction {x}_{y}" for x, y in junctions[1:]]
    + [f"pipe {name} {start} {end} in {name} Street" for name, start, end in pipes]
    + [f"valve {name} on {name} at {start}" for name, start, _ in pipes],
)

# Many valves have been shut and opened again, and one was forgotten.
write(
    "past",
    [f"2020-01-01T08:00:00Z shut {name} -- yearly exercise" for name, _, _ in pipes[:100_000]]
    + [f"2020-01-01T09:00:00Z opened {name}" for name, _, _ in pipes[:100_000]]
    + ["2020-01-02T08:00:00Z shut E200_10"],
)
assert run("past", "--create").endswith("Ready to reopen:\n  E200_10 on E200_10 at 200_10\n")

# A break shares its unvalved end with the pipe that comes from the north.
spots = range(5, 285, 7)
write("breaks", [f"2020-02-01T08:00:00Z started J{n} on E{n - 1}_{n}" for n in spots])
output = run("breaks")
for n in spots:
    section = next(part for part in output.split("\n\n") if part.startswith(f"Job J{n} "))
    valves, streets = section.split("  Shut:\n")[1].split("  Streets that would lose water:\n")
    expected = {f"E{n - 1}_{n}", f"S{n}_{n - 1}", f"E{n}_{n}", f"S{n}_{n}"}
    assert {line.split()[0] for line in valves.splitlines()} == expected, section
    assert streets == f"    E{n - 1}_{n} Street\n    S{n}_{n - 1} Street", section
assert output.endswith("Ready to reopen:\n  E200_10 on E200_10 at 200_10\n")

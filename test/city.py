#!/usr/bin/env python3
# Runs the built program on a large city: a grid of 180,000 pipes with a valve on each, 200,000 past
# reports and 40 open breaks. The answers for a grid are known without searching it.
import os
import shutil
import subprocess
import time

SIDE = 300


def write(name, lines):
    with open(name, "w") as file:
        file.writelines(line + "\n" for line in lines)


def run(*arguments, stderr=None):
    started = time.monotonic()
    command = [os.environ["PROGRAM"], "map", "ledger", *arguments]
    ended = subprocess.run(command, check=True, stdout=subprocess.PIPE, stderr=stderr, text=True)
    print(f"{' '.join(arguments)}: {time.monotonic() - started:.1f} s")
    return ended.stdout


# Each pipe is a street of its own. Its valve at the west or north end has its name.
junctions = [(x, y) for x in range(SIDE) for y in range(SIDE)]
pipes = [(f"E{x}_{y}", f"{x}_{y}", f"{x + 1}_{y}") for x, y in junctions if x + 1 < SIDE]
pipes += [(f"S{x}_{y}", f"{x}_{y}", f"{x}_{y + 1}") for x, y in junctions if y + 1 < SIDE]
write(
    "map",
    ["source 0_0"]
    + [f"junction {x}_{y}" for x, y in junctions[1:]]
    + [f"pipe {name} {start} {end} in {name} Street" for name, start, end in pipes]
    + [f"valve {name} on {name} at {start}" for name, start, _ in pipes],
)

# Many valves have been shut and opened again, and one was forgotten.
write(
    "past",
    [f"2020-01-01T08:00:00Z shut {name} -- yearly exercise" for name, _, _ in pipes[:100_000]]
    + [f"2020-01-01T09:00:00Z opened {name}" for name, _, _ in pipes[:100_000]]
    + ["2020-01-02T08:00:00Z shut E200_10"],
)
assert run("past", "--create").endswith("Ready to reopen:\n  E200_10 on E200_10 at 200_10\n")

# A break shares its unvalved end with the pipe that comes from the north.
spots = range(5, 285, 7)
write("breaks", [f"2020-02-01T08:00:00Z started J{n} on E{n - 1}_{n}" for n in spots])
output = run("breaks")
for n in spots:
    section = next(part for part in output.split("\n\n") if part.startswith(f"Job J{n} "))
    valves, streets = section.split("  Shut:\n")[1].split("  Streets that would lose water:\n")
    expected = {f"E{n - 1}_{n}", f"S{n}_{n - 1}", f"E{n}_{n}", f"S{n}_{n}"}
    assert {line.split()[0] for line in valves.splitlines()} == expected, section
    assert streets == f"    E{n - 1}_{n} Street\n    S{n}_{n - 1} Street", section
assert output.endswith("Ready to reopen:\n  E200_10 on E200_10 at 200_10\n")

# These breaks only cut off pipes that can't be parted from them.
feed = run("--back-feed", "J5")
assert feed.endswith("Still cut off:\n    E4_5 Street: E4_5\n    S5_4 Street: S5_4\n"), feed
assert "  Then open: none\n  Supplied: none\n" in feed, feed

# The map is drawn again with a new name for every valve, and each of the old ones is named.
with open("map") as file:
    write("map", [line.replace("valve ", "valve new-") for line in file.read().splitlines()])
reported = sorted({name for name, _, _ in pipes[:100_000]} | {"E200_10"})
refusal = subprocess.run([os.environ["PROGRAM"], "map", "ledger"], capture_output=True, text=True)
assert refusal.returncode == 2 and refusal.stdout == ""
listed = [line.split(",")[0] for line in refusal.stderr.splitlines() if "last reported" in line]
assert listed == [f"  {name}: {'shut' if name == 'E200_10' else 'open'}" for name in reported]

write(
    "renames",
    [f"2020-03-01T08:00:00Z removed {name}" for name in reported]
    + ["2020-03-01T08:00:00Z shut new-E200_10"],
)
assert run("renames").endswith("Ready to reopen:\n  new-E200_10 on E200_10 at 200_10\n")

# One main feeds the same grid, and a link at the far corner could. Every valve in the grid has been
# left shut, so a back-feed has 180,000 to choose from, and has to open hundreds in a row.
os.remove("ledger")
corner = f"{SIDE - 1}_{SIDE - 1}"
write(
    "map",
    ["source R"]
    + [f"junction {x}_{y}" for x, y in junctions]
    + [f"pipe {name} {start} {end} in {name} Street" for name, start, end in pipes]
    + [f"valve {name} on {name} at {start}" for name, start, _ in pipes]
    + ["pipe Main R 0_0 in Main Street", "valve In on Main at R", "valve Out on Main at 0_0"]
    + [f"pipe Link R {corner}", f"valve Boundary on Link at {corner} normally shut"],
)
write(
    "shut",
    [f"2020-01-01T08:00:00Z shut {name}" for name, _, _ in pipes]
    + ["2020-02-01T08:00:00Z started J on Main"],
)
run("shut", "--create")
head, rest = run("--back-feed", "J").split("  Then open:\n")
opened, supplied = rest.split("  Supplied:\n")
assert head.endswith("shut:\n    In on Main at R\n    Out on Main at 0_0\n  Keep shut: none\n"), head
assert supplied.splitlines() == (
    [f"    {name} Street: {name}" for name, _, _ in sorted(pipes)]
    + ["  Still cut off:", "    Main Street: Main"]
)

# The valves of the rows come first by name, and then those of the west edge, which join the rows.
expected = sorted(name for name, _, _ in pipes if name.startswith(("E", "S0_")))
assert [line.split()[0] for line in opened.splitlines()] == ["Boundary"] + expected

# Now nobody is sure of any valve in the grid. They're all ready, since the main is beyond them.
write("doubts", [f"2020-03-01T08:00:00Z unconfirmed {name}" for name, _, _ in pipes])
every_valve = [f"  {name} on {name} at {start} (unconfirmed)" for name, start, _ in sorted(pipes)]
assert run("doubts").split("Ready to reopen:\n")[1].splitlines() == every_valve

# If the link may be open too, the whole grid is in doubt, and no valve is opened for it.
shutil.copy("ledger", "before")
write("link", ["2020-03-01T08:00:00Z repaired Boundary"])
head, doubted = run("link", "--back-feed", "J").split("if an unconfirmed valve is shut:\n")
assert "  Then open: none\n  Supplied: none\n  Still cut off:\n    Main Street: Main\n  May" in head
assert doubted.splitlines() == [f"    {name} Street: {name}" for name, _, _ in sorted(pipes)]
os.replace("before", "ledger")

# Any of them could be keeping a break in the middle dry, until the main has been shut off.
write("middle", ["2020-03-02T08:00:00Z started K on E150_150"])
assert run("middle").endswith("Ready to reopen: none\n")
write("main", ["2020-03-02T09:00:00Z shut In for J"])
assert run("main").split("Ready to reopen:\n")[1].splitlines() == every_valve

# One valve has a long history, and as many reports again come in with the wrong year.
os.remove("ledger")
write("long", [f"2020-01-01T08:00:00Z shut In -- visit {n}" for n in range(100_000)])
run("long", "--create")
write("misdated", [f"2019-01-01T08:00:00Z opened In -- visit {n}" for n in range(100_000)])
with open("warnings", "w") as file:
    assert run("misdated", stderr=file).endswith("Ready to reopen:\n  In on Main at R\n")
with open("warnings") as file:
    assert [line.split()[1] for line in file] == [f"misdated:{n + 1}:" for n in range(100_000)]

# The run goes on if nobody is reading its warnings.
reader, writer = os.pipe()
os.close(reader)
write("misdated", ["2019-01-02T08:00:00Z opened In"])
assert run("misdated", stderr=writer).endswith("Ready to reopen:\n  In on Main at R\n")

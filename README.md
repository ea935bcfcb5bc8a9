# Valves Left Shut

`valves` remembers which water valves crews have left out of their normal positions, and why. It
plans each shutoff from the network as it really stands, and prints the valves to shut, the streets
that would lose water and the valves that are ready to reopen.

## Running it
    stet release -o out/valves
    out/valves example/town.map ledger.json example/june.log --create
    out/valves example/town.map ledger.json example/january.log

The command is `valves MAP LEDGER [REPORTS]...`. It adds the reports to the ledger, which is the one
file that it writes, and `--create` starts a ledger if there isn't one. In the example, V5 is
forgotten in June. So January's burst main takes out Church Lane too, and V5 can't be reopened yet:

    Job J2 on P3 in Mill Road: NOT ISOLATED YET
      started on 2027-01-08 at 06:40 UTC, 1 day ago -- burst main
      Shut:
        V1 on P2 at A
      Keep shut:
        V5 on P5 at D
      Not relied on:
        V2 on P3 at B: stuck open
      Streets that would lose water:
        Church Lane
        High Street
        Mill Road
        Orchard Close

    Valves out of position, stuck or unconfirmed:
      V2 on P3 at B: stuck open
        stuck on 2027-01-08 at 07:05 UTC, 1 day ago -- spindle sheared
      V5 on P5 at D: shut, held for J2
        shut for J1 (finished) on 2026-06-01 at 08:20 UTC, 222 days ago

    Ready to reopen: none

A job counts as isolated only once its valves are reported shut. If several shutoffs are waiting,
there's also an outage list for all of them together.

It exits with 0, or with 1 if a job can't be isolated. 2 means that the run was refused or a file
couldn't be read or saved, and 3 that the reports were recorded but the output was lost. If the
reader of a pipe goes away, as `head` does, the reports are recorded and the code is 141.

## The map
Each line is either a statement or a comment, which starts with `#`. A comment needs a line of
its own, so the map is refused if a source's name, a junction's name or any word of a street's name
begins with `#` or `--`. Pipes and valves may have names such as `#12`, and a `#` later in a word is
ordinary. Declare a name before you use it.

    source NAME...
    junction NAME...
    pipe NAME FROM TO [in STREET]
    valve NAME on PIPE at JUNCTION [normally shut]

A pipe's ends are junctions or sources, and each end can have a valve. Water can flow either way.

## Reports
    TIME started JOB on PIPE
    TIME finished JOB
    TIME shut VALVE [for JOB]
    TIME opened VALVE [for JOB]
    TIME unconfirmed VALVE [for JOB]    nobody is sure how it stands, until it's opened or shut
    TIME stuck VALVE [for JOB]          it won't turn, and keeps its recorded position
    TIME repaired VALVE [for JOB]       it turns again, and is unconfirmed until opened or shut
    TIME removed VALVE                  it has been taken off the map, or renamed

TIME is like `2027-01-08T06:40:00Z` or `2027-01-08T07:40:00+01:00`, and any line may end with
`-- a note`. Reports take effect in order of their times, so they can come late or be read twice. To
correct one, add a later one. If a report is dated in the future, or names an unknown valve, pipe or
job, the run is refused and records nothing.

A new `removed` has to name a valve that has reports and is no longer on the map. If that name is
ever on the map again, `removed` acts as an `unconfirmed` at that time would. So the valve isn't
relied on until it's later opened or shut, and if it was stuck it stays stuck until it's repaired.

## Renaming or taking out a valve
A run is refused while a valve that has reports is missing from the map, however it last stood,
until it's reported `removed`. That only counts if it's later than every other kind of report about
the valve, so the same time won't do. The refusal names each such valve, and says how its reports
leave it. A removed valve isn't mentioned while it's off the map.

To rename a valve, change the map. Then, in the next run, report the old name removed, and report
how the valve stands under its new name, with any job that it's shut for. Nothing is carried over.

    2027-01-09T09:00:00Z removed V2 -- now V2A
    2027-01-09T09:00:00Z stuck V2A -- spindle sheared

A valve is known by its name alone, so its reports follow that name if the map moves it. If two
valves swap names, nothing is refused, and you have to report how each one stands.

## What's proved
The proofs run from the map and the reports, once they're parsed, to the lists that a run decides
on, before they're worded. They cover any network, and any run that ends without a panic.

From the reports to the plan:
- Adding reports to a ledger loses none and makes none up. No new one is dated in the future. A new
  `removed` names a valve that has reports and isn't on the map, and no other new report names a
  valve or a pipe that isn't on it.
- A run only plans once it has saved the ledger, and it plans from that ledger and the map it read.
- No plan is made, and no ledger is handed over to be saved, while a valve that has reports is
  missing from the map without a later `removed`. That refusal has just those valves. A run whose
  save has succeeded isn't refused.
- A removed valve that's on the map again is on no "Shut", "Keep shut" or "Ready to reopen" list,
  and counts as unconfirmed, until it's opened or shut at a later time.
- Each valve stands as its own reports leave it. It counts as open or shut only if its latest ones
  agree on that, and with none about its position it's in its normal one. It's stuck until a later
  repair. Just those that aren't as usual are listed, each with just the reports that explain it.
- Every active job is planned for, on the pipe of its latest start, and no other job is. A job is
  active until a later finish.

Of a shutoff:
- Its "Shut" and "Keep shut" lists have no stuck or unconfirmed valve, and they isolate the job even
  if every other valve is open. A job is said to be impossible to isolate just if shutting every
  reliable valve wouldn't do.
- The valves under "Shut" are the nearest reliable ones, and leaving out any one would give water a
  possible way in. No other set of reliable valves to shut would isolate the job and keep water
  anywhere that this dries, though also reopening a valve might.
- "Keep shut" has just the reliably shut valves with the job's area on one side only, and "Not
  relied on" has just the stuck and the unconfirmed ones that the shutoff has to go past.

Of the streets, for each shutoff and for all of the waiting ones together:
- The outage list has exactly the streets that have a path to a source and would have none, where
  an unconfirmed valve counts as a path. "In part" has exactly the others that would lose a pipe.
- However the unconfirmed valves really stand, every street that would lose water in any pipe is on
  one of the three lists. A street is only under "may lose water" if one of its pipes would depend
  on an unconfirmed valve, and leads to the shutoff without meeting a place that's sure of water.

Of reopening:
- Opening any of the valves that are ready brings no water to an active job that would have been
  dry. This holds whichever of the valves on that run's "Shut" lists have been shut so far, and
  whatever the stuck and the unconfirmed valves really do. It doesn't cover a job that hasn't been
  reported, or any other valve that's turned without a report.
- A valve that was shut for an active job and not opened since is never ready, and nor is one under
  "Keep shut".
- Any other reliably shut valve that's normally open is ready, unless its reasons name an active job
  or it touches the area around one, as NOTES.md describes. If opening a valve that touches an
  isolated job's area would bring anyone water, it would give water a possible way into that job.

## What's only tested
- Parsing the files, which includes refusing a comment after a statement, and handing every file's
  reports to the ledger.
- Refusing a report that names an unknown job or moves a job to another pipe, and accepting the
  reports that are right.
- That a refused run leaves the ledger's file as it was, and says how each missing valve stands by
  that file.
- Wording and ordering the output, which includes naming the valves on each list, and the jobs that
  a valve is held for. The exit codes.
- That a saved ledger reads back the same. Saving is tested with crashes, power cuts and two runs at
  once.

The command's lists of valves and streets are compared with a plain model, on generated layouts of
eight pipes with late reports, reports that have the same time, and valves that leave the map or
come back. A city of 180,000 pipes with 40 breaks takes about a second and 200 MB.

That the map's and the jobs' places are numbered within the network is checked at run time.

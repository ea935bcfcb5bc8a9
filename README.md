# Valves Left Shut

Water crews shut valves for repairs, and some stay shut for months because another job needs them or
everyone forgot. `valves` is a command that remembers which valves are out of their normal
positions, and why. When a main breaks, it plans the shutoff from the network as it really stands.
It prints the valves to shut, the streets that would lose water and the valves that are ready to go
back to normal. It can also plan a back-feed, which supplies the streets that a job cuts off.

## Running it
The command is `valves MAP LEDGER [REPORTS]...`. You write the map of your pipes and the files of
crews' reports. Each run adds those reports to the ledger, which is the only file that it writes,
and then prints how things stand. `--create` starts a ledger if there isn't one.

These commands build the program and run the example, from the top of this project:

    stet release -o out/valves
    out/valves example/town.map ledger.json example/june.log --create
    out/valves example/town.map ledger.json example/january.log

In June, a crew forgets to reopen V5. So January's burst main takes out Church Lane too, and V5
can't be reopened yet. The last command prints what follows, except that "days ago" follows your
clock. This was run on 2027-01-09.

    Job J2 on P3 in Mill Road: NOT ISOLATED YET
      started on 2027-01-08 at 06:40 UTC, 1 day ago -- burst main
      Shut:
        V1 on P2 at A
      Keep shut:
        V5 on P5 at D
      Not relied on:
        V2 on P3 at B: stuck open
      Streets that would lose water:
        Church Lane
        High Street
        Mill Road
        Orchard Close

    Valves out of position, stuck or unconfirmed:
      V2 on P3 at B: stuck open
        stuck on 2027-01-08 at 07:05 UTC, 1 day ago -- spindle sheared
      V5 on P5 at D: shut, held for J2
        shut for J1 (finished) on 2026-06-01 at 08:20 UTC, 222 days ago

    Ready to reopen: none

The program exits with 0, or with 1 if a job can't be isolated. It exits with 2 if the run was
refused or a file couldn't be read or saved, and with 3 if the reports were recorded but the output
was lost. If its reader goes away, as `head` does, the reports are recorded and the code is 141.

## The map
The map is a text file with one statement on each line. Declare a name before you use it.

    source NAME...
    junction NAME...
    pipe NAME FROM TO [in STREET]
    valve NAME on PIPE at JUNCTION [normally shut]

A pipe's ends are junctions or sources, and each end can have a valve. Water can flow either way. A
valve that's normally shut is called a *boundary valve*.

A comment starts with `#`, and needs a line of its own. So the map is refused if a source's name, a
junction's name or any word of a street's name begins with `#` or `--`. Pipes and valves may have
names such as `#12`, and a `#` later in a word is ordinary.

## Reports
A file of reports has one on each line. A job is *active* from its start until it's finished, and it
can be started again on the same pipe.

    TIME started JOB on PIPE
    TIME finished JOB
    TIME shut VALVE [for JOB]
    TIME opened VALVE [for JOB]
    TIME unconfirmed VALVE [for JOB]    nobody is sure how it stands, until it's opened or shut
    TIME stuck VALVE [for JOB]          it won't turn, and keeps its recorded position
    TIME repaired VALVE [for JOB]       it turns again, and is unconfirmed until opened or shut
    TIME removed VALVE                  it has been taken off the map, or renamed

TIME is like `2027-01-08T06:40:00Z` or `2027-01-08T07:40:00+01:00`, and any line may end with
`-- a note`. Reports take effect in order of their times, so they can come late or be read twice. To
correct one, add a later one. If a report is dated in the future, or names an unknown valve, pipe or
job, the run is refused and records nothing.

## Reading the output
A valve is *reliable* if it's neither stuck nor unconfirmed. Each active job gets these lists:
- "Shut" has the nearest reliable valves that are needed to isolate it. The job only counts as
  isolated once they're reported shut.
- "Keep shut" has the valves that are shut already, and that its isolation rests on.
- "Not relied on" has the stuck and the unconfirmed valves that the shutoff has to go past.
- "Streets that would lose water" is the outage list. A street that keeps water in some of its pipes
  is listed as losing it "in part". One that could lose it if an unconfirmed valve is really shut
  "may lose water", and that list errs on the long side. If several shutoffs are waiting, there are
  also lists for all of them together.

Then come the valves that aren't as usual, each with its *reasons*, which are the reports that
explain it. One is "held for" an active job if those reasons name the job, or if it's reliably shut
and touches the area around the job, which NOTES.md defines. Any other that's reliably shut and
normally open is "Ready to reopen". Times are printed in UTC.

## Special cases
### Reopening an unconfirmed valve
A crew can go to an unconfirmed valve and leave it open, whichever way they find it. So one that's
normally open is ready to reopen, unless it's stuck or its reasons name an active job:

    Ready to reopen:
      V1 on P2 at A (unconfirmed)
      V2 on P3 at B

It stays unconfirmed, and nothing relies on it, until you report it opened or shut. One that's
normally shut is never listed as ready, to reopen or to shut again.

Since it may really be shut, a job can also keep it back, without marking it "held for":
- It isn't listed while it could be what keeps an active job dry. That ends once each such job is
  isolated or finished.
- A job that can't be isolated keeps back every one that has a *possible path* to it, even if the
  job is sure to be wet anyway. That's any path past no reliably shut valve, even through a source.

### A report with the wrong date
A new report that's earlier than one which the ledger already had about the same valve or job is
recorded as usual, but may have been overruled. So the run warns on standard error, with the latest
time that the ledger had. Its output and exit code are the same, and a refused run gives no warning.

    valves: late.log:2: check the date: the ledger has a later report about valve V, at 2027-01-02T08:00:00.000Z

If the date is wrong, report it again with the right one.

### Renaming or taking out a valve
A run is refused while a valve that has reports is missing from the map, however it last stood,
until it's reported `removed`. That only counts if it's later than every other kind of report about
the valve, so the same time won't do. The refusal names each such valve, and says how its reports
leave it. A removed valve isn't mentioned while it's off the map.

To rename a valve, change the map. Then, in the next run, report the old name removed, and report
how the valve stands under its new name, with any job that it's shut for. Nothing is carried over.

    2027-01-09T09:00:00Z removed V2 -- now V2A
    2027-01-09T09:00:00Z stuck V2A -- spindle sheared

A new `removed` has to name a valve that has reports and is no longer on the map. If that name is
ever on the map again, `removed` acts as an `unconfirmed` at that time would. So the valve isn't
relied on until it's later opened or shut, and if it was stuck it stays stuck until it's repaired.

## Back-feeding a job's streets
`--back-feed JOB` records the reports as usual, and prints only that job's back-feed. For J2 above,
it says to shut V3 as well as V1 and then open V5, which supplies Church Lane and Orchard Close.

Here is another, from planning it to putting it back.

    out/valves example/hill.map hill.json example/break.log --create --back-feed J1

    Back-feed for J1 on P2 in Hill Road:
      First shut:
        V2 on P2 at A
        V3 on P3 at B
        V6 on P6 at B
        V7 on P7 at B
      Keep shut:
        B6 on L4 at F
      Then open:
        B1 on L1 at N (normally shut)
        B2 on L1 at C (normally shut)
      Supplied:
        Park Road: P3, P4
      Still cut off:
        Hill Road: P2

Shut all of the first list before you open anything. Report each turn `for J1`, in a file that you
give to an ordinary run, `out/valves example/hill.map hill.json FILE`. That holds those valves
where they are until the job has finished.

    2026-07-01T07:00:00Z shut V2 for J1
    2026-07-01T07:05:00Z shut V3 for J1
    2026-07-01T07:10:00Z shut V6 for J1
    2026-07-01T07:15:00Z shut V7 for J1
    2026-07-01T07:30:00Z opened B1 for J1
    2026-07-01T07:35:00Z opened B2 for J1

When the repair is done, report that.

    2026-07-02T15:00:00Z finished J1

V2, V3, V6 and V7 are now ready to reopen. B1 and B2 aren't ready to shut, since Park Road still
depends on them.

    2026-07-02T15:10:00Z opened V2 for J1
    2026-07-02T15:15:00Z opened V3 for J1
    2026-07-02T15:20:00Z opened V6 for J1
    2026-07-02T15:25:00Z opened V7 for J1

With its usual supply back, the run ends with a list that's left out when it's empty:

    Ready to shut again:
      B1 on L1 at N
      B2 on L1 at C

Shut those, and every valve is back in its normal position.

    2026-07-02T16:00:00Z shut B1 for J1
    2026-07-02T16:05:00Z shut B2 for J1

### How a back-feed is chosen
- A place is dry if it would have no path to a source once the job's ordinary shutoff is made. An
  unconfirmed valve counts as a path. A pipe is cut off if it's in a street, is dry, and can be
  reached from the job's pipe through dry places, without passing a reliably shut boundary valve.
- A valve may be opened if it's reliably shut and would be ready to reopen, except that it may touch
  this job's area, and a boundary valve is judged as if it were normally open. It can't be one of
  the job's nearest reliable valves.
- Every cut-off pipe that such valves can supply is supplied, by a path through no shut or
  unconfirmed valve, with all of the job's nearest reliable valves shut. The rest are still cut off,
  so a street can be on both lists.
- No valve is opened that isn't needed. Normally open valves are ranked before boundary valves, and
  then by name. The last is left out if the rest supply as much, then the next to last, and so on.
- "First shut" and "Keep shut" are the job's ordinary lists, as they'd be with those valves open.
- A pipe may be cut off if it isn't, but would be if an unconfirmed valve didn't count as a path. No
  valve is opened for it. Unless the chosen valves supply it anyway, it's on a last list, even if
  the job is isolated already. That list is left out when it's empty:

      May be cut off, if an unconfirmed valve is shut:
        North Road: P5

A back-feed exits with 0, even with nothing to open, or with 1 if its own job can't be isolated. If
the job isn't active once the reports are read, the run is refused and records nothing.

### When a boundary valve is ready to shut again
It has to be reliably open, and its reasons mustn't name an active job. It also mustn't lead to a
pipe at risk without passing a shut valve or a safe place. A place is safe if it would have water
with every boundary valve shut, every unconfirmed one shut and every waiting shutoff made. A pipe is
at risk if it isn't safe, but has water when all valves are in their normal positions.

## Limits
The program only knows what it's told.
- **The map and the reports are taken as true and whole.** Changing `normally shut`, a file that's
  cut short, or a pipe that's joined to no source can make a job "isolated".
- **A stuck valve keeps its recorded position.** If you find one jammed shut, report it shut too.
- **A valve that's shut for no job can be ready to reopen,** whatever its note says.
- **Names are matched exactly,** including their case. So two streets whose names only look alike
  count as different streets.
- **A valve is known by its name alone,** so its reports follow that name if the map moves it. If
  two valves swap names, nothing is refused, and you have to report how each one stands.
- **The warning about dates is given once.** Later runs don't repeat it, and a run's own reports
  aren't compared with each other.

Some things have to be done in a certain way.
- **To rename an active job's pipe, start a new job on the new name in the same run that finishes
  the old one.** Runs are refused until the old job is finished, and if you only finish it, its
  valves can be ready to reopen with the crew still at work. Valves that were reported for the old
  job aren't carried over to the new one.
- **If a run has valves both to reopen and to shut again, reopen first,** and then run it again.

A back-feed is only planned when you ask for it, and the plan isn't remembered.
- **An ordinary run doesn't name streets that are dry already,** and doesn't look for a way to
  supply any street.
- **A valve that a planned back-feed needs can be ready to shut again.**
- **`shut B for J` bars B from J's back-feed,** even after J is finished and started again.
- **A back-feed doesn't always open the fewest valves.** In the example, B3 alone would have done,
  but B1 and B2 come first by name.

## What's proved
A crew can rely on these promises.

1. **A shutoff isolates its job.** Once the valves under "Shut" and "Keep shut" are shut, no water
   reaches it, even if every other valve is open. None of them is stuck or unconfirmed. A job is
   said to be impossible to isolate just if shutting every reliable valve wouldn't do.
2. **Reopening wets no job that would have been dry,** whichever ready valves are opened, and
   however far the crews have got with that run's "Shut" lists. This doesn't cover turning any other
   valve first, or more water getting into a job that's wet already. But no ready valve has a
   possible path to a job that can't be isolated. For the unconfirmed valves that are ready, the
   promise rests on a search whose answer is checked on every call, with a panic if it's wrong.
3. **The outage list is exact.** It has just the streets that have a path to a source and would have
   none, where an unconfirmed valve counts as a path. However those valves really stand, every
   street that would lose water in any pipe is on one of the three lists.
4. **A back-feed wets no job, and hides no loss.** Once the "First shut" valves are shut, opening
   any under "Then open" lets no water into its job, or into another that would have been dry,
   however far the other crews have got. Once it's made, every pipe under "Supplied" has water, and
   every street's pipe that has lost water is under "Still cut off" or "May be cut off". That part
   doesn't cover the time between shutting and opening, or shutting any other valve.
5. **Shutting the valves that are ready to shut again dries no pipe that normally has water,**
   however far the crews have got with the "Shut" lists.
6. **No report is dropped or made up** in adding it to a ledger, and a run only plans from the
   ledger that it has saved. Nothing is planned or saved while a valve that has reports is missing
   from the map without a later `removed`.

The proofs run from the map and the reports, once they're parsed, to the lists that a run decides
on, before they're worded. They cover any network and any run that ends without a panic, but they
take the map and the reports to be true and whole. Keeping a job dry is proved however the stuck and
the unconfirmed valves really stand. So is supply, except that a stuck valve is taken to be as it's
recorded.

These details are proved too. `stet prove --list-claims` prints every claim in full.
- Each valve stands as its latest reports say, and is listed with just its reasons if it isn't as
  usual. An unconfirmed one stays so until it's reported opened or shut. Every active job is planned
  for, and no other is. No new report is dated in the future, and only a `removed` can name a valve
  or a pipe that isn't on the map.
- Each valve under "Shut" is needed, and no other reliable valves to shut would dry less, though
  also reopening one might. "Keep shut", "Not relied on" and "Ready to shut again" have just the
  valves that their rules give.
- A valve isn't ready to reopen if it's stuck, normally shut or under "Keep shut", or if its reasons
  name an active job. Any other is ready if it's reliably shut and touches no job's area, or if it's
  unconfirmed, no shutoff is waiting, and it has no possible path to a job that can't be isolated.
- A back-feed's lists of pipes and of valves to shut follow the rules above, and each valve that it
  opens is one that may be opened.

## What's only tested
- Parsing the files, wording and ordering the output, and the exit codes. That includes naming the
  valves on each list, and the jobs that they're held for.
- That a run starts from the saved ledger and adds every file's reports to it, that a refused run
  leaves it as it was, and that it reads back the same. Saving is tested with crashes, power cuts
  and two runs at once.
- Accepting the reports that are right, and refusing one that names an unknown job or moves a job to
  another pipe.
- That a run checks each report's date under the right valve or job, and prints each warning. The
  comparison itself is proved. Likewise, which valves are missing from the map is proved, but not
  that a refusal describes them by the saved ledger.
- That a waiting shutoff only keeps an unconfirmed valve back if opening it could wet that job.
- That a back-feed supplies every pipe that it could, opens no valve that isn't needed, and chooses
  by rank.

The output is also compared with a plain model, on generated towns of eight pipes. A city of 180,000
pipes with 40 breaks takes a second or two and about 200 MB. That the map's and the jobs' places are
numbered within the network is checked at run time.

# Reviews

## 2027-01-09, at 6d58daa
One small bug, and six gaps for the owner to decide. In the inputs, T is `2026-01-01T08:00:00Z`, and
`/` separates lines.

### What I tried
- 100,000 random towns, against a separate model written from README.md and NOTES.md, with ties,
  shuffled reports, several sources and up to three jobs. It tries each way that the doubtful and
  the waiting valves could stand, if there are ten or fewer. Shutoffs, outages, both ready lists and
  back-feeds all agreed, and nothing panicked. It found gap 2.
- Odd times and text, a byte-order mark, the same file twice, swapped arguments, and the program's
  output as its input. A ledger that's empty, cut short, foreign or behind a symbolic link. 60 runs
  at once, 25 killed runs and a save that fails. No report was lost.
- 1.4 million reports and a chain of 300,000 pipes take under 2 s each. On 180,000 pipes, each active
  job adds 35 ms, so 1,000 take 35 s. A shutoff of 300,000 valves at one junction takes 90 s, but no
  real map has such a junction.

### Bug: a line break at the end of a map's line becomes part of a street's name
Map, with U+2028 just before the fourth line's LF (U+0085 does the same):

    source R
    junction A B
    pipe P1 R A in Mill Road
    pipe P2 A B in Mill Road<U+2028>
    valve V on P2 at A

Report: `T started J on P2`.

The right answer is "Streets that would lose water: none", with Mill Road under "in part", since P1
keeps its water. That's what a stray CR or form feed there gives. Refusing the line would be right
too, as NOTES.md calls these characters line breaks.

The program exits with 0, and lists `Mill Road�` under "Streets that would lose water". It takes
that for a second street, which breaks rule 4.

### Gaps for the owner to decide
Each follows README.md or NOTES.md, but could hurt someone. The worst are first.

1. **An unconfirmed valve on a burst pipe can be ready to reopen.** Map: `source R S / pipe P R S /
   valve V1 on P at R / valve V2 on P at S`. Reports: `T started J on P / T unconfirmed V2`. J "CAN'T
   BE ISOLATED", and V2 is ready, because J is wet through V1 anyway. If V2 is really shut, opening
   it runs S straight into the break, and a crew may be shutting V1 meanwhile. The ticket asks for
   this line, but SPEC.md says that no valve is proposed that would let water into a job. Should such
   a valve be kept back, as a reliably shut one is?
2. **A back-feed can dry a street and not mention it.** Map: `source R / junction A C / pipe P1 R A in
   Mill Road / pipe P2 R C in Park Road / pipe L A C / valve V1 on P1 at R / valve V2 on P2 at R /
   valve B on L at A normally shut`. Reports: `T started J on P1 / T stuck B`. An ordinary run shuts
   V1 and V2, and says that both streets lose water. `--back-feed J` shuts the same two, but has only
   Mill Road under "Still cut off". Park Road is on no list, and no supply is sought for it. Should a
   pipe be cut off when it's beyond a boundary valve that's stuck shut?
3. **Editing the map can change how a valve stands, with no report or warning.** Map: `source R /
   junction A / pipe P1 R A / valve V1 on P1 at R`. Add `normally shut` to V1 between runs. A job on P1
   goes from "NOT ISOLATED YET" to "isolated", and a V1 that was "stuck open" becomes "stuck shut",
   though it can't turn. Swapping a shut valve's name with an open one's can also make a job
   "isolated", as README.md warns. Should a valve that the map has changed be unconfirmed?
4. **A report file that's cut short is accepted.** If its last line `T shut V12` is cut to `T shut V1`,
   V1 is recorded as shut, and a job behind it is "isolated". And if a file ends in a note with no LF,
   and another is joined to it, that one's first report vanishes into the note. Should a last line
   with no LF be refused?
5. **Streets can be left dry with no warning.** In README.md's back-feed, let a second job on L1 shut B1
   and B2, and finish. Park Road is dry again, and only another `--back-feed J1` says to open them.
   Also, an open boundary valve that's a street's only possible supply is "Ready to shut again", with
   no outage list. Should either be mentioned?
6. **Invisible characters split a street.** A no-break space or a zero-width space after one pipe's
   `Mill Road` makes a second street that looks the same. So in the bug's map, Mill Road seems to lose
   all of its water. NOTES.md says that streets are matched exactly. Should such a name be refused?

A run with both ready lists can still wet a job if the boundary valves are shut first. The ticket
settles that, so it isn't asked again.

## 2027-01-09, at 8cb1888
No new bug, and eight more gaps for the owner to decide. The bug above is still there, and a
vertical tab at the end of the line sets it off too. Gap 6 also happens if one pipe's `Café Road`
has a combining accent.

### What I tried
- 5,000 towns of up to 60 pipes, each followed through about 75 runs, with hidden real positions
  for the unconfirmed valves. Up to five crews made their shutoffs and back-feeds at once, while
  others reopened valves. Nothing that was opened wetted a dry job, every "Supplied" pipe got water,
  and no shutoff dried a street that the ordinary run hadn't listed. Once the jobs had finished and
  the stuck valves were repaired, the ready lists put back all but the unconfirmed boundary valves.
  Shuffling the map, or reading the whole history twice in one run, changed no output.
- 60,000 runs with a damaged map, ledger or report file. None panicked or printed a control
  character, and no refusal changed the ledger. The 23 given cases pass on a release build.
- Leap seconds, the years 0 and 9999, closed standard streams, reports from a pipe, a dangling link,
  and 60 runs at once through a ledger's two names, one of them a symbolic link. No report was lost.
- 500,000 reports about one valve, 200,000 jobs, one job started 200,000 times, a 50 MB note, and a
  shutoff of 100,000 valves along one main. Each takes about a second or less, and under 400 MB.

### Gaps for the owner to decide
Each follows README.md or NOTES.md, but could hurt someone. The worst are first. They use two maps:

- Spur: `source R / junction A / pipe P R A in Mill Road / valve V on P at R`.
- Loop: `source R / junction A B / pipe P1 R A / pipe P2 A B in Park Road / pipe L R B / valve V1 on
  P1 at R / valve V2 on P1 at A / valve X on L at B normally shut`.

7. **A report with last year's date has no effect, and nothing says so.** On the spur, report
   `2027-01-02T08:00:00Z shut V`, then `2026-01-03T08:00:00Z opened V`, an easy slip in January. A new
   job on P is "isolated" while water runs in, and the `opened` is shown nowhere. Likewise, a burst
   that's reported under a finished job's name, with a date before that finish, gives "Active jobs:
   none". And a ledger with `shut V` dated 2099, as a wrong clock could leave it, outranks every
   correction. Should a run mention a new report that a later one has already overruled?
8. **Renaming an active job's pipe steers you into freeing its valves.** On the spur, record
   `T started J on P / T shut V for J`, and rename P to PA. Runs are refused, and so is `started J on
   PA`. The way out is `finished J`, and then V is "Ready to reopen" with the crew still at work.
   Starting a new job on PA in the same run would hold V, but neither README.md nor the refusal for
   the lost pipe says to. Should they, as they do for a valve?
9. **A map that's cut short can make a job "isolated".** Map: `source R / junction A B / pipe P1 R A /
   valve V1 on P1 at R / pipe P2 A B / pipe P3 R B / valve V3 on P3 at R`. Reports: `T shut V1 /
   T started J on P2`. The run says to shut V3. Without the map's last two lines, the next says
   "isolated". So is a job on a pipe that the map joins to no source at all, with no valve to keep
   shut. Should a run mention pipes that have left the map, or that no source could ever reach?
10. **A back-feed ignores a street that depends on an unconfirmed valve.** On the loop, report
    `T started J on P1 / T repaired X`. X is probably still shut, and an ordinary run says that Park
    Road may lose water. `--back-feed J` shuts V1 and V2, says "Still cut off: none", and mentions
    neither Park Road nor X. It's like gap 2, but any repair of a boundary valve can cause it, and
    no ready list ever sends a crew to X. Should a back-feed list the streets that may lose water?
11. **A stuck valve that nobody has seen open can hide an outage.** On the loop without `normally
    shut`, report `T started J on P1 / T stuck X`. X is called "stuck open", and the run says
    "Streets that would lose water: none". If the crew found X jammed shut, Park Road goes dry with
    no warning. Should a street that depends on such a valve be under "may lose water"?
12. **Putting a back-feed back as README.md shows bars it if the job starts again.** On the loop,
    report `started J on P1`, `opened X for J`, `finished J`, `shut X for J` and `started J on P1`, in
    that order of time. The first time, `--back-feed J` opened X. Now Park Road is "Still cut off",
    and no run says that X is held, or why. Should a `shut` from before a job's latest start count?
13. **A valve can be ready to shut again while a back-feed counts on it.** Add `valve Y on L at R
    normally shut` to the loop, and report `T started J on P1 / T opened Y`. `--back-feed J` opens X
    to supply Park Road, and doesn't mention Y. An ordinary run on the same ledger has Y under "Ready
    to shut again". Do both, and Park Road is dry. Should a back-feed name the open boundary valves
    that it needs?
14. **A valve can't be kept shut on purpose without a job.** On the spur, `T shut V -- main abandoned,
    DO NOT OPEN` makes V "Ready to reopen" at once, and that list doesn't repeat the note. Should it?

# Reviews

## 2027-01-09, at 6d58daa
One small bug, and six gaps for the owner to decide. In the inputs, T is `2026-01-01T08:00:00Z`, and
`/` separates lines.

### What I tried
- 100,000 random towns, against a separate model written from README.md and NOTES.md, with ties,
  shuffled reports, several sources and up to three jobs. It tries each way that the doubtful and
  the waiting valves could stand, if there are ten or fewer. Shutoffs, outages, both ready lists and
  back-feeds all agreed, and nothing panicked. It found gap 2.
- Odd times and text, a byte-order mark, the same file twice, swapped arguments, and the program's
  output as its input. A ledger that's empty, cut short, foreign or behind a symbolic link. 60 runs
  at once, 25 killed runs and a save that fails. No report was lost.
- 1.4 million reports and a chain of 300,000 pipes take under 2 s each. On 180,000 pipes, each active
  job adds 35 ms, so 1,000 take 35 s. A shutoff of 300,000 valves at one junction takes 90 s, but no
  real map has such a junction.

### Bug: a line break at the end of a map's line becomes part of a street's name
Map, with U+2028 just before the fourth line's LF (U+0085 does the same):

    source R
    junction A B
    pipe P1 R A in Mill Road
    pipe P2 A B in Mill Road<U+2028>
    valve V on P2 at A

Report: `T started J on P2`.

The right answer is "Streets that would lose water: none", with Mill Road under "in part", since P1
keeps its water. That's what a stray CR or form feed there gives. Refusing the line would be right
too, as NOTES.md calls these characters line breaks.

The program exits with 0, and lists `Mill Road�` under "Streets that would lose water". It takes
that for a second street, which breaks rule 4.

### Gaps for the owner to decide
Each follows README.md or NOTES.md, but could hurt someone. The worst are first.

1. **An unconfirmed valve on a burst pipe can be ready to reopen.** Map: `source R S / pipe P R S /
   valve V1 on P at R / valve V2 on P at S`. Reports: `T started J on P / T unconfirmed V2`. J "CAN'T
   BE ISOLATED", and V2 is ready, because J is wet through V1 anyway. If V2 is really shut, opening
   it runs S straight into the break, and a crew may be shutting V1 meanwhile. The ticket asks for
   this line, but SPEC.md says that no valve is proposed that would let water into a job. Should such
   a valve be kept back, as a reliably shut one is?
2. **A back-feed can dry a street and not mention it.** Map: `source R / junction A C / pipe P1 R A in
   Mill Road / pipe P2 R C in Park Road / pipe L A C / valve V1 on P1 at R / valve V2 on P2 at R /
   valve B on L at A normally shut`. Reports: `T started J on P1 / T stuck B`. An ordinary run shuts
   V1 and V2, and says that both streets lose water. `--back-feed J` shuts the same two, but has only
   Mill Road under "Still cut off". Park Road is on no list, and no supply is sought for it. Should a
   pipe be cut off when it's beyond a boundary valve that's stuck shut?
3. **Editing the map can change how a valve stands, with no report or warning.** Map: `source R /
   junction A / pipe P1 R A / valve V1 on P1 at R`. Add `normally shut` to V1 between runs. A job on P1
   goes from "NOT ISOLATED YET" to "isolated", and a V1 that was "stuck open" becomes "stuck shut",
   though it can't turn. Swapping a shut valve's name with an open one's can also make a job
   "isolated", as README.md warns. Should a valve that the map has changed be unconfirmed?
4. **A report file that's cut short is accepted.** If its last line `T shut V12` is cut to `T shut V1`,
   V1 is recorded as shut, and a job behind it is "isolated". And if a file ends in a note with no LF,
   and another is joined to it, that one's first report vanishes into the note. Should a last line
   with no LF be refused?
5. **Streets can be left dry with no warning.** In README.md's back-feed, let a second job on L1 shut B1
   and B2, and finish. Park Road is dry again, and only another `--back-feed J1` says to open them.
   Also, an open boundary valve that's a street's only possible supply is "Ready to shut again", with
   no outage list. Should either be mentioned?
6. **Invisible characters split a street.** A no-break space or a zero-width space after one pipe's
   `Mill Road` makes a second street that looks the same. So in the bug's map, Mill Road seems to lose
   all of its water. NOTES.md says that streets are matched exactly. Should such a name be refused?

A run with both ready lists can still wet a job if the boundary valves are shut first. The ticket
settles that, so it isn't asked again.

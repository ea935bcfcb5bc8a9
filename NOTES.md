# Notes

## Open questions about the spec
None.

## Rules that must always hold
1. No valve that's ready to reopen lets water into an active job, whichever of them I open and in
   whatever order, and however far the crews have got with the shutoffs that were printed with it.
   A stuck valve is never ready, and nor is one with a possible path to a job that can't be isolated.
2. Once I've shut the valves on a job's list, no water reaches it, whatever the stuck and the
   unconfirmed valves really do. I'm never sent to shut a valve that the job doesn't need, or told
   that a job can't be isolated when it can.
3. The outage list has exactly the streets that have a path to a source now and would have none.
4. Once I've shut a back-feed's "First shut" valves, opening any under "Then open" lets no water
   into its job, or into another that would have been dry, whatever the stuck and the unconfirmed
   valves really do. Once it's made, however the unconfirmed valves stand, every pipe under
   "Supplied" has water, and every street's pipe that has lost water by it is under "Still cut off"
   or "May be cut off".
5. Shutting any valves that are ready to shut again takes water from no pipe that normally has it.
6. A valve stands as its latest report says, however late or often the reports are read. A run that
   records a new report warns me if the ledger already had a later one about the same valve or job.
7. An unconfirmed valve stays so, and no shutoff or back-feed relies on it, until I report it opened
   or shut. That includes one that's ready to reopen, and a removed one that comes back.
8. No report is forgotten: a run records all of its reports or none, even if it crashes or another
   run is going on. A refused run records nothing, and gives no warning.
9. No plan is printed while a valve that has reports is missing from the map, unless I've since
   reported it removed.

## Other rules
- A normally open valve that's unconfirmed, for whatever cause, is ready to reopen unless it's
  stuck, its reasons name an active job, or rule 1 keeps it back. A job that can be isolated does if it
  might be dry with it shut and wet with it open, for some way that the stuck, the unconfirmed and
  the waiting valves could stand. Being in a job's area isn't enough for that, and an isolated job
  keeps none back. One that's only kept back by that rule isn't marked "held for".
- A possible path to a job is one that passes no reliably shut valve. It may run through a source.
- An unconfirmed valve that's normally shut is on neither ready list.
- Rule 1 doesn't cover valves that are shut again before the ready ones are reopened. If a run has
  both lists, I reopen first and run it again.
- A shutoff uses the nearest valves that can be relied on. One with no water behind it stays open.
- Each job is planned by itself. No plan counts on valves that another crew has yet to shut, or on
  reopening the ready ones.
- Only `--back-feed` offers to open a valve to keep streets supplied. An ordinary run doesn't, even
  where shutting one more would free it to.
- A street is only on the outage list if it has no fed pipe left. One that loses just some of its
  pipes is on a list of its own.
- An unconfirmed valve counts as a path, so it keeps a street off the outage list. A street that
  could lose water if one is really shut is listed as "may lose water". That list errs on the long
  side.
- If water is known to be running into a job and it has a shutoff list, shut valves may be
  reopened, apart from those that touch its area. That area reaches as far as the places that would
  keep their water with every waiting shutoff made and every stuck or unconfirmed valve shut. If the
  job may be dry behind a doubtful valve, or can't be isolated, every shut valve with a possible
  path to it is held, which can be nearly all of them.
- A shut valve is held if it was shut for a job that's still active, or if it touches the area
  around one, even where opening it would feed nothing.
- Any other report among a valve's reasons that names an active job holds it too, such as
  `unconfirmed V for J`. A `stuck` is a reason until a later repair, and the rest are until the
  valve is later seen in its normal position.
- A valve whose reasons name no job is ready as soon as no job needs it, whatever its note says.
- A back-feed judges a boundary valve's reasons as if it were normally open. So one that was
  reported `shut B for J` isn't opened while J is active, even for J's own back-feed.
- In finding the pipes that are cut off, or may be, a boundary valve only stops the way if it's
  reliably shut now. One that's stuck, or is only on the job's "Shut" list, doesn't.
- A pipe that only may be cut off, and that the chosen valves supply, is on none of a back-feed's
  lists. Rule 4 is about a back-feed once it's made, with no other job's shutoff made meanwhile.
- A stuck valve keeps its recorded position when supply is judged, so a back-feed may run through
  one that's stuck open. But no place is safe on account of a boundary valve that's stuck open.
- A pipe can be at risk even if it's in no street, or is dry now. A valve that's waiting to be shut
  doesn't stop a boundary valve from leading to it.
- A back-feed's exit code depends on its own job alone.
- Reports with the same time that disagree leave a valve unconfirmed or stuck, and a job active.
- A valve that's repaired and shut, or opened, at the very same time is confirmed, whichever line
  comes first. The position is taken to have been seen after the repair.
- For the warning about dates, `shut V for J` is about V alone, and every kind of report counts,
  even one that overrules nothing. A new report that's on two lines gets a warning for each.
  Warnings come in the order of the files and lines, before the output.
- A job has one pipe for good. It can be started again after it has finished.
- The map may change between runs. If an active job's pipe leaves it, runs are refused until one
  finishes that job. That refusal names any valves that have left the map too.
- A refusal says how each missing valve stands by the saved ledger, so a `removed` that doesn't
  count makes no difference. One that was only ever reported stuck is called just "stuck", since the
  map no longer gives its normal position.
- While a valve is off the map, the only new report that it takes is `removed`. Any other is
  refused, even if it's dated before the removal.
- Names are matched exactly, including their case, and so are streets. Times are printed in UTC.
- A no-break space doesn't separate words, so a `#` after one counts as later in a word.
- Lines end with LF or CR LF. In a map or a report file, any other line break is ignored before a
  line's first word and after its last, and refused anywhere else: a lone CR, a vertical tab, a form
  feed, U+0085, U+2028 or U+2029. A no-break space counts as a word here.
- A note in the ledger that ends with such a break keeps it. Reading its line again gives the note
  without the break, which counts as a new report.

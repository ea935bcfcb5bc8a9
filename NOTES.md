# Notes

## Open questions about the spec
None.

## Rules that must always hold
1. No valve that's ready to reopen lets water into an active job, whichever of them I open and in
   whatever order, and however far the crews have got with the shutoffs that were printed with it,
   so long as I don't first shut any that are ready to shut again. A stuck valve is never ready, and
   nor is one with a possible path to a job that can't be isolated.
2. Once I've shut the valves on a job's list, no water reaches it, whatever the stuck and the
   unconfirmed valves really do. I'm never sent to shut a valve that the job doesn't need, or told
   that a job can't be isolated when it can.
3. The outage list has exactly the streets that have a path to a source now and would have none.
4. Once I've shut a back-feed's "First shut" valves, opening any under "Then open" lets no water
   into its job, or into another that would have been dry, whatever the stuck and the unconfirmed
   valves really do. Once it's made, with no other job's shutoff made meanwhile, and however the
   unconfirmed valves stand, every pipe under "Supplied" has water, and every street's pipe that has
   lost water by it is under "Still cut off" or "May be cut off".
5. Shutting any valves that are ready to shut again takes water from no pipe that normally has it.
6. A valve stands as its latest report says, however late or often the reports are read. A run that
   records a new report warns me if the ledger already had a later one about the same valve or job.
7. An unconfirmed valve stays so, and no shutoff or back-feed relies on it, until I report it opened
   or shut. That includes one that's ready to reopen, and a removed one that comes back.
8. No report is forgotten: a run records all of its reports or none, even if it crashes or another
   run is going on. A refused run records nothing, and gives no warning.
9. No plan is printed while a valve that has reports is missing from the map, unless I've since
   reported it removed.

## Other rules
- Each job is planned by itself. No plan counts on valves that another crew has yet to shut, or on
  reopening the ready ones.
- The area around a job is all that has a possible path to it, so it can hold nearly every shut
  valve, even one whose opening would feed nothing. But if water is known to be running into the job
  and it has a shutoff list, the area stops at the places that would keep their water with every
  waiting shutoff made and every stuck or unconfirmed valve shut.
- A job that can be isolated keeps an unconfirmed valve back just if it might be dry with that valve
  shut and wet with it open, for some way that the stuck, the unconfirmed and the waiting valves
  could stand. Being in the job's area isn't enough.
- A `stuck` is among a valve's reasons until a later repair, and any other report is until the valve
  is later seen in its normal position. Each of them can hold the valve for a job, as
  `unconfirmed V for J` does.
- A valve that's only on a "Shut" list doesn't yet stop the way, in finding the pipes that a
  back-feed's job leads to or the pipes at risk that a boundary valve leads to.
- Reports with the same time that disagree leave a valve unconfirmed or stuck, and a job active. But
  a valve that's repaired and shut, or opened, at the very same time is confirmed, whichever line
  comes first.
- For the warning about dates, `shut V for J` is about V alone, and every kind of report counts,
  even one that overrules nothing. A new report that's on two lines gets a warning for each.
  Warnings come in the order of the files and lines, before the output.
- While a valve is off the map, any new report about it but `removed` is refused, even if it's dated
  before the removal.
- A refusal names an active job's missing pipe and the missing valves together. It says how each
  valve stands by the saved ledger, so a `removed` that doesn't count makes no difference. One that
  was only ever reported stuck is called just "stuck", since the map no longer gives its normal
  position.
- Lines end with LF or CR LF. In a map or a report file, any other line break is ignored before a
  line's first word and after its last, and refused anywhere else: a lone CR, a vertical tab, a form
  feed, U+0085, U+2028 or U+2029. A note in the ledger that ends with such a break keeps it, so
  reading its line again makes a new report.
- A no-break space doesn't separate words. It counts as a word or a part of one, so a `#` after it
  starts no comment.

# Notes

## Open questions about the spec
- **Is a street out when only some of its pipes go dry?** The spec says "every path", so the outage
  list has only streets with no fed pipe left. The others have a list of their own, since people on
  them lose water too.
- **Does an unconfirmed valve count as a path?** It may be one, so it keeps a street off the outage
  list. A street whose supply would come to depend on one is listed as "may lose water".

## Rules that must always hold
1. No valve that I'm told to reopen lets water into an active job, whichever of them I open and in
   whatever order.
2. Once I've shut the valves on a job's list, no water reaches it, whatever the stuck and the
   unconfirmed valves really do.
3. I'm never sent to shut a valve that the job doesn't need, or told that a job can't be isolated
   when it can.
4. The outage list has exactly the streets that have a path to a source now and would have none.
5. A valve stands as its latest report says, however late or often the reports are read.
6. No report is forgotten: a run records all of its reports or none, even if it crashes or another
   run is going on.

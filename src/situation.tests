const town = """
  source R
  junction A B
  pipe P1 R A
  pipe P2 A B
  valve V1 on P1 at R
  valve V2 on P2 at A
  valve V3 on P2 at B normally shut
  """

// Records each line a minute after the one before, and then looks at the ledger with `map`.
fn situation_after(lines: [Str], map: Str = town) -> Situation {
  var text = ""
  for minute, line in lines { text.add("{Moment.epoch() + 1m * minute} {line}\n") }
  book =
    Ledger.new().with_entries(reports.parse("log", text), pipe_map.parse(town), Moment.epoch() + 1h)
  of(pipe_map.parse(map), book, book)
}

test "only the valves that aren't as usual are odd" {
  standing = situation_after(["shut V1", "opened V1", "stuck V2", "opened V3"])
  expect standing.odd_valves.map(odd => odd.site.name) == ["V2", "V3"]
  expect standing.works.valves.map(slot => slot?.position) == [:open, none, :open, :open]
}

test "a valve that was shut for two jobs is reserved until both have finished" {
  both = ["started J1 on P1", "started J2 on P2", "shut V1 for J2", "shut V1 for J1", "finished J1"]
  expect situation_after(both).reserved.keys() == [0]
  expect situation_after(both).jobs.map(job => job.name) == ["J2"]
  expect situation_after(both + ["finished J2"]).reserved.is_empty()
}

test "a boundary valve is reserved by the reports that would reserve one that's normally open" {
  held = ["started J1 on P2", "{each("shut", "unconfirmed", "repaired")} V3 for J1", "shut V3"]
  expect situation_after(held).reserved.keys() == [3]
  expect situation_after(held).odd_valves.is_empty()
  expect situation_after(held + ["finished J1"]).reserved.is_empty()
  expect situation_after(held + ["opened V3 for J1", "shut V3"]).reserved.is_empty()
}

test "a boundary valve that was opened for a job is reserved until it's shut again" {
  opened = ["started J1 on P2", "opened V3 for J1"]
  expect situation_after(opened).reserved.keys() == [3]
  expect situation_after(opened).odd_valves.map(odd => odd.reserved_for) == [["J1"]]
  expect situation_after(opened + ["shut V3"]).reserved.is_empty()
}

test "a changed map may lose a finished job's pipe, but not an active job's" {
  expect situation_after(["started J1 on P2"], "source R") fails MissingFromMap {
    pipe: MissingPipe { job: "J1", pipe: "P2" },
    valves: [],
  }

  expect situation_after(["started J1 on P2", "finished J1"], "source R").jobs.is_empty()
}

test "a changed map may not lose a valve that has reports, even if it's back to normal" {
  last_reported = Moment.epoch() + 1m
  expect situation_after(["shut V2", "opened V2"], "source R") fails MissingFromMap {
    pipe: none,
    valves: [MissingValve { name: "V2", position: :open, is_stuck: false, last_reported }],
  }
}

test "jobs are in order of their starts, and odd valves in order of their names" {
  map = "source R\njunction A B\npipe P1 R A\npipe P2 A B\nvalve V2 on P1 at R\nvalve V1 on P2 at A"
  standing = situation_after(["started J2 on P1", "started J1 on P2", "shut V2", "shut V1"], map)
  expect standing.jobs.map(job => job.name) == ["J2", "J1"]
  expect standing.odd_valves.map(odd => odd.site.name) == ["V1", "V2"]
}

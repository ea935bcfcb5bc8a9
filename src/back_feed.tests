import ./pipe_map
import ./reports

// Pipe P1 feeds P2, and L1 or L2 could. The dead end P3 is fed from the source in its own right.
const town = """
  source R
  junction A B C
  pipe P1 R A in Mill Road
  pipe P2 A B in Park Road
  pipe P3 R C in North Road
  pipe L1 C B
  pipe L2 R B
  valve V1 on P1 at R
  valve V2 on P1 at A
  valve V3 on P3 at R
  valve B1 on L1 at B normally shut
  valve B2 on L2 at B normally shut
  """

// The valves that the back-feed for a break on P1 opens, after these reports a minute apart.
fn opened_after(lines: [Str], map_text: Str = town) -> List<Text> {
  var text = "{Moment.epoch()} started J1 on P1\n"
  for minute, line in lines { text.add("{Moment.epoch() + 1m * (minute + 1)} {line}\n") }
  map = pipe_map.parse(map_text)
  book = Ledger.new().with_entries(reports.parse("log", text), map, Moment.epoch() + 1h)
  feed = make(map, situation.of(map, book, book), 0) else panic("J1 can be isolated")
  map.valves.filter((_, site) => feed.opened.has(site.link)).keys()
}

test "of two valves that would do, the first by name is opened, unless the other is normally open" {
  expect opened_after([]) == ["B1"]
  expect opened_after(["shut B2"], town.replace("L2 at B normally shut", "L2 at B")) == ["B2"]
}

test "a boundary valve isn't opened if it's stuck, or was shut for an active job" {
  expect opened_after([each("stuck B1", "shut B1 for J1")]) == ["B2"]
  expect opened_after(["started J2 on P3", "shut B1 for J2", "finished J2"]) == ["B1"]
}

test "a valve that another job holds isn't opened" {
  expect opened_after(["started J2 on P3"]) == ["B2"]
}

test "a supply may run through a valve that's stuck open, but not one that's unconfirmed" {
  expect opened_after(["stuck V3"]) == ["B1"]
  expect opened_after(["unconfirmed V3"]) == ["B2"]
}

test "a street that has a path through an unconfirmed valve isn't cut off" {
  expect opened_after(["unconfirmed B1"]) == []
}

test "nothing is opened into a street that can't be parted from the job" {
  expect opened_after([each("stuck V2", "unconfirmed V2")]) == []
}

test "a street beyond a boundary valve that's stuck shut is supplied like any other" {
  beyond = town.replace("valve V2 on P1 at A", "valve V2 on P1 at A normally shut")
    + "\npipe P4 R A\nvalve V4 on P4 at R\nvalve V5 on P2 at A"
  expect opened_after([], beyond) == []
  expect opened_after(["stuck V2"], beyond) == ["B1"]
}

import time

const town = "source R\njunction A B\npipe P1 R A\npipe P2 A B\nvalve V1 on P1 at R"

// Reads the text as a report file, an hour after the epoch.
fn Ledger.with_text(self, text: Str, map: Str = town) -> Ledger {
  @with_entries(reports.parse("log", text), pipe_map.parse(map), Moment.epoch() + 1h)
}

const shift = """
  1970-01-01T00:02:00Z shut V1 for J1 -- hard to turn
  1970-01-01T01:00:00Z started J1 on P1
  """

test "reading a file again changes nothing, even after its valve has left the map" {
  once = Ledger.new().with_text(shift)
  expect once.valves.size == 1 and once.pipe_of("J1") == "P1"
  expect once.with_text(shift, each(town, "source R")) == once
}

test "a ledger reads back as it was saved" {
  ledger = Ledger.new().with_text(shift)
  expect json.decode_saved<Ledger>(json.encode(ledger)) == ledger
}

// A report whose time or note changed on the way would count as a new one when it's read again.
test "any report reads back as it was saved" (
  name: Text,
  note: Text?,
  job: Text?,
  action: reports.ValveAction,
) {
  stamp =
    each("0000-01-01T00:00:00Z", "1969-12-31T23:59:59.999999Z", "2027-01-09T08:30:00.000001+05:45")
  at = time.parse(stamp) else panic("{stamp} is a time")
  var ledger = Ledger.new()
  ledger.add(:valve(name, ValveReport { time: at, action, job, note }))
  ledger.add(:job(name, JobReport { time: at, action: :started(name), note }))
  expect json.decode_saved<Ledger>(json.encode(ledger)) == ledger
}

table Mistake | line: Str                               | reason: Str {
  future      | "1970-01-01T01:00:01Z opened V1"        | "1970-01-01T01:00:01.000Z is in the future"
  valve       | "1970-01-01T00:05:00Z shut V9"          | "the map has no valve V9"
  pipe        | "1970-01-01T00:05:00Z started J2 on P9" | "the map has no pipe P9"
  job         | "1970-01-01T00:05:00Z shut V1 for J9"   | "no job J9 has been started"
  finish      | "1970-01-01T00:05:00Z finished J9"      | "no job J9 has been started"
  moved       | "1970-01-01T00:05:00Z started J1 on P2" | "job J1 is on P1, so P2 needs a job of its own"
  still_there | "1970-01-01T00:05:00Z removed V1"       | "valve V1 is still on the map"
  never_there | "1970-01-01T00:05:00Z removed V9"       | "valve V9 has never been reported"
}

test "a report that can't be right is refused" {
  mistake = each(Mistake.all)
  expect Ledger.new().with_text(shift).with_text(mistake.line) fails BadReport {
    file: "log",
    line_number: 1,
    reason: mistake.reason,
  }
}

test "a job can't move to another pipe, even after it has finished or by an earlier start" {
  done = Ledger.new()
    .with_text("1970-01-01T00:10:00Z started J1 on P1\n1970-01-01T00:20:00Z finished J1")
  at = each("1970-01-01T00:05:00Z", "1970-01-01T00:30:00Z")
  expect done.with_text("{at} started J1 on P2") fails BadReport { line_number: 1, .. }
  expect done.with_text("{at} started J1 on P1").pipe_of("J1") == "P1"
}

test "a removal that was accepted can be read again, even once its valve is back on the map" {
  removal = "1970-01-01T00:05:00Z removed V1"
  once = Ledger.new().with_text(shift).with_text(removal, "source R")
  expect once.valves["V1"].size == 2
  expect once.with_text("{shift}\n{removal}", each(town, "source R")) == once
  expect once.with_text("{removal} -- again") fails BadReport { line_number: 1, .. }
}

test "a removal can't be in the future, or vouch for another one" {
  known = Ledger.new().with_text(shift)
  expect known.with_text("1970-01-01T01:00:01Z removed V1", "source R") fails BadReport {
    file: "log",
    line_number: 1,
    reason: "1970-01-01T01:00:01.000Z is in the future",
  }

  twice = "1970-01-01T00:05:00Z removed V9\n1970-01-01T00:06:00Z removed V9"
  expect known.with_text(twice) fails BadReport { line_number: 1, .. }
}

import ./input { BadLine }

test "each kind of report is read, with its job and its note" {
  text = """
    # Night shift
    1970-01-01T00:01:00Z started J1 on P2 -- burst  main -- urgent
    1970-01-01T01:02:00+01:00 shut V1 for J1
    1970-01-01T00:03:00Z stuck V2 --
    1970-01-01T00:04:00Z finished J1
    1970-01-01T00:05:00Z removed #12 -- now #13
    """
  at = Moment.epoch()
  entries = parse("log", text)
  expect entries.map(entry => entry.line_number) == [2, 3, 4, 5, 6]
  expect entries.map(entry => entry.report) == [
    :job("J1", JobReport { time: at + 1m, action: :started("P2"), note: "burst main -- urgent" }),
    :valve("V1", ValveReport { time: at + 2m, action: :shut, job: "J1" }),
    :valve("V2", ValveReport { time: at + 3m, action: :stuck }),
    :job("J1", JobReport { time: at + 4m, action: :finished }),
    :valve("#12", ValveReport { time: at + 5m, action: :removed, note: "now #13" }),
  ]
}

table Mistake  | words: Str          | reason: Str {
  no_name      | "shut -- V1"        | "expected a time, what happened and a name"
  unknown_verb | "closed V1"         | "expected opened, shut, unconfirmed, stuck, repaired, removed, started or finished"
  no_pipe      | "started J1"        | "expected `TIME started JOB on PIPE [-- NOTE]`"
  two_jobs     | "finished J1 J2"    | "expected `TIME finished JOB [-- NOTE]`"
  two_valves   | "shut V1 V2"        | "expected `TIME shut VALVE [for JOB] [-- NOTE]`"
  cut_short    | "shut V1 for"       | "expected `TIME shut VALVE [for JOB] [-- NOTE]`"
  removed_for  | "removed V1 for J1" | "expected `TIME removed VALVE [-- NOTE]`"
}

test "a mistake is refused with its line" {
  mistake = each(Mistake.all)
  expect parse("log", "\n2027-01-09T08:30:00Z {mistake.words}") fails BadLine {
    line_number: 2,
    reason: mistake.reason,
  }
}

test "a time has to be a real one, and say which zone it's in" {
  stamp = each("2027-01-09", "2027-01-09T08:30:00", "2027-02-30T08:30:00Z")
  expect parse("log", "{stamp} shut V1") fails BadLine {
    line_number: 1,
    reason: "{stamp} isn't a time such as 2027-01-09T08:30:00Z",
  }
}

test "a report after a lone carriage return isn't swallowed by a comment or a note" {
  first = each("# Night shift", "2027-01-09T08:00:00Z shut V1 -- stiff")
  second = "2027-01-09T08:30:00Z started J1 on P1"
  expect parse("log", "{first}\r{second}") fails BadLine {
    line_number: 1,
    reason: "lines have to end with LF or CR LF, not CR",
  }

  expect parse("log", "{first}\r\n{second}\r").last()?.line_number == 2
}

test "a report after a Unicode line separator isn't swallowed by a note" {
  text = "2027-01-09T08:00:00Z shut V1 -- stiff\u{2028}2027-01-09T08:30:00Z started J1 on P1"
  expect parse("log", text) fails BadLine {
    line_number: 1,
    reason: "lines have to end with LF or CR LF, not U+2028",
  }
}

test "a line break at either end of a report is no part of it" {
  line = "2027-01-09T08:00:00Z shut V1{each("", " for J1", " -- stiff")}"
  stray = each("\u{b}", "\u{85}", "\u{2028}", "\u{2029}")
  expect parse("log", "{stray}{line}{stray}\r\n") == parse("log", line)
}

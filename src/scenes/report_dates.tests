// Reports that are read again, come in late or have the wrong date.
import server/scenarios { CommandResult, run_command, write_file }
import ./helpers { all_normal, printed, refused, run_with, warning, with_map, with_town }
import ./maps

// Runs a test's commands on a map with one valve, and a ledger that has these reports in it.
fn with_ledger_of(reports: Str, scene: fn()) {
  with_map(maps.one_valve, () => {
    write_file("first", reports)
    expect run_command("map ledger first --create").stderr == ""
    scene()
  })
}

test "an old file that's read again doesn't undo what came after it" with scenarios {
  with_town(() => {
    expect run_with("2027-03-01T08:00:00Z opened V5") == all_normal()
    expect run_command("map ledger june") == all_normal()
  })
}

test "a valve's report with last year's date is recorded, with a warning" with scenarios {
  with_ledger_of("2027-01-02T08:00:00Z shut V", () => {
    late = "2027-01-04T08:00:00Z started J on P\n2026-01-03T08:00:00Z opened V"
    feed = printed("""
      Back-feed for J on P in Mill Road:
        First shut: none
        Keep shut:
          V on P at R
        Then open: none
        Supplied: none
        Still cut off:
          Mill Road: P
      """)
    expect run_with(late, "--back-feed J")
      == CommandResult { ..feed, stderr: warning("log:2", "valve V", "2027-01-02T08:00:00.000Z") }
    expect run_with(late, "--back-feed J") == feed
  })
}

test "a burst that's misdated under a finished job's name gets a warning" with scenarios {
  done = "2027-01-02T08:00:00Z started J on P\n2027-01-02T18:00:00Z finished J"
  with_ledger_of(done, () => {
    // The old lines are read again, and get no warning.
    expect run_with("{done}\n2026-01-04T08:00:00Z started J on P") == CommandResult {
      ..all_normal(),
      stderr: warning("log:3", "job J", "2027-01-02T18:00:00.000Z"),
    }
  })
}

test "a report is only compared with the saved ones about its own valve or job" with scenarios {
  with_ledger_of("2027-01-02T08:00:00Z started V on P\n2027-01-01T08:00:00Z shut V", () => {
    reports = """
      2027-01-09T08:00:00Z opened V
      2027-01-01T09:00:00Z shut V for V
      2027-01-01T09:00:00+01:00 stuck V
      2026-01-01T08:00:00Z started K on P
      """
    expect run_with(reports).stderr == ""
  })
}

test "each line gets a warning, and no name can break it or redraw the terminal" with scenarios {
  with_ledger_of("2027-01-02T08:00:00Z started J\u{1b}[31m on P", () => {
    twice = "2026-01-02T08:00:00Z finished J\u{1b}[31m\n".repeat(2)
    lines = [1, 2].map(n => warning("log:{n}", "job J\u{fffd}[31m", "2027-01-02T08:00:00.000Z"))
    expect run_with(twice).stderr == lines.join("")
  })
}

test "a run that's refused gives no warning, and the next that records it does" with scenarios {
  with_ledger_of("2027-01-02T08:00:00Z shut V", () => {
    write_file("log", "2026-01-03T08:00:00Z opened V")
    write_file("wrong", "2027-01-03T08:00:00Z shut V9")
    expect run_command("map ledger log wrong") == refused("wrong:1: the map has no valve V9")
    expect run_command("map ledger log --back-feed J")
      == refused("job J isn't active, so it has no back-feed")
    expect run_command("map ledger log").stderr
      == warning("log:1", "valve V", "2027-01-02T08:00:00.000Z")
  })
}

test "a first run with a report from the future is refused, and starts no ledger" with scenarios {
  with_map(maps.town, () => {
    expect run_with("2026-06-01T08:00:00Z shut V1\n2099-06-01T08:00:00Z opened V1", "--create")
      == refused("log:2: 2099-06-01T08:00:00.000Z is in the future")
    expect run_command("map ledger")
      == refused("there's no ledger ledger. To start one, add --create")
  })
}

// These tests run the real main on a simulated machine. Those in scenes/ do too, by topic.
import server/scenarios {
  CommandResult, check_all_or_nothing, check_concurrent, read_file, run_command, start_command,
  write_file,
}
import ./model { Story }
import ./scenes/helpers {
  all_normal, expect_lost, january, printed, refused, run_with, warning, with_map, with_town,
}
import ./scenes/maps

test "an old file that's read again doesn't undo what came after it" with scenarios {
  with_town(() => {
    expect run_with("2027-03-01T08:00:00Z opened V5") == all_normal()
    expect run_command("map ledger june") == all_normal()
  })
}

test "a removed valve isn't mentioned, and a note can't redraw the terminal" with scenarios {
  with_town(() => {
    write_file("map", "source R\njunction A\npipe P R A\nvalve V1 on P at A normally shut")
    reports = """
      2027-03-01T08:00:00Z opened V1 -- \u{1b}[2J
      2027-03-01T08:01:00Z removed V5
      2027-03-01T08:02:00Z removed V6
      """
    expect run_with(reports) == printed("""
      Active jobs: none

      Valves out of position, stuck or unconfirmed:
        V1 on P at A: open (normally shut)
          opened on 2027-03-01 at 08:00 UTC -- \u{fffd}[2J

      Ready to reopen: none

      Ready to shut again:
        V1 on P at A
      """)
  })
}

test "every valve that has left the map is named, and nothing is recorded" with scenarios {
  with_town(() => {
    write_file("map", maps.town_with("V7", "V7\u{1b}[31m"))
    reports = """
      2027-03-01T08:00:00Z stuck V7\u{1b}[31m
      2027-03-01T08:01:00Z stuck V5
      2027-03-01T08:02:00Z unconfirmed V3
      2027-03-01T08:03:00Z stuck V2
      2027-03-01T08:04:00Z unconfirmed V2
      2027-03-01T08:05:00Z shut V1
      2027-03-01T08:06:00Z shut V4
      """
    expect run_with(reports).exit_code == 0

    before = read_file("ledger")
    write_file("map", "source R")
    expect run_with("2027-03-01T08:30:00Z removed V4") == refused("""
      these valves have reports, but aren't on the map:
        V1: shut, last reported 2027-03-01T08:05:00.000Z
        V2: stuck and unconfirmed, last reported 2027-03-01T08:04:00.000Z
        V3: unconfirmed, last reported 2027-03-01T08:02:00.000Z
        V5: stuck shut, last reported 2027-03-01T08:01:00.000Z
        V6: open, last reported 2026-06-02T15:10:00.000Z
        V7\u{fffd}[31m: stuck, last reported 2027-03-01T08:00:00.000Z
      If one was taken out or renamed, say so with a time after its last report:
        TIME removed VALVE [-- NOTE]
      If it was renamed, also report how it stands under its new name.
      """)
    expect read_file("ledger") == before
  })
}

test "no crew is sent to shut a stuck valve under its new name" with scenarios {
  with_town(() => {
    expect run_with(january).exit_code == 0

    write_file("map", maps.town_with("V2", "V2A"))
    expect_lost(run_command("map ledger"), "V2: stuck")
  })
}

// Runs a test's commands after B1 was reported opened, and then renamed B1A in the map.
fn with_renamed_boundary(scene: fn()) {
  with_map(maps.with_boundary("B1"), () => {
    write_file("june", "2026-06-01T08:00:00Z opened B1")
    expect run_command("map ledger june --create").exit_code == 0

    write_file("map", maps.with_boundary("B1A"))
    scene()
  })
}

test "no job is called isolated behind an open valve under its new name" with scenarios {
  with_renamed_boundary(
    () => expect_lost(run_with("2027-03-01T08:00:00Z started J1 on P2"), "B1: open")
  )
}

test "a removal only counts if it's later than every other report about its valve" with scenarios {
  with_renamed_boundary(() => {
    too_early = each("2026-06-01T09:00:00+01:00", "2026-05-01T08:00:00Z")
    expect_lost(run_with("{too_early} removed B1"), "B1: open")

    write_file(
      "rename",
      """
        2026-07-02T09:00:00Z removed B1 -- now B1A
        2026-07-02T09:00:00Z shut B1A
        """,
    )
    expect run_command("map ledger june rename") == all_normal()
    expect run_command("map ledger") == all_normal()

    write_file("back_map", "{maps.with_boundary("B1A")}\nvalve B1 on P2 at B normally shut")
    write_file("back", "2026-08-01T09:00:00Z shut B1")
    expect run_command("back_map ledger rename back") == all_normal()
    expect_lost(run_command("map ledger"), "B1: shut")
  })
}

test "a first run that removes a valve that's on the map starts no ledger" with scenarios {
  with_map(maps.with_boundary("B1"), () => {
    reports = "2026-06-01T08:00:00Z opened #12\n2026-06-02T08:00:00Z removed #12"
    expect run_with(reports, "--create") == refused("log:2: valve #12 is still on the map")
    expect read_file("ledger") is none
  })
}

test "a ledger from before there were removals is held to the same rules" with scenarios {
  with_town(() => {
    write_file(
      "ledger",
      `{"valves":{"V2":[{"time":"2027-01-08T07:05:00.000Z","action":"stuck","note":"spindle sheared"}]},`
        + `"jobs":{"J2":[{"time":"2027-01-08T06:40:00.000Z","action":{"started":"P3"},"note":"burst main"}]}}`,
    )
    write_file("map", maps.town_with("V2", "V2A"))
    expect_lost(run_command("map ledger"), "V2: stuck")

    reports = """
      2027-03-01T08:00:00Z removed V2 -- now V2A
      2027-03-01T08:01:00Z stuck V2A
      """
    output = run_with(reports).stdout
    expect output.contains("  Not relied on:\n    V2A on P3 at B: stuck open\n")
    expect output.count("V2") == output.count("V2A")
  })
}

test "a removed valve that's back on the map isn't relied on until it's seen again" with scenarios {
  with_town(() => {
    write_file("map", maps.town_with("valve V5 on P5 at D\n", ""))
    removal = "2027-03-01T08:00:00Z removed V5 -- dug up"
    expect run_with(removal).exit_code == 0

    // The removal is read again, which mustn't be refused now that its valve is back.
    write_file("map", maps.town)
    output = run_with("{removal}\n2027-03-01T08:01:00Z started J2 on P4").stdout
    expect output.contains("    V6 on P5 at A\n  Not relied on:\n    V5 on P5 at D: unconfirmed\n")
    expect output.contains("\n    removed on 2027-03-01 at 08:00 UTC -- dug up\n")
    expect run_with("2027-03-01T08:02:00Z shut V5").stdout
      .contains("  Keep shut:\n    V5 on P5 at D\n")
  })
}

// Runs a test's commands on that map, with a ledger that has these reports in it.
fn with_ledger_of(reports: Str, scene: fn()) {
  with_map(maps.one_valve, () => {
    write_file("first", reports)
    expect run_command("map ledger first --create").stderr == ""
    scene()
  })
}

test "a valve's report with last year's date is recorded, with a warning" with scenarios {
  with_ledger_of("2027-01-02T08:00:00Z shut V", () => {
    late = "2027-01-04T08:00:00Z started J on P\n2026-01-03T08:00:00Z opened V"
    feed = printed("""
      Back-feed for J on P in Mill Road:
        First shut: none
        Keep shut:
          V on P at R
        Then open: none
        Supplied: none
        Still cut off:
          Mill Road: P
      """)
    expect run_with(late, "--back-feed J")
      == CommandResult { ..feed, stderr: warning("log:2", "valve V", "2027-01-02T08:00:00.000Z") }
    expect run_with(late, "--back-feed J") == feed
  })
}

test "a burst that's misdated under a finished job's name gets a warning" with scenarios {
  done = "2027-01-02T08:00:00Z started J on P\n2027-01-02T18:00:00Z finished J"
  with_ledger_of(done, () => {
    // The old lines are read again, and get no warning.
    expect run_with("{done}\n2026-01-04T08:00:00Z started J on P") == CommandResult {
      ..all_normal(),
      stderr: warning("log:3", "job J", "2027-01-02T18:00:00.000Z"),
    }
  })
}

test "a report is only compared with the saved ones about its own valve or job" with scenarios {
  with_ledger_of("2027-01-02T08:00:00Z started V on P\n2027-01-01T08:00:00Z shut V", () => {
    reports = """
      2027-01-09T08:00:00Z opened V
      2027-01-01T09:00:00Z shut V for V
      2027-01-01T09:00:00+01:00 stuck V
      2026-01-01T08:00:00Z started K on P
      """
    expect run_with(reports).stderr == ""
  })
}

test "each line gets a warning, and no name can break it or redraw the terminal" with scenarios {
  with_ledger_of("2027-01-02T08:00:00Z started J\u{1b}[31m on P", () => {
    twice = "2026-01-02T08:00:00Z finished J\u{1b}[31m\n".repeat(2)
    lines = [1, 2].map(n => warning("log:{n}", "job J\u{fffd}[31m", "2027-01-02T08:00:00.000Z"))
    expect run_with(twice).stderr == lines.join("")
  })
}

test "a run that's refused gives no warning, and the next that records it does" with scenarios {
  with_ledger_of("2027-01-02T08:00:00Z shut V", () => {
    write_file("log", "2026-01-03T08:00:00Z opened V")
    write_file("wrong", "2027-01-03T08:00:00Z shut V9")
    expect run_command("map ledger log wrong") == refused("wrong:1: the map has no valve V9")
    expect run_command("map ledger log --back-feed J")
      == refused("job J isn't active, so it has no back-feed")
    expect run_command("map ledger log").stderr
      == warning("log:1", "valve V", "2027-01-02T08:00:00.000Z")
  })
}

test "a run that's refused records nothing" with scenarios {
  with_town(() => {
    before = read_file("ledger")
    good_line = "2027-03-01T08:00:00Z opened V5"
    expect run_with("{good_line}\n2027-03-01T08:01:00Z shut V99")
      == refused("log:2: the map has no valve V99")
    expect run_with("{good_line}\n2027-03-01T08:01:00Z shut")
      == refused("log:2: expected a time, what happened and a name")
    expect run_command("map ledger gone") == refused("gone: no such file or folder")
    expect run_command("gone ledger") == refused("gone: no such file or folder")
    expect run_command("june ledger")
      == refused("june:2: expected source, junction, pipe or valve, and then a name")
    write_file("empty", "")
    expect run_command("empty ledger") == refused("empty: the map has no source")
    expect read_file("ledger") == before
  })
}

test "a comment after a street's name doesn't put that street on the outage list" with scenarios {
  with_town(() => {
    comment = each("# relined", "#relined", "-- relined")
    write_file("map", maps.town_with("Station Road", "High Street {comment}"))
    reports = """
      2027-03-01T08:00:00Z opened V5
      2027-03-01T08:01:00Z started J2 on P2
      """
    expect run_with(reports)
      == refused("map:13: a comment needs a line of its own, which starts with #")
  })
}

test "a line break at the end of a line doesn't split a street" with scenarios {
  map = """
    source R
    junction A B
    pipe P1 R A in Mill Road
    pipe P2 A B in Mill Road{each("\u{2028}", "\u{2029}", "\u{85}", "\u{b}")}
    valve V on P2 at A
    """
  with_map(map, () => {
    expect run_with("2027-02-28T08:00:00Z started J on P2", "--create") == printed("""
      Job J on P2 in Mill Road: NOT ISOLATED YET
        started on 2027-02-28 at 08:00 UTC, 1 day ago
        Shut:
          V on P2 at A
        Streets that would lose water: none
        Streets that would lose water in part:
          Mill Road

      Valves out of position, stuck or unconfirmed: none

      Ready to reopen: none
      """)
  })
}

test "a comment after a source doesn't declare more sources" with scenarios {
  with_town(() => {
    write_file("map", maps.town_with("source Reservoir", "source Reservoir # north works"))
    expect run_command("map ledger")
      == refused("map:6: a comment needs a line of its own, which starts with #")
  })
}

test "a missing or damaged ledger never passes for an empty one" with scenarios {
  with_town(() => {
    expect run_command("map legder")
      == refused("there's no ledger legder. To start one, add --create")
    expect read_file("legder") is none

    damaged = each("", "\{}", "\{\"valves\":\{", "2027-01-01T00:00:00Z shut V1")
    write_file("ledger", damaged)
    result = run_command("map ledger --create")
    expect result.exit_code == 2
      and result.stderr.starts_with("valves: ledger can't be read as a ledger")
    expect read_file("ledger") == damaged
  })
}

table Command | arguments: Str {
  look        | "map ledger"
  first_crew  | "map ledger first"
  second_crew | "map ledger second"
}

fn write_crews_logs() {
  write_file("first", "2027-02-01T08:00:00Z shut V1\n2027-02-01T08:05:00Z opened V5")
  write_file("second", "2027-02-01T08:01:00Z stuck V1\n2027-02-01T08:02:00Z shut V7")
}

test "every file's reports are added to what's there, even with --create" with scenarios {
  with_town(() => {
    write_crews_logs()
    write_file("third", "2027-02-01T08:00:00Z shut V3")
    expect run_command("map ledger second third --create").exit_code == 0
    expect run_command("map ledger").stdout
      .ends_with("Ready to reopen:\n  V3 on P3 at C\n  V5 on P5 at D\n  V7 on P6 at C\n")
  })
}

test "two runs that both start a ledger keep each other's reports" with scenarios {
  with_map(maps.town, () => {
    write_crews_logs()
    check_concurrent("map ledger first --create", "map ledger second --create", reads: [
      "map ledger --create",
    ])
  })
}

test "two runs at once act as if one ran after the other" (first: Command, second: Command)
    with scenarios {
  with_town(() => {
    write_crews_logs()
    check_concurrent(first.arguments, second.arguments, reads: ["map ledger"])
  })
}

test "whatever fails, a run records all of its reports or none" with scenarios {
  with_town(() => {
    write_crews_logs()
    check_all_or_nothing("map ledger first second", reads: ["map ledger"])
  })
}

test "a reader that goes away ends the tool with 141" with scenarios {
  with_town(() => {
    process = start_command("map ledger")
    process.close_output()
    expect process.wait_for_exit(1m) == 141
  })
}

test "the command matches a plain model" (story: Story) with scenarios {
  outcome = story.play()
  with_map(outcome.town.map(), () => {
    write_file("prompt", outcome.prompt)
    write_file("interim", outcome.town.without(outcome.removed).map())
    write_file("removals", outcome.removals)
    write_file("late", outcome.late)
    expect run_command("map ledger prompt --create").stderr == ""
    expect run_command("interim ledger removals").stderr == ""
    result = run_command("map ledger late")
    outcome.town.check(result.stdout, result.exit_code)
    expect result.stderr
      == outcome.backdated().map(((line, name, at)) => warning("late:{line}", name, at)).join("")
    expect run_command("map ledger prompt removals") == CommandResult { ..result, stderr: "" }
    feed = run_command("map ledger --back-feed J{story.last_break}")
    outcome.town.check_back_feed("J{story.last_break}", feed.stdout, feed.exit_code)

    write_file("map", outcome.town.without(story.dropped).map())
    last = run_command("map ledger late")
    outcome.town.check_without(story.dropped, last.stdout, last.stderr, last.exit_code)
  })
}

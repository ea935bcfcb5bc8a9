// What README.md warns of under "Limits". If one of these changes, that section has to as well.
import server/scenarios { run_command, write_file }
import ./helpers { run_with, with_map }
import ./maps

const isolated = "Job J on P in Mill Road: isolated\n"

test "a change to the map can make a job isolated, with no report" with scenarios {
  with_map(maps.one_valve, () => {
    expect not run_with("2026-06-01T08:00:00Z started J on P", "--create").stdout
      .starts_with(isolated)

    sourceless = "source R\njunction A B\npipe P A B in Mill Road"
    write_file("map", each("{maps.one_valve} normally shut", sourceless))
    expect run_command("map ledger").stdout.starts_with(isolated)
  })
}

test "a jammed valve counts as a path until it's reported shut too" with scenarios {
  with_map(maps.ring.replace(" normally shut", ""), () => {
    reports = "2026-06-01T08:00:00Z started J on P1\n2026-06-01T08:10:00Z stuck X"
    expect run_with(reports, "--create").stdout.contains("would lose water: none\n")
    expect run_with("2026-06-01T08:10:00Z shut X").stdout
      .contains("would lose water:\n    Park Road\n")
  })
}

test "a valve that's shut for no job is ready, whatever its note says" with scenarios {
  with_map(maps.one_valve, () => {
    expect run_with("2026-06-01T08:00:00Z shut V -- DO NOT OPEN", "--create").stdout
      .ends_with("Ready to reopen:\n  V on P at R\n")
  })
}

test "a street whose name only looks like another's is a different one" with scenarios {
  with_map("{maps.one_valve}\njunction B\npipe Q R B in Mill Road\u{200b}", () => {
    expect run_with("2026-06-01T08:00:00Z started J on P", "--create").stdout
      .contains("would lose water:\n    Mill Road\n")
  })
}

test "the valves of a renamed pipe are ready, unless a new job takes over" with scenarios {
  with_map(maps.one_valve, () => {
    reports = "2026-06-01T08:00:00Z started J on P\n2026-06-01T08:10:00Z shut V for J"
    expect run_with(reports, "--create").stdout.starts_with(isolated)

    write_file("map", maps.one_valve.replace("P", "Q"))
    expect run_with("2026-06-02T08:00:00Z finished J").stdout.ends_with("reopen:\n  V on Q at R\n")
    expect run_with("2026-06-02T08:00:00Z started K on Q").stdout.ends_with("reopen: none\n")
  })
}

test "an ordinary run doesn't name a dry street, or keep open what a back-feed needs"
    with scenarios {
  with_map("{maps.ring}\nvalve Y on L at R normally shut", () => {
    reports = """
      2026-06-01T08:00:00Z started J on P1
      2026-06-01T08:10:00Z shut V1 for J
      2026-06-01T08:20:00Z opened Y
      """
    output = run_with(reports, "--create").stdout
    expect not output.contains("Park Road") and output.ends_with("shut again:\n  Y on L at R\n")
    expect run_command("map ledger --back-feed J").stdout.contains("Supplied:\n    Park Road: P2\n")

    // That back-feed needed Y, as the next one shows.
    expect run_with("2026-06-01T08:30:00Z shut Y", "--back-feed J").stdout
      .contains("Y on L at R (normally shut)\n  Supplied:\n")
  })
}

test "a boundary valve that was shut for a job is still barred when that job starts again"
    with scenarios {
  with_map(maps.ring, () => {
    expect run_with("2026-06-01T08:00:00Z started J on P1", "--create --back-feed J").stdout
      .contains("Then open:\n    X on L at B")

    reports = """
      2026-06-01T09:00:00Z opened X for J
      2026-06-02T08:00:00Z finished J
      2026-06-02T09:00:00Z shut X for J
      2026-06-03T08:00:00Z started J on P1
      """
    expect run_with(reports, "--back-feed J").stdout.contains("Then open: none\n")
  })
}

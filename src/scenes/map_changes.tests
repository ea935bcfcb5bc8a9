// Valves and pipes that are renamed, taken off the map or put back on it.
import server/scenarios { read_file, run_command, write_file }
import ./helpers {
  all_normal, expect_missing, january, printed, refused, run_with, with_map, with_town,
}
import ./maps

// Runs a test's commands after B1 was reported opened, and then renamed B1A in the map.
fn with_renamed_boundary(scene: fn()) {
  with_map(maps.with_boundary("B1"), () => {
    write_file("june", "2026-06-01T08:00:00Z opened B1")
    expect run_command("map ledger june --create").exit_code == 0

    write_file("map", maps.with_boundary("B1A"))
    scene()
  })
}

test "a removed valve isn't mentioned, and a note can't redraw the terminal" with scenarios {
  with_town(() => {
    write_file("map", "source R\njunction A\npipe P R A\nvalve V1 on P at A normally shut")
    reports = """
      2027-03-01T08:00:00Z opened V1 -- \u{1b}[2J
      2027-03-01T08:01:00Z removed V5
      2027-03-01T08:02:00Z removed V6
      """
    expect run_with(reports) == printed("""
      Active jobs: none

      Valves out of position, stuck or unconfirmed:
        V1 on P at A: open (normally shut)
          opened on 2027-03-01 at 08:00 UTC -- \u{fffd}[2J

      Ready to reopen: none

      Ready to shut again:
        V1 on P at A
      """)
  })
}

test "every valve that has left the map is named, and nothing is recorded" with scenarios {
  with_town(() => {
    write_file("map", maps.town_with("V7", "V7\u{1b}[31m"))
    reports = """
      2027-03-01T08:00:00Z stuck V7\u{1b}[31m
      2027-03-01T08:01:00Z stuck V5
      2027-03-01T08:02:00Z unconfirmed V3
      2027-03-01T08:03:00Z stuck V2
      2027-03-01T08:04:00Z unconfirmed V2
      2027-03-01T08:05:00Z shut V1
      2027-03-01T08:06:00Z shut V4
      """
    expect run_with(reports).exit_code == 0

    before = read_file("ledger")
    write_file("map", "source R")
    expect run_with("2027-03-01T08:30:00Z removed V4") == refused("""
      these valves have reports, but aren't on the map:
        V1: shut, last reported 2027-03-01T08:05:00.000Z
        V2: stuck and unconfirmed, last reported 2027-03-01T08:04:00.000Z
        V3: unconfirmed, last reported 2027-03-01T08:02:00.000Z
        V5: stuck shut, last reported 2027-03-01T08:01:00.000Z
        V6: open, last reported 2026-06-02T15:10:00.000Z
        V7\u{fffd}[31m: stuck, last reported 2027-03-01T08:00:00.000Z
      If one was taken out or renamed, say so with a time after its last report:
        TIME removed VALVE [-- NOTE]
      If it was renamed, also report how it stands under its new name.
      """)
    expect read_file("ledger") == before
  })
}

test "no crew is sent to shut a stuck valve under its new name" with scenarios {
  with_town(() => {
    expect run_with(january).exit_code == 0

    write_file("map", maps.town_with("V2", "V2A"))
    expect_missing(run_command("map ledger"), "V2: stuck")
  })
}

test "no job is called isolated behind an open valve under its new name" with scenarios {
  with_renamed_boundary(
    () => expect_missing(run_with("2027-03-01T08:00:00Z started J1 on P2"), "B1: open")
  )
}

test "a removal only counts if it's later than every other report about its valve" with scenarios {
  with_renamed_boundary(() => {
    too_early = each("2026-06-01T09:00:00+01:00", "2026-05-01T08:00:00Z")
    expect_missing(run_with("{too_early} removed B1"), "B1: open")

    write_file(
      "rename",
      """
        2026-07-02T09:00:00Z removed B1 -- now B1A
        2026-07-02T09:00:00Z shut B1A
        """,
    )
    expect run_command("map ledger june rename") == all_normal()
    expect run_command("map ledger") == all_normal()

    write_file("back_map", "{maps.with_boundary("B1A")}\nvalve B1 on P2 at B normally shut")
    write_file("back", "2026-08-01T09:00:00Z shut B1")
    expect run_command("back_map ledger rename back") == all_normal()
    expect_missing(run_command("map ledger"), "B1: shut")
  })
}

test "a first run that removes a valve that's on the map starts no ledger" with scenarios {
  with_map(maps.with_boundary("B1"), () => {
    reports = "2026-06-01T08:00:00Z opened #12\n2026-06-02T08:00:00Z removed #12"
    expect run_with(reports, "--create") == refused("log:2: valve #12 is still on the map")
    expect read_file("ledger") is none
  })
}

test "a ledger from before there were removals is held to the same rules" with scenarios {
  with_town(() => {
    write_file(
      "ledger",
      `{"valves":{"V2":[{"time":"2027-01-08T07:05:00.000Z","action":"stuck","note":"spindle sheared"}]},`
        + `"jobs":{"J2":[{"time":"2027-01-08T06:40:00.000Z","action":{"started":"P3"},"note":"burst main"}]}}`,
    )
    write_file("map", maps.town_with("V2", "V2A"))
    expect_missing(run_command("map ledger"), "V2: stuck")

    reports = """
      2027-03-01T08:00:00Z removed V2 -- now V2A
      2027-03-01T08:01:00Z stuck V2A
      """
    output = run_with(reports).stdout
    expect output.contains("  Not relied on:\n    V2A on P3 at B: stuck open\n")
    expect output.count("V2") == output.count("V2A")
  })
}

test "a removed valve that's back on the map isn't relied on until it's seen again" with scenarios {
  with_town(() => {
    write_file("map", maps.town_with("valve V5 on P5 at D\n", ""))
    removal = "2027-03-01T08:00:00Z removed V5 -- dug up"
    expect run_with(removal).exit_code == 0

    // The removal is read again, which mustn't be refused now that its valve is back.
    write_file("map", maps.town)
    output = run_with("{removal}\n2027-03-01T08:01:00Z started J2 on P4").stdout
    expect output.contains("    V6 on P5 at A\n  Not relied on:\n    V5 on P5 at D: unconfirmed\n")
    expect output.contains("\n    removed on 2027-03-01 at 08:00 UTC -- dug up\n")
    expect run_with("2027-03-01T08:02:00Z shut V5").stdout
      .contains("  Keep shut:\n    V5 on P5 at D\n")
  })
}

test "an active job's pipe is renamed by finishing that job and starting another" with scenarios {
  with_map(maps.two_links, () => {
    // B1 is shut for J1, so B2 is opened in its place.
    reports = """
      2026-06-01T08:00:00Z started J1 on P1
      2026-06-01T08:10:00Z shut B1 for J1
      2026-06-01T08:20:00Z shut V1 for J1
      """
    expect run_with(reports, "--create --back-feed J1") == printed("""
      Back-feed for J1 on P1 in Mill Road:
        First shut:
          V2 on P1 at A
        Keep shut:
          V1 on P1 at R
        Then open:
          B2 on L2 at B (normally shut)
        Supplied:
          Park Road: P2
        Still cut off:
          Mill Road: P1
      """)

    write_file("map", maps.two_links.replace("P1", "P1A"))
    expect run_command("map ledger") == refused("job J1 is active, but the map has no pipe P1")
    expect run_with("2026-06-02T08:00:00Z started J1 on P1A")
      == refused("log:1: job J1 is on P1, so P1A needs a job of its own")

    handover = "2026-06-02T08:00:00Z finished J1\n2026-06-02T08:00:00Z started J2 on P1A"
    expect run_with(handover, "--back-feed J2") == printed("""
      Back-feed for J2 on P1A in Mill Road:
        First shut:
          V2 on P1A at A
        Keep shut:
          V1 on P1A at R
        Then open:
          B1 on L1 at B (normally shut)
        Supplied:
          Park Road: P2
        Still cut off:
          Mill Road: P1A
      """)
  })
}

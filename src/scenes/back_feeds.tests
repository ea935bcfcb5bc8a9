// Planning a back-feed, making it and putting it back.
import server/scenarios { CommandResult, read_file, run_command }
import ./helpers {
  all_normal, hill_break, january, printed, refused, run_with, with_map, with_town,
}
import ./maps

test "a back-feed shuts one more valve, so that the forgotten one can be opened" with scenarios {
  with_town(() => {
    expect run_with(january, "--back-feed J2") == printed("""
      Back-feed for J2 on P3 in Mill Road:
        First shut:
          V1 on P2 at A
          V3 on P3 at C
        Keep shut: none
        Then open:
          V5 on P5 at D
        Supplied:
          Church Lane: P4
          Orchard Close: P6
        Still cut off:
          High Street: P2
          Mill Road: P3
      """)
    expect run_command("map ledger").stdout.starts_with("Job J2 ")
  })
}

test "a back-feed for a job that isn't active is refused, and records nothing" with scenarios {
  with_town(() => {
    expect run_with(january, "--back-feed J2").exit_code == 0

    before = read_file("ledger")
    job = each("J2", "J1", "J9")
    expect run_with("2027-01-08T07:30:00Z finished J2", "--back-feed {job}")
      == refused("job {job} isn't active, so it has no back-feed")
    expect read_file("ledger") == before
    expect run_command("map fresh june --create --back-feed {job}").exit_code == 2
    expect read_file("fresh") is none
  })
}

test "a back-feed waits until a second job that it would flood has been shut off" with scenarios {
  with_town(() => {
    expect run_with(january, "--back-feed J2").exit_code == 0

    second = "2027-01-08T08:00:00Z shut V1 for J2\n2027-01-08T09:00:00Z started J3 on P6"
    expect run_with(second, "--back-feed J2") == printed("""
      Back-feed for J2 on P3 in Mill Road:
        First shut: none
        Keep shut:
          V1 on P2 at A
          V5 on P5 at D
        Then open: none
        Supplied: none
        Still cut off:
          Church Lane: P4
          High Street: P2
          Mill Road: P3
          Orchard Close: P6
      """)
    expect run_with("2027-01-08T09:30:00Z shut V7 for J3", "--back-feed J2") == printed("""
      Back-feed for J2 on P3 in Mill Road:
        First shut:
          V3 on P3 at C
        Keep shut:
          V1 on P2 at A
        Then open:
          V5 on P5 at D
        Supplied:
          Church Lane: P4
        Still cut off:
          High Street: P2
          Mill Road: P3
          Orchard Close: P6
      """)
  })
}

test "a back-feed opens boundary valves, and goes round doubtful ones" with scenarios {
  with_map(maps.hill, () => {
    start = "2026-03-01T08:00:00Z shut V8\n2026-07-01T06:00:00Z started J1 on P2"
    expect run_with(start, "--create --back-feed J1") == printed("""
      Back-feed for J1 on P2 in Hill Road:
        First shut:
          V2 on P2 at A
          V3 on P3 at B
          V6 on P6 at B
          V7 on P7 at B
        Keep shut:
          B6 on L4 at F
        Then open:
          B1 on L1 at N (normally shut)
          B2 on L1 at C (normally shut)
          V8 on P8 at E
        Supplied:
          Elm Close: P7
          Park Road: P3, P4
        Still cut off:
          Hill Road: P2
      """)

    doubts = "2026-07-01T07:00:00Z unconfirmed V5\n2026-07-01T07:10:00Z stuck V8"
    expect run_with(doubts, "--back-feed J1") == printed("""
      Back-feed for J1 on P2 in Hill Road:
        First shut:
          V2 on P2 at A
          V3 on P3 at B
          V6 on P6 at B
          V7 on P7 at B
        Keep shut:
          B6 on L4 at F
        Then open:
          B3 on L2 at D (normally shut)
          B4 on L3 at E (normally shut)
        Supplied:
          Elm Close: P7
          Park Road: P3, P4
        Still cut off:
          Hill Road: P2
        May be cut off, if an unconfirmed valve is shut:
          North Road: P5
          Well Lane: P6
      """)

    // Only the job that's asked about decides the exit code.
    expect run_with("2026-07-01T08:00:00Z started J2 on P1", "--back-feed J2")
      == CommandResult { exit_code: 1, stdout: "Back-feed for J2 on P1: CAN'T BE ISOLATED\n" }
    expect run_command("map ledger --back-feed J1").exit_code == 0
      and run_command("map ledger").exit_code == 1
  })
}

test "a back-feed lists a street that it dries beyond a stuck boundary valve" with scenarios {
  with_map(maps.twin, () => {
    reports = """
      2026-06-01T08:00:00Z stuck B
      2026-06-01T08:00:00Z started J on P1
      """
    expect run_with(reports, "--create --back-feed J") == printed("""
      Back-feed for J on P1 in Mill Road:
        First shut:
          V1 on P1 at R
          V2 on P2 at R
        Keep shut: none
        Then open: none
        Supplied: none
        Still cut off:
          Mill Road: P1
          Park Road: P2
      """)
  })
}

test "a back-feed warns of a street that depends on an unconfirmed valve" with scenarios {
  with_map(maps.ring, () => {
    reports = """
      2026-06-01T08:00:00Z repaired X
      2026-06-01T08:00:00Z started J on P1
      """
    expect run_with(reports, "--create --back-feed J") == printed("""
      Back-feed for J on P1:
        First shut:
          V1 on P1 at R
          V2 on P1 at A
        Keep shut: none
        Then open: none
        Supplied: none
        Still cut off: none
        May be cut off, if an unconfirmed valve is shut:
          Park Road: P2
      """)

    // It still does once the job is isolated.
    shutoff = """
      2026-06-01T08:00:00Z shut V1 for J
      2026-06-01T08:00:00Z shut V2 for J
      """
    expect run_with(shutoff, "--back-feed J").stdout.ends_with("is shut:\n    Park Road: P2\n")
  })
}

test "streets beyond a stuck boundary valve are supplied, cut off or in doubt" with scenarios {
  with_map(maps.beyond, () => {
    reports = """
      2026-06-01T08:00:00Z stuck B
      2026-06-01T08:00:00Z unconfirmed B3
      2026-06-01T08:00:00Z shut V1 for J
      2026-06-01T08:00:00Z shut V2 for J
      2026-06-01T08:00:00Z shut V4 for J
      2026-06-01T08:00:00Z started J on P1
      """
    expect run_with(reports, "--create --back-feed J") == printed("""
      Back-feed for J on P1 in Mill Road:
        First shut:
          V3 on P3 at C
        Keep shut:
          V1 on P1 at R
          V2 on P2 at R
          V4 on P4 at C
        Then open:
          B2 on L2 at D (normally shut)
        Supplied:
          Elm Close: P3
        Still cut off:
          Mill Road: P1
          Park Road: P2
        May be cut off, if an unconfirmed valve is shut:
          Fir Walk: P4, P5
      """)
  })
}

test "a back-feed lists streets and pipes by name, and no name can redraw the terminal"
    with scenarios {
  map = """
    source R
    junction A
    pipe P9 R A in Park Road
    pipe P10 R A in Park Road
    pipe P\u{1b} R A in Park
    valve V1 on P9 at R
    valve V2 on P10 at R
    valve V3 on P\u{1b} at R
    """
  with_map(map, () => {
    expect run_with("2027-01-08T08:00:00Z started J1 on P9", "--create --back-feed J1").stdout
      .ends_with("Still cut off:\n    Park: P\u{fffd}\n    Park Road: P10, P9\n")
  })
}

test "no back-feed relies on an unconfirmed valve that's ready, until it's opened" with scenarios {
  with_map(maps.spur, () => {
    reports = """
      2027-02-28T05:00:00Z unconfirmed V4
      2027-02-28T06:00:00Z started J1 on P2
      """
    expect run_with(reports, "--create") == printed("""
      Job J1 on P2 in Hill Road: NOT ISOLATED YET
        started on 2027-02-28 at 06:00 UTC, 1 day ago
        Shut:
          V1 on P2 at A
        Keep shut:
          B1 on L1 at N
        Streets that would lose water:
          Hill Road
          Park Road

      Valves out of position, stuck or unconfirmed:
        V4 on P4 at R: unconfirmed
          unconfirmed on 2027-02-28 at 05:00 UTC, 1 day ago

      Ready to reopen:
        V4 on P4 at R (unconfirmed)
      """)
    expect run_command("map ledger --back-feed J1") == printed("""
      Back-feed for J1 on P2 in Hill Road:
        First shut:
          V1 on P2 at A
        Keep shut:
          B1 on L1 at N
        Then open: none
        Supplied: none
        Still cut off:
          Hill Road: P2
          Park Road: P3
      """)
    expect run_with("2027-02-28T07:00:00Z opened V4", "--back-feed J1").stdout
      .contains("Supplied:\n    Park Road: P3\n")
  })
}

test "the README's back-feed is made, held while its job lasts, and put back" with scenarios {
  with_map(maps.hill, () => {
    expect run_with(hill_break, "--create --back-feed J1") == printed("""
      Back-feed for J1 on P2 in Hill Road:
        First shut:
          V2 on P2 at A
          V3 on P3 at B
          V6 on P6 at B
          V7 on P7 at B
        Keep shut:
          B6 on L4 at F
        Then open:
          B1 on L1 at N (normally shut)
          B2 on L1 at C (normally shut)
        Supplied:
          Park Road: P3, P4
        Still cut off:
          Hill Road: P2
      """)

    turns = """
      2026-07-01T07:00:00Z shut V2 for J1
      2026-07-01T07:05:00Z shut V3 for J1
      2026-07-01T07:10:00Z shut V6 for J1
      2026-07-01T07:15:00Z shut V7 for J1
      2026-07-01T07:30:00Z opened B1 for J1
      2026-07-01T07:35:00Z opened B2 for J1
      """
    made = run_with(turns).stdout
    expect made.starts_with("Job J1 on P2 in Hill Road: isolated\n")
    expect made.count("held for J1") == 6 and made.ends_with("Ready to reopen: none\n")
    expect run_command("map ledger --back-feed J1").stdout
      .ends_with("Then open: none\n  Supplied: none\n  Still cut off:\n    Hill Road: P2\n")

    expect run_with("2026-07-02T15:00:00Z finished J1").stdout
      .ends_with("reopen:\n  V2 on P2 at A\n  V3 on P3 at B\n  V6 on P6 at B\n  V7 on P7 at B\n")

    reopened = """
      2026-07-02T15:10:00Z opened V2 for J1
      2026-07-02T15:15:00Z opened V3 for J1
      2026-07-02T15:20:00Z opened V6 for J1
      2026-07-02T15:25:00Z opened V7 for J1
      """
    expect run_with(reopened).stdout
      .ends_with("reopen: none\n\nReady to shut again:\n  B1 on L1 at N\n  B2 on L1 at C\n")

    shut_again = """
      2026-07-02T16:00:00Z shut B1 for J1
      2026-07-02T16:05:00Z shut B2 for J1
      """
    expect run_with(shut_again) == all_normal()
  })
}

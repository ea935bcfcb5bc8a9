// When a crew is sent to open an unconfirmed valve, and when that valve is kept back.
import server/scenarios { CommandResult, run_command, write_file }
import ./helpers { all_normal, printed, run_with, with_map }
import ./maps

test "a crew is sent back to a repaired valve, and then the back-feed can be put back"
    with scenarios {
  with_map(maps.hill, () => {
    reports = """
      2027-02-28T06:00:00Z started J1 on P2
      2027-02-28T07:05:00Z shut V3 for J1
      2027-02-28T07:30:00Z opened B1 for J1
      2027-02-28T07:35:00Z opened B2 for J1
      2027-02-28T15:00:00Z finished J1
      2027-02-28T15:15:00Z stuck V3
      2027-02-28T16:00:00Z repaired V3
      """
    expect run_with(reports, "--create") == printed("""
      Active jobs: none

      Valves out of position, stuck or unconfirmed:
        B1 on L1 at N: open (normally shut)
          opened for J1 (finished) on 2027-02-28 at 07:30 UTC, 1 day ago
        B2 on L1 at C: open (normally shut)
          opened for J1 (finished) on 2027-02-28 at 07:35 UTC, 1 day ago
        V3 on P3 at B: unconfirmed
          shut for J1 (finished) on 2027-02-28 at 07:05 UTC, 1 day ago
          repaired on 2027-02-28 at 16:00 UTC, 1 day ago

      Ready to reopen:
        V3 on P3 at B (unconfirmed)
      """)
    expect run_with("2027-02-28T17:00:00Z opened V3").stdout
      .ends_with("reopen: none\n\nReady to shut again:\n  B1 on L1 at N\n  B2 on L1 at C\n")
  })
}

test "an unconfirmed valve is ready however it came to be so, unless it's stuck" with scenarios {
  with_map(maps.town, () => {
    reports = """
      2027-02-28T08:00:00Z unconfirmed V1
      2027-02-28T08:00:00Z shut V2
      2027-02-28T08:00:00Z opened V3
      2027-02-28T08:00:00Z shut V3
      2027-02-28T08:00:00Z shut V4
      2027-02-28T08:00:00Z unconfirmed V5
      2027-02-28T08:00:00Z shut V7
      2027-02-28T09:00:00Z stuck V5
      """
    expect run_with(reports, "--create").exit_code == 0

    write_file("map", maps.town_with("valve V4 on P4 at C\n", ""))
    expect run_with("2027-02-28T09:00:00Z removed V4").exit_code == 0

    write_file("map", maps.town)
    expect run_command("map ledger") == printed("""
      Active jobs: none

      Valves out of position, stuck or unconfirmed:
        V1 on P2 at A: unconfirmed
          unconfirmed on 2027-02-28 at 08:00 UTC, 1 day ago
        V2 on P3 at B: shut
          shut on 2027-02-28 at 08:00 UTC, 1 day ago
        V3 on P3 at C: unconfirmed
          shut on 2027-02-28 at 08:00 UTC, 1 day ago
        V4 on P4 at C: unconfirmed
          shut on 2027-02-28 at 08:00 UTC, 1 day ago
          removed on 2027-02-28 at 09:00 UTC, 1 day ago
        V5 on P5 at D: stuck and unconfirmed
          unconfirmed on 2027-02-28 at 08:00 UTC, 1 day ago
          stuck on 2027-02-28 at 09:00 UTC, 1 day ago
        V7 on P6 at C: shut
          shut on 2027-02-28 at 08:00 UTC, 1 day ago

      Ready to reopen:
        V1 on P2 at A (unconfirmed)
        V2 on P3 at B
        V3 on P3 at C (unconfirmed)
        V4 on P4 at C (unconfirmed)
        V7 on P6 at C
      """)
  })
}

test "an unconfirmed valve that's normally shut is on neither ready list" with scenarios {
  with_map(maps.spur, () => {
    reports = """
      2027-02-28T08:00:00Z unconfirmed B1
      2027-02-28T08:00:00Z stuck V1
      """
    expect run_with(reports, "--create") == printed("""
      Active jobs: none

      Valves out of position, stuck or unconfirmed:
        B1 on L1 at N: unconfirmed (normally shut)
          unconfirmed on 2027-02-28 at 08:00 UTC, 1 day ago
        V1 on P2 at A: stuck open
          stuck on 2027-02-28 at 08:00 UTC, 1 day ago

      Ready to reopen: none
      """)
  })
}

test "an unconfirmed valve isn't ready if its reasons name an active job" with scenarios {
  with_map(maps.town, () => {
    reports = """
      2027-02-28T06:00:00Z started J1 on P6
      2027-02-28T07:00:00Z shut V7 for J1
      2027-02-28T08:00:00Z unconfirmed V2 for J1
      2027-02-28T08:00:00Z unconfirmed V6
      """
    expect run_with(reports, "--create") == printed("""
      Job J1 on P6 in Orchard Close: isolated
        started on 2027-02-28 at 06:00 UTC, 1 day ago
        Keep shut:
          V7 on P6 at C

      Valves out of position, stuck or unconfirmed:
        V2 on P3 at B: unconfirmed, held for J1
          unconfirmed for J1 on 2027-02-28 at 08:00 UTC, 1 day ago
        V6 on P5 at A: unconfirmed
          unconfirmed on 2027-02-28 at 08:00 UTC, 1 day ago
        V7 on P6 at C: shut, held for J1
          shut for J1 on 2027-02-28 at 07:00 UTC, 1 day ago

      Ready to reopen:
        V6 on P5 at A (unconfirmed)
      """)
  })
}

test "an unconfirmed valve is done with once it's reported opened" with scenarios {
  with_map(maps.town, () => {
    reports = """
      2027-02-28T08:00:00Z unconfirmed V1
      2027-02-28T08:00:00Z repaired V2
      2027-02-28T09:00:00Z opened V1
      2027-02-28T09:00:00Z opened V2
      """
    expect run_with(reports, "--create") == all_normal()
  })
}

test "no crew is sent to open an unconfirmed valve that may be keeping a job dry" with scenarios {
  with_map(maps.spur, () => {
    // V2 may be all that keeps the water out of P3, but V4 can't let any in.
    reports = """
      2027-02-28T05:00:00Z unconfirmed V2
      2027-02-28T05:00:00Z unconfirmed V4
      2027-02-28T06:00:00Z started J1 on P3
      """
    waiting = run_with(reports, "--create")
    expect waiting.stdout.starts_with("Job J1 on P3 in Park Road: NOT ISOLATED YET\n")
    expect waiting.stdout.contains("\n  V2 on P2 at B: unconfirmed\n")
    expect waiting.stdout.ends_with("Ready to reopen:\n  V4 on P4 at R (unconfirmed)\n")

    both = "Ready to reopen:\n  V2 on P2 at B (unconfirmed)\n  V4 on P4 at R (unconfirmed)\n"
    expect run_with("2027-02-28T07:00:00Z {each("shut V1 for J1", "finished J1")}").stdout
      .ends_with(both)
  })
}

test "no crew is sent to open an unconfirmed valve on a burst pipe" with scenarios {
  with_map(maps.trunk, () => {
    reports = """
      2027-02-28T08:00:00Z unconfirmed V2
      2027-02-28T08:00:00Z started J on P
      """
    expect run_with(reports, "--create") == CommandResult {
      exit_code: 1,
      stdout: """
        Job J on P: CAN'T BE ISOLATED
          started on 2027-02-28 at 08:00 UTC, 1 day ago
          A path from a source has no valve that can be relied on.
          Not relied on:
            V2 on P at S: unconfirmed

        Valves out of position, stuck or unconfirmed:
          V2 on P at S: unconfirmed
            unconfirmed on 2027-02-28 at 08:00 UTC, 1 day ago

        Ready to reopen: none

        """,
    }
  })
}

test "a job that can't be isolated keeps unconfirmed valves back, as far as a shut one"
    with scenarios {
  with_map(maps.chain, () => {
    reports = """
      2027-02-28T08:00:00Z unconfirmed V2
      2027-02-28T08:00:00Z shut V3
      2027-02-28T08:00:00Z unconfirmed V4
      2027-02-28T08:00:00Z started J on P1
      """
    expect run_with(reports, "--create") == CommandResult {
      exit_code: 1,
      stdout: """
        Job J on P1 in Mill Road: CAN'T BE ISOLATED
          started on 2027-02-28 at 08:00 UTC, 1 day ago
          A path from a source has no valve that can be relied on.

        Valves out of position, stuck or unconfirmed:
          V2 on P2 at B: unconfirmed
            unconfirmed on 2027-02-28 at 08:00 UTC, 1 day ago
          V3 on P3 at C: shut, held for J
            shut on 2027-02-28 at 08:00 UTC, 1 day ago
          V4 on P4 at C: unconfirmed
            unconfirmed on 2027-02-28 at 08:00 UTC, 1 day ago

        Ready to reopen:
          V4 on P4 at C (unconfirmed)

        """,
    }

    expect run_with("2027-02-28T09:00:00Z stuck V3").stdout.ends_with("Ready to reopen: none\n")
  })
}

// What a run says to shut for a job, and which streets would lose water.
import server/scenarios { run_command, write_file }
import ./helpers { january, printed, refused, run_with, with_map, with_town }
import ./maps

test "a new break is planned around the forgotten valve and a stuck one" with scenarios {
  with_town(() => {
    expect run_with(january) == printed("""
      Job J2 on P3 in Mill Road: NOT ISOLATED YET
        started on 2027-01-08 at 06:40 UTC, 52 days ago -- burst main
        Shut:
          V1 on P2 at A
        Keep shut:
          V5 on P5 at D
        Not relied on:
          V2 on P3 at B: stuck open
        Streets that would lose water:
          Church Lane
          High Street
          Mill Road
          Orchard Close

      Valves out of position, stuck or unconfirmed:
        V2 on P3 at B: stuck open
          stuck on 2027-01-08 at 07:05 UTC, 52 days ago -- spindle sheared
        V5 on P5 at D: shut, held for J2
          shut for J1 (finished) on 2026-06-01 at 08:20 UTC, 273 days ago

      Ready to reopen: none
      """)
  })
}

test "two shutoffs together dry out streets that neither would alone" with scenarios {
  with_town(() => {
    reports = """
      2027-03-01T08:00:00Z opened V5
      2027-03-01T08:01:00Z started J2 on P3
      2027-03-01T08:02:00Z started J3 on P5
      """
    output = run_with(reports).stdout
    expect output.count("Church Lane") == 1
    expect output.contains("""
      With all 2 shutoffs made:
        Streets that would lose water:
          Church Lane
          Mill Road
          Orchard Close
          Station Road
      """)
  })
}

test "a job that can't be isolated is recorded, and the exit code is 1" with scenarios {
  with_town(() => {
    reports = """
      2027-03-01T08:00:00Z started J2 on P2
      2027-03-01T08:01:00Z unconfirmed V1
      """
    result = run_with(reports)
    expect result.exit_code == 1 and run_command("map ledger") == result
    expect result.stdout.starts_with("""
      Job J2 on P2 in High Street: CAN'T BE ISOLATED
        started on 2027-03-01 at 08:00 UTC
        A path from a source has no valve that can be relied on.
        Not relied on:
          V1 on P2 at A: unconfirmed
      """)

    write_file("map", "source R")
    missing_pipe = "job J2 is active, but the map has no pipe P2"
    both = run_command("map ledger")
    expect both.exit_code == 2 and both.stderr.starts_with("valves: {missing_pipe}\n")
    expect both.stderr.contains("\n  V1: unconfirmed, ")

    removals = """
      2027-03-01T08:30:00Z removed V1
      2027-03-01T08:30:00Z removed V5
      2027-03-01T08:30:00Z removed V6
      """
    expect run_with(removals) == refused(missing_pipe)
  })
}

// These two ledgers are dated 2099 so that nothing in them is any days ago, whatever the clock
// says.
test "a saved ledger with two waiting jobs gets a list for each, and one for both" with scenarios {
  with_map(maps.town, () => {
    write_file(
      "ledger",
      `{"valves":{},"jobs":{"J2":[{"time":"2099-01-01T08:00:00.000Z","action":{"started":"P3"}}],`
        + `"J3":[{"time":"2099-01-01T09:00:00.000Z","action":{"started":"P5"}}]}}`,
    )
    expect run_command("map ledger") == printed("""
      Job J2 on P3 in Mill Road: NOT ISOLATED YET
        started on 2099-01-01 at 08:00 UTC
        Shut:
          V2 on P3 at B
          V3 on P3 at C
        Streets that would lose water:
          Mill Road

      Job J3 on P5 in Station Road: NOT ISOLATED YET
        started on 2099-01-01 at 09:00 UTC
        Shut:
          V5 on P5 at D
          V6 on P5 at A
        Streets that would lose water:
          Station Road

      With all 2 shutoffs made:
        Streets that would lose water:
          Church Lane
          Mill Road
          Orchard Close
          Station Road

      Valves out of position, stuck or unconfirmed: none

      Ready to reopen: none
      """)
  })
}

test "a shutoff goes past a stuck valve, and warns of streets behind an unconfirmed one"
    with scenarios {
  with_map(maps.town, () => {
    write_file(
      "ledger",
      `{"valves":{"V5":[{"time":"2099-01-01T07:00:00.000Z","action":"unconfirmed"}],`
        + `"V2":[{"time":"2099-01-01T08:30:00.000Z","action":"stuck"}]},`
        + `"jobs":{"J2":[{"time":"2099-01-01T08:00:00.000Z","action":{"started":"P3"}}]}}`,
    )
    expect run_command("map ledger") == printed("""
      Job J2 on P3 in Mill Road: NOT ISOLATED YET
        started on 2099-01-01 at 08:00 UTC
        Shut:
          V1 on P2 at A
          V3 on P3 at C
        Not relied on:
          V2 on P3 at B: stuck open
        Streets that would lose water:
          High Street
          Mill Road
        Streets that may lose water, if an unconfirmed valve is shut:
          Church Lane
          Orchard Close

      Valves out of position, stuck or unconfirmed:
        V2 on P3 at B: stuck open
          stuck on 2099-01-01 at 08:30 UTC
        V5 on P5 at D: unconfirmed
          unconfirmed on 2099-01-01 at 07:00 UTC

      Ready to reopen: none
      """)
  })
}

// Which valves are ready to reopen or to shut again, once their positions are known.
import server/scenarios { run_command, write_file }
import ./helpers { printed, run_with, with_map, with_town }
import ./maps

test "a later run remembers a forgotten valve, and why it was shut" with scenarios {
  with_town(() => {
    expect run_command("map ledger") == printed("""
      Active jobs: none

      Valves out of position, stuck or unconfirmed:
        V5 on P5 at D: shut
          shut for J1 (finished) on 2026-06-01 at 08:20 UTC, 273 days ago

      Ready to reopen:
        V5 on P5 at D
      """)
  })
}

test "a valve that a second job has come to need is only ready when that one finishes"
    with scenarios {
  with_town(() => {
    reports = """
      2027-03-01T08:00:00Z started J2 on P3
      2027-03-01T08:01:00Z shut V2 for J2
      2027-03-01T08:02:00Z started J3 on P4
      2027-03-01T08:03:00Z finished J2
      """
    during = run_with(reports).stdout
    expect during.starts_with("Job J3 on P4 in Church Lane: isolated\n")
    expect during.contains("V2 on P3 at B: shut, held for J3\n")
      and during.ends_with("Ready to reopen: none\n")
    expect run_with("2027-03-01T08:04:00Z finished J3").stdout
      .ends_with("Ready to reopen:\n  V2 on P3 at B\n  V5 on P5 at D\n")
  })
}

test "a valve isn't ready if it would flood a job that another crew's shutoff dries"
    with scenarios {
  with_town(() => {
    // Neither shutoff rests on V5, but both jobs are dry as soon as V1 and V8 are shut.
    write_file("map", maps.two_sources)
    reports = """
      2027-03-01T08:00:00Z started J2 on P2
      2027-03-01T08:01:00Z started J3 on P6
      2027-03-01T08:02:00Z removed V6
      """
    output = run_with(reports).stdout
    expect output.ends_with("Ready to reopen: none\n")
    expect output.contains("V5 on P5 at R: shut, held for J2, J3\n")

    // It's only held until the shutoffs are reported.
    shutoffs = """
      2027-03-01T08:03:00Z shut V1
      2027-03-01T08:04:00Z shut V2
      2027-03-01T08:05:00Z shut V7
      2027-03-01T08:06:00Z shut V8
      """
    expect run_with(shutoffs).stdout.ends_with("Ready to reopen:\n  V5 on P5 at R\n")
  })
}

test "a valve that was shut for an active job is held, even if the map sees no need"
    with scenarios {
  with_town(() => {
    reports = """
      2027-03-01T08:00:00Z started J2 on P6
      2027-03-01T08:01:00Z shut V7 for J2
      2027-03-01T08:02:00Z shut V6 for J2
      """
    output = run_with(reports).stdout
    expect output.contains("V6 on P5 at A: shut, held for J2\n")
    expect output.ends_with("Ready to reopen:\n  V5 on P5 at D\n")
  })
}

test "boundary valves are ready to shut again, but for one that streets still depend on"
    with scenarios {
  with_map(maps.hill, () => {
    // A clock that was wrong can leave a ledger dated in the future. It still has to open, and its
    // reports aren't said to be any days ago. No run would accept them, so it's written by hand.
    write_file(
      "ledger",
      `{"valves":{"V3":[{"time":"2099-01-01T08:00:00.000Z","action":"shut"}],`
        + `"B3":[{"time":"2099-01-01T08:00:00.000Z","action":"opened"}],`
        + `"B5":[{"time":"2099-01-01T08:00:00.000Z","action":"opened"}],`
        + `"B6":[{"time":"2099-01-01T08:00:00.000Z","action":"opened"}]},"jobs":{}}`,
    )
    expect run_command("map ledger") == printed("""
      Active jobs: none

      Valves out of position, stuck or unconfirmed:
        B3 on L2 at D: open (normally shut)
          opened on 2099-01-01 at 08:00 UTC
        B5 on L4 at A: open (normally shut)
          opened on 2099-01-01 at 08:00 UTC
        B6 on L4 at F: open (normally shut)
          opened on 2099-01-01 at 08:00 UTC
        V3 on P3 at B: shut
          shut on 2099-01-01 at 08:00 UTC

      Ready to reopen:
        V3 on P3 at B

      Ready to shut again:
        B5 on L4 at A
        B6 on L4 at F
      """)
  })
}

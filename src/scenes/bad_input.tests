// Maps, reports and ledgers that are missing, damaged or oddly written.
import server/scenarios { read_file, run_command, write_file }
import ./helpers { printed, refused, run_with, with_map, with_town }
import ./maps

test "a run that's refused records nothing" with scenarios {
  with_town(() => {
    before = read_file("ledger")
    good_line = "2027-03-01T08:00:00Z opened V5"
    expect run_with("{good_line}\n2027-03-01T08:01:00Z shut V99")
      == refused("log:2: the map has no valve V99")
    expect run_with("{good_line}\n2027-03-01T08:01:00Z shut")
      == refused("log:2: expected a time, what happened and a name")
    expect run_command("map ledger gone") == refused("gone: no such file or folder")
    expect run_command("gone ledger") == refused("gone: no such file or folder")
    expect run_command("june ledger")
      == refused("june:2: expected source, junction, pipe or valve, and then a name")
    write_file("empty", "")
    expect run_command("empty ledger") == refused("empty: the map has no source")
    expect read_file("ledger") == before
  })
}

test "a comment after a street's name doesn't put that street on the outage list" with scenarios {
  with_town(() => {
    comment = each("# relined", "#relined", "-- relined")
    write_file("map", maps.town_with("Station Road", "High Street {comment}"))
    reports = """
      2027-03-01T08:00:00Z opened V5
      2027-03-01T08:01:00Z started J2 on P2
      """
    expect run_with(reports)
      == refused("map:13: a comment needs a line of its own, which starts with #")
  })
}

test "a comment after a source doesn't declare more sources" with scenarios {
  with_town(() => {
    write_file("map", maps.town_with("source Reservoir", "source Reservoir # north works"))
    expect run_command("map ledger")
      == refused("map:6: a comment needs a line of its own, which starts with #")
  })
}

test "a line break at the end of a line doesn't split a street" with scenarios {
  map = """
    source R
    junction A B
    pipe P1 R A in Mill Road
    pipe P2 A B in Mill Road{each("\u{2028}", "\u{2029}", "\u{85}", "\u{b}")}
    valve V on P2 at A
    """
  with_map(map, () => {
    expect run_with("2027-02-28T08:00:00Z started J on P2", "--create") == printed("""
      Job J on P2 in Mill Road: NOT ISOLATED YET
        started on 2027-02-28 at 08:00 UTC, 1 day ago
        Shut:
          V on P2 at A
        Streets that would lose water: none
        Streets that would lose water in part:
          Mill Road

      Valves out of position, stuck or unconfirmed: none

      Ready to reopen: none
      """)
  })
}

test "a missing or damaged ledger never passes for an empty one" with scenarios {
  with_town(() => {
    expect run_command("map legder")
      == refused("there's no ledger legder. To start one, add --create")
    expect read_file("legder") is none

    damaged = each("", "\{}", "\{\"valves\":\{", "2027-01-01T00:00:00Z shut V1")
    write_file("ledger", damaged)
    result = run_command("map ledger --create")
    expect result.exit_code == 2
      and result.stderr.starts_with("valves: ledger can't be read as a ledger")
    expect read_file("ledger") == damaged
  })
}

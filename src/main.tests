// These tests run the real main on a simulated machine, where it's 2027-03-01.
import server/scenarios {
  CommandResult, check_all_or_nothing, check_concurrent, read_file, run_command, start_command,
  write_file,
}

const town: [u8] = embed "../example/town.map"
const june: [u8] = embed "../example/june.log"

// Runs a test's commands on a machine that has the example's map, and a ledger with June in it.
fn with_town(scene: fn()) {
  scenarios.run(main, autostart: false, files: [("map", town), ("june", june)], () => {
    expect run_command("map ledger june --create").exit_code == 0
    scene()
  })
}

// Runs the command with these reports, a minute apart from 08:00 today.
fn run_with(lines: [Str]) -> CommandResult {
  var text = ""
  for minute, line in lines { text.add("2027-03-01T08:{minute.zero_pad(2)}:00Z {line}\n") }
  write_file("log", text)
  run_command("map ledger log")
}

fn printed(text: Str) -> CommandResult { CommandResult { stdout: "{text}\n" } }

fn refused(message: Str) -> CommandResult {
  CommandResult { exit_code: 2, stderr: "valves: {message}\n" }
}

test "a later run remembers a forgotten valve, and why it was shut" with scenarios {
  with_town(() => {
    expect run_command("map ledger") == printed("""
      Valves out of position, stuck or unconfirmed:
        V5 on P5 at D: shut
          shut for J1 (finished) on 2026-06-01 at 08:20 UTC, 273 days ago

      Ready to reopen:
        V5 on P5 at D
      """)
  })
}

test "an old file that's read again doesn't undo what came after it" with scenarios {
  with_town(() => {
    all_normal =
      printed("Valves out of position, stuck or unconfirmed: none\n\nReady to reopen: none")
    expect run_with(["opened V5"]) == all_normal
    expect run_command("map ledger june") == all_normal
  })
}

test "a valve that has left the map is pointed out, and a note can't redraw the terminal"
    with scenarios {
  with_town(() => {
    write_file("map", "source R\njunction A\npipe P R A\nvalve V1 on P at A normally shut")
    expect run_with(["opened V1 -- \u{1b}[2J"]) == printed("""
      Valves out of position, stuck or unconfirmed:
        V1 on P at A: open (normally shut)
          opened on 2027-03-01 at 08:00 UTC -- \u{fffd}[2J

      Reported, but no longer on the map:
        V5
        V6

      Ready to reopen: none
      """)
  })
}

test "a run that's refused records nothing" with scenarios {
  with_town(() => {
    before = read_file("ledger")
    expect run_with(["opened V5", "shut V99"]) == refused("log:2: the map has no valve V99")
    expect run_with(["opened V5", "shut"])
      == refused("log:2: expected a time, what happened and a name")
    expect run_command("map ledger gone") == refused("gone: no such file or folder")
    expect run_command("gone ledger") == refused("gone: no such file or folder")
    expect run_command("june ledger")
      == refused("june:2: expected source, junction, pipe or valve, and then a name")
    write_file("empty", "")
    expect run_command("empty ledger") == refused("empty: the map has no source")
    expect read_file("ledger") == before
  })
}

test "a missing or damaged ledger never passes for an empty one" with scenarios {
  with_town(() => {
    expect run_command("map legder")
      == refused("there's no ledger legder. To start one, add --create")
    expect read_file("legder") is none

    damaged = each("", "\{}", "\{\"valves\":\{", "2027-01-01T00:00:00Z shut V1")
    write_file("ledger", damaged)
    result = run_command("map ledger --create")
    expect result.exit_code == 2
      and result.stderr.starts_with("valves: ledger can't be read as a ledger")
    expect read_file("ledger") == damaged
  })
}

table Command | arguments: Str {
  look        | "map ledger"
  first_crew  | "map ledger first"
  second_crew | "map ledger second"
}

fn write_crews_logs() {
  write_file("first", "2027-02-01T08:00:00Z shut V1\n2027-02-01T08:05:00Z opened V5")
  write_file("second", "2027-02-01T08:01:00Z stuck V1\n2027-02-01T08:02:00Z shut V7")
}

test "two runs at once act as if one ran after the other" (first: Command, second: Command)
    with scenarios {
  with_town(() => {
    write_crews_logs()
    check_concurrent(first.arguments, second.arguments, reads: ["map ledger"])
  })
}

test "whatever fails, a run records all of its reports or none" with scenarios {
  with_town(() => {
    write_crews_logs()
    check_all_or_nothing("map ledger first second", reads: ["map ledger"])
  })
}

test "a reader that goes away ends the tool with 141" with scenarios {
  with_town(() => {
    process = start_command("map ledger")
    process.close_output()
    expect process.wait_for_exit(1m) == 141
  })
}

// Runs the real main on a simulated machine, where it's just after 09:00 UTC on 2027-03-01.
import server/scenarios { CommandResult, run_command, write_file }
import ../main
import ./maps

// The reports that README.md uses.
const june: Str = embed "../../example/june.log"
pub const january: Str = embed "../../example/january.log"
pub const hill_break: Str = embed "../../example/break.log"

// Runs a test's commands on a machine that has this map in a file called map, and no ledger.
pub fn with_map(map: Str, scene: fn()) {
  scenarios.run(main.main, autostart: false, files: [("map", map.bytes)], scene)
}

// The same with the town's map, and a ledger that has the reports from a file called june. They
// leave V5 shut, for a job J1 that has finished.
pub fn with_town(scene: fn()) {
  with_map(maps.town, () => {
    write_file("june", june)
    expect run_command("map ledger june --create").exit_code == 0
    scene()
  })
}

// Runs the command with a file called log, which has these reports just as a crew would write them.
pub fn run_with(reports: Str, options: Str = "") -> CommandResult {
  write_file("log", reports)
  run_command("map ledger log {options}")
}

pub fn printed(text: Str) -> CommandResult { CommandResult { stdout: "{text}\n" } }

pub fn refused(message: Str) -> CommandResult {
  CommandResult { exit_code: 2, stderr: "valves: {message}\n" }
}

pub fn all_normal() -> CommandResult {
  printed(
    "Active jobs: none\n\nValves out of position, stuck or unconfirmed: none\n\nReady to reopen: none"
  )
}

// Expects a refusal that names a valve which isn't on the map, as in "V2: stuck".
pub fn expect_missing(result: CommandResult, valve: Str) {
  expect result.exit_code == 2 and result.stdout == "" and result.stderr.contains("\n  {valve}, ")
}

// What a run says of the report on this line, if the ledger had a later one.
pub fn warning(line: Str, subject: Str, latest: Str) -> Text {
  "valves: {line}: check the date: the ledger has a later report about {subject}, at {latest}\n"
}

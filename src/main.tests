// The tests of the whole command that are about saving, and one that compares it with the model.
// The rest are in scenes/, by topic.
import server/scenarios {
  CommandResult, check_all_or_nothing, check_concurrent, run_command, start_command, write_file,
}
import ./model/back_feed_checks { check_back_feed }
import ./model/briefing_checks { check_briefing, check_without }
import ./model/stories { Story }
import ./scenes/helpers { warning, with_map, with_town }
import ./scenes/maps

table Command | arguments: Str {
  look        | "map ledger"
  first_crew  | "map ledger first"
  second_crew | "map ledger second"
}

fn write_crews_logs() {
  write_file("first", "2027-02-01T08:00:00Z shut V1\n2027-02-01T08:05:00Z opened V5")
  write_file("second", "2027-02-01T08:01:00Z stuck V1\n2027-02-01T08:02:00Z shut V7")
}

test "every file's reports are added to what's there, even with --create" with scenarios {
  with_town(() => {
    write_crews_logs()
    write_file("third", "2027-02-01T08:00:00Z shut V3")
    expect run_command("map ledger second third --create").exit_code == 0
    expect run_command("map ledger").stdout
      .ends_with("Ready to reopen:\n  V3 on P3 at C\n  V5 on P5 at D\n  V7 on P6 at C\n")
  })
}

test "two runs that both start a ledger keep each other's reports" with scenarios {
  with_map(maps.town, () => {
    write_crews_logs()
    check_concurrent("map ledger first --create", "map ledger second --create", reads: [
      "map ledger --create",
    ])
  })
}

test "two runs at once act as if one ran after the other" (first: Command, second: Command)
    with scenarios {
  with_town(() => {
    write_crews_logs()
    check_concurrent(first.arguments, second.arguments, reads: ["map ledger"])
  })
}

test "whatever fails, a run records all of its reports or none" with scenarios {
  with_town(() => {
    write_crews_logs()
    check_all_or_nothing("map ledger first second", reads: ["map ledger"])
  })
}

test "a reader that goes away ends the tool with 141" with scenarios {
  with_town(() => {
    process = start_command("map ledger")
    process.close_output()
    expect process.wait_for_exit(1m) == 141
  })
}

test "the command matches a plain model" (story: Story) with scenarios {
  outcome = story.play()
  with_map(outcome.town.map(), () => {
    write_file("prompt", outcome.prompt)
    write_file("interim", outcome.town.without(outcome.removed).map())
    write_file("removals", outcome.removals)
    write_file("late", outcome.late)
    expect run_command("map ledger prompt --create").stderr == ""
    expect run_command("interim ledger removals").stderr == ""
    result = run_command("map ledger late")
    check_briefing(outcome.town, result.stdout, result.exit_code)
    expect result.stderr
      == outcome.backdated().map(((line, name, at)) => warning("late:{line}", name, at)).join("")
    expect run_command("map ledger prompt removals") == CommandResult { ..result, stderr: "" }
    feed = run_command("map ledger --back-feed J{story.last_break}")
    check_back_feed(outcome.town, "J{story.last_break}", feed.stdout, feed.exit_code)

    write_file("map", outcome.town.without(story.dropped).map())
    last = run_command("map ledger late")
    check_without(outcome.town, story.dropped, last.stdout, last.stderr, last.exit_code)
  })
}

import ./ledger { Ledger }
import ./model/back_feed_checks { check_back_feed }
import ./model/briefing_checks { check_briefing, check_without }
import ./model/stories { Outcome, Story }
import ./pipe_map

fn ledger_of(outcome: Outcome, map: PipeMap) -> Ledger {
  now = Moment.epoch() + 12h
  interim_map = pipe_map.parse(outcome.town.without(outcome.removed).map())
  Ledger.new()
    .with_entries(reports.parse("prompt", outcome.prompt), map, now)
    .with_entries(reports.parse("removals", outcome.removals), interim_map, now)
    .with_entries(reports.parse("late", outcome.late), map, now)
}

// Checks a story's briefing against the model, and then a run whose map has dropped some valves.
// Returns the briefing, and what came of that run. With no simulated machine, this is quick enough
// to run on many more stories than the whole command is.
fn checked_briefing(story: Story) -> Text {
  outcome = story.play()
  map = pipe_map.parse(outcome.town.map())
  now = Moment.epoch() + 12h
  book = ledger_of(outcome, map)
  briefing = write(map, situation.of(map, book, book), now)
  check_briefing(outcome.town, briefing.text, if briefing.can_isolate_jobs_shown { 0 } else { 1 })

  last_map = pipe_map.parse(outcome.town.without(story.dropped).map())
  last = write(last_map, situation.of(last_map, book, book), now) catch missing {
    check_without(outcome.town, story.dropped, "", refusal(missing), 2)
    return briefing.text + refusal(missing)
  }

  check_without(
    outcome.town,
    story.dropped,
    last.text,
    "",
    if last.can_isolate_jobs_shown { 0 } else { 1 },
  )
  briefing.text
    + if story.dropped.any(end => outcome.removed.has(end)) { "gone for good" } else { "" }
}

test "a busy town's briefing matches the model" (seed: Int) {
  _ = checked_briefing(Story.busy(seed))
}

test "a zoned town's briefing matches the model" (seed: Int) {
  _ = checked_briefing(Story.zoned(seed))
}

// These stories are counted, so that no check can pass for want of a list to look at.
test "the model is compared with every part of a briefing" {
  set_time_limit(120s)
  texts = List.filled_by(1000, seed => checked_briefing(Story.busy(seed)))
    + List.filled_by(500, seed => checked_briefing(Story.zoned(seed)))
  for part in [
    ": isolated",
    "NOT ISOLATED YET",
    "CAN'T BE ISOLATED",
    "Keep shut:",
    "Not relied on:",
    "would lose water:\n",
    "in part:",
    "may lose water",
    "shutoffs made:",
    "held for",
    "removed on",
    ": open, last reported",
    ": stuck, last reported",
    "unconfirmed, last reported",
    "gone for good",
    "Ready to reopen:\n",
    " (unconfirmed)\n",
    "Ready to shut again:\n",
  ] {
    expect texts.count(text => text.contains(part)) >= 10
  }

  expect texts.count(text => keeps_one_back(text)) >= 10
}

// Whether an unconfirmed valve isn't ready, though it isn't stuck, normally shut or held.
fn keeps_one_back(text: Str) -> Bool {
  text.lines().any(
    line => line.starts_with("  V")
      and line.strip_suffix(": unconfirmed") is some(valve)
      and not text.contains("{valve} (unconfirmed)")
  )
}

// Checks each active job's back-feed against the model, and returns them.
fn checked_back_feeds(story: Story) -> List<Text> {
  outcome = story.play()
  map = pipe_map.parse(outcome.town.map())
  book = ledger_of(outcome, map)
  standing = situation.of(map, book, book)
  List.filled_by(standing.jobs.size, job => {
    feed = write_back_feed(map, standing, job)
    check_back_feed(
      outcome.town,
      standing.jobs[job].name,
      feed.text,
      if feed.can_isolate_jobs_shown { 0 } else { 1 },
    )
    feed.text
  })
}

test "back-feeds match the model" (seed: Int) {
  _ = checked_back_feeds(Story.busy(seed))
  _ = checked_back_feeds(Story.zoned(seed))
}

test "the model is compared with every part of a back-feed" {
  set_time_limit(120s)
  texts = List.filled_by(3000, seed => checked_back_feeds(Story.zoned(seed))).flat_map(it => it)
  for part in [
    "CAN'T BE ISOLATED",
    "First shut: none",
    "Keep shut:\n",
    "Then open: none",
    "(normally shut)\n    V",
    "Supplied:\n",
    "Still cut off: none",
    ", P",
  ] {
    expect texts.count(text => text.contains(part)) >= 10
  }
}

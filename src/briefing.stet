// Words what a run prints.
import printf
import time
import ./pipe_map { ValveSite }
import ./reopen { Advice }
import ./reports { ValveReport }
import ./situation { Situation }
import ./waterworks { Valve }

pub fn write(now: Situation, at: Moment) -> Text {
  advice = reopen.advise(now.works, now.jobs.map(job => job.pipe.place), now.reserved())
  sections = [
    odd_valve_section(now, advice, at),
    if now.lost_valves.is_empty() {
      []
    } else {
      list("Reported, but no longer on the map", now.lost_valves)
    },
    ready_section(now, advice),
  ]

  // Names and notes are other people's text, which mustn't be able to redraw a terminal.
  sections
    .filter(lines => not lines.is_empty())
    .map(lines => lines.map(line => "{printf.replace_control_chars(line)}\n").join(""))
    .join("\n")
}

fn odd_valve_section(now: Situation, advice: Advice, at: Moment) -> List<Text> {
  var holders = Map<Size, List<Text>>()
  for index, job in now.jobs {
    for link in advice.held[index] { holders.get_or_insert(link, []).push(job.name) }
  }

  active = Set.of(now.jobs.map(job => job.name))
  var lines = List<Text>()
  for odd in now.odd_valves {
    var jobs = Set.of(odd.active_jobs)
    if holders.get(odd.site.link) is some(names) { jobs.extend(names) }
    held = if jobs.is_empty() { "" } else { ", held for {jobs.keys().sorted().join(", ")}" }
    lines.push("{locate(odd.site)}: {condition(odd.valve)}{held}")
    for reason in odd.reasons { lines.push("  {explain(reason, active, at)}") }
  }

  list("Valves out of position, stuck or unconfirmed", lines)
}

fn ready_section(now: Situation, advice: Advice) -> List<Text> {
  ready = Set.of(advice.ready)
  list(
    "Ready to reopen",
    now.odd_valves.filter(odd => ready.has(odd.site.link)).map(odd => locate(odd.site)),
  )
}

fn list(title: Str, items: [Text]) -> List<Text> {
  if items.is_empty() { ["{title}: none"] } else { ["{title}:"] + items.map(item => "  {item}") }
}

fn locate(site: ValveSite) -> Text { "{site.name} on {site.pipe} at {site.junction}" }

fn condition(valve: Valve) -> Text {
  state = match (valve.is_stuck, valve.position) {
    (false, position) => position.name
    (true, :unconfirmed) => "stuck and unconfirmed"
    (true, :open) => "stuck open"
    (true, :shut) => "stuck shut"
  }

  if valve.is_normally_open { state } else { "{state} (normally shut)" }
}

fn explain(reason: ValveReport, active_jobs: Set<Text>, at: Moment) -> Text {
  purpose = match reason.job {
    none => ""
    some(job) => if active_jobs.has(job) { " for {job}" } else { " for {job} (finished)" }
  }

  "{reason.action.name}{purpose} {when(reason.time, reason.note, at)}"
}

// As in "on 2026-06-01 at 08:30 UTC, 222 days ago -- a note".
fn when(moment: Moment, note: Text?, at: Moment) -> Text {
  clock = time.time_of_day(moment)
  var text = "on {time.date(moment)} at {clock.hour.zero_pad(2)}:{clock.minute.zero_pad(2)} UTC"
  days = time.days_between(time.date(moment), time.date(at))
  if days > 0 { text.add(", {days.with_noun("day", "days")} ago") }
  if note is some(words) { text.add(" -- {words}") }
  text
}

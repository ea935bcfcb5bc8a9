// Words what a run prints.
import printf
import time
import ./outage { Effect }
import ./pipe_map { PipeMap, Street, ValveSite }
import ./reopen { Advice }
import ./reports { ValveReport }
import ./shutoff
import ./situation { Job, Situation }
import ./waterworks { Valve }

pub data Briefing { text: Text, can_isolate_all: Bool }

pub fn write(map: PipeMap, now: Situation, at: Moment) -> Briefing {
  sites = Map.of(map.valves.values(), site => (site.link, site))
  plans = now.jobs.map(job => shutoff.valves_to_shut(now.works, job.pipe.place))
  advice = reopen.advise(now.works, now.jobs.map(job => job.pipe.place), now.reserved())

  var sections = List<List<Text>>()
  if now.jobs.is_empty() { sections.push(list("Active jobs", [])) }
  for index, job in now.jobs {
    details = job_details(now, sites, map.streets, job, plans[index])
    sections.push(
      [job_heading(job, plans[index]), "  started {when(job.start.time, job.start.note, at)}"]
        + indent(details)
    )
  }

  sections.push(joint_section(now, map.streets, plans))
  sections.push(odd_valve_section(now, advice, at))
  if not now.lost_valves.is_empty() {
    sections.push(list("Reported, but no longer on the map", now.lost_valves))
  }

  sections.push(list("Ready to reopen", locate_all(sites, advice.ready)))

  // Names and notes are other people's text, which mustn't be able to redraw a terminal.
  text = sections
    .filter(lines => not lines.is_empty())
    .map(lines => lines.map(line => "{printf.replace_control_chars(line)}\n").join(""))
    .join("\n")
  Briefing { text, can_isolate_all: plans.all(plan => plan is not none) }
}

fn job_heading(job: Job, plan: List<Size>?) -> Text {
  street = if job.pipe.street is some(name) { " in {name}" } else { "" }
  status = match plan {
    none => "CAN'T BE ISOLATED"
    some(shut) => if shut.is_empty() { "isolated" } else { "NOT ISOLATED YET" }
  }

  "Job {job.name} on {job.pipe.name}{street}: {status}"
}

fn job_details(
  now: Situation,
  sites: Map<Size, ValveSite>,
  streets: [Street],
  job: Job,
  plan: List<Size>?,
) -> List<Text> {
  doubtful = Set.of(shutoff.doubtful_valves(now.works, job.pipe.place))
  not_relied_on = list_if_any(
    "Not relied on",
    now.odd_valves
      .filter(odd => doubtful.has(odd.site.link))
      .map(odd => "{locate(odd.site)}: {condition(odd.valve)}"),
  )

  shut =
    plan else return ["A path from a source has no valve that can be relied on."] + not_relied_on
  kept = shutoff.valves_to_keep_shut(now.works, job.pipe.place, shut)
  valves = list_if_any("Shut", locate_all(sites, shut))
    + list_if_any("Keep shut", locate_all(sites, kept))
    + not_relied_on
  if shut.is_empty() { valves } else { valves + street_lists(now, streets, shut) }
}

// Two shutoffs can cut both ends of a loop, and so dry out a street that neither would alone.
fn joint_section(now: Situation, streets: [Street], plans: [List<Size>?]) -> List<Text> {
  pending = plans.filter_map(plan => plan).filter(shut => not shut.is_empty())
  if pending.size < 2 { return [] }
  list(
    "With all {pending.size} shutoffs made",
    street_lists(now, streets, pending.flat_map(shut => shut)),
  )
}

fn street_lists(now: Situation, streets: [Street], shut: [Size]) -> List<Text> {
  effects = outage.effects(now.works, streets, shut)
  list("Streets that would lose water", streets_with(:out, streets, effects))
    + list_if_any(
      "Streets that would lose water in part",
      streets_with(:partly_out, streets, effects),
    )
    + list_if_any(
      "Streets that may lose water, if an unconfirmed valve is shut",
      streets_with(:in_doubt, streets, effects),
    )
}

fn streets_with(effect: Effect, streets: [Street], effects: [Effect]) -> List<Text> {
  var names = List<Text>()
  for index, street in streets {
    if effects[index] == effect { names.push(street.name) }
  }

  names
}

fn odd_valve_section(now: Situation, advice: Advice, at: Moment) -> List<Text> {
  var holders = Map<Size, List<Text>>()
  for index, job in now.jobs {
    for link in advice.held[index] { holders.get_or_insert(link, []).push(job.name) }
  }

  active = Set.of(now.jobs.map(job => job.name))
  var lines = List<Text>()
  for odd in now.odd_valves {
    var jobs = Set.of(odd.active_jobs)
    if holders.get(odd.site.link) is some(names) { jobs.extend(names) }
    held = if jobs.is_empty() { "" } else { ", held for {jobs.keys().sorted().join(", ")}" }
    lines.push("{locate(odd.site)}: {condition(odd.valve)}{held}")
    for reason in odd.reasons { lines.push("  {explain(reason, active, at)}") }
  }

  list("Valves out of position, stuck or unconfirmed", lines)
}

fn list(title: Str, items: [Text]) -> List<Text> {
  if items.is_empty() { ["{title}: none"] } else { ["{title}:"] + indent(items) }
}

fn list_if_any(title: Str, items: [Text]) -> List<Text> {
  if items.is_empty() { [] } else { list(title, items) }
}

fn indent(lines: [Text]) -> List<Text> { lines.map(line => "  {line}") }

// Says where the valves on these links are, in order of their names.
fn locate_all(sites: Map<Size, ValveSite>, links: [Size]) -> List<Text> {
  links
    .map(link => locate(sites.get(link) else panic("only a link with a valve is listed")))
    .sorted()
}

fn locate(site: ValveSite) -> Text { "{site.name} on {site.pipe} at {site.junction}" }

fn condition(valve: Valve) -> Text {
  state = match (valve.is_stuck, valve.position) {
    (false, position) => position.name
    (true, :unconfirmed) => "stuck and unconfirmed"
    (true, :open) => "stuck open"
    (true, :shut) => "stuck shut"
  }

  if valve.is_normally_open { state } else { "{state} (normally shut)" }
}

fn explain(reason: ValveReport, active_jobs: Set<Text>, at: Moment) -> Text {
  purpose = match reason.job {
    none => ""
    some(job) => if active_jobs.has(job) { " for {job}" } else { " for {job} (finished)" }
  }

  "{reason.action.name}{purpose} {when(reason.time, reason.note, at)}"
}

// As in "on 2026-06-01 at 08:30 UTC, 222 days ago -- a note".
fn when(moment: Moment, note: Text?, at: Moment) -> Text {
  clock = time.time_of_day(moment)
  var text = "on {time.date(moment)} at {clock.hour.zero_pad(2)}:{clock.minute.zero_pad(2)} UTC"
  days = time.days_between(time.date(moment), time.date(at))
  if days > 0 { text.add(", {days.with_noun("day", "days")} ago") }
  if note is some(words) { text.add(" -- {words}") }
  text
}

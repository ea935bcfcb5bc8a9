// Words what a run prints.
import printf
import time
import ./back_feed
import ./ledger { Backdated }
import ./pipe_map { PipeMap, ValveSite }
import ./plan { JobPlan, Outage }
import ./reports { ValveReport }
import ./situation { Job, MissingFromMap, Situation }
import ./waterworks { Position, Valve }

// An ordinary run shows every active job, and a back-feed shows just its own.
pub data Briefing { text: Text, can_isolate_jobs_shown: Bool }

pub fn write(map: PipeMap, standing: Situation, now: Moment) -> Briefing {
  claim result.can_isolate_jobs_shown
    == every job in standing.jobs { standing.works.can_isolate(job.pipe.place) }

  sites = sites_by_link(map)
  decided = plan.make(map, standing)

  var sections = List<List<Text>>()
  if decided.jobs.is_empty() { sections.push(list("Active jobs", [])) }
  for planned in decided.jobs {
    start = planned.job.start
    sections.push(
      [job_heading(planned), "  started {when(start.time, start.note, now)}"]
        + indent(job_details(standing, sites, planned))
    )
  }

  if decided.joint is some(joint) {
    sections.push(list("With all {joint.count} shutoffs made", street_lists(joint.outage)))
  }

  sections.push(odd_valve_section(standing, decided.jobs, now))
  sections.push(list("Ready to reopen", reopening_lines(standing, sites, decided.ready)))
  if not decided.ready_to_shut.is_empty() {
    sections.push(list("Ready to shut again", locate_all(sites, decided.ready_to_shut)))
  }

  text = sections.map(lines => "{safe_text(lines)}\n").join("\n")
  Briefing {
    text,
    can_isolate_jobs_shown: decided.jobs.all(planned => planned.shutoff is not none),
  }
}

// Words the back-feed for the job at this position in `standing.jobs`, and says nothing of the
// others.
pub fn write_back_feed(map: PipeMap, standing: Situation, job: Size) -> Briefing {
  require job < standing.jobs.size
  claim result.can_isolate_jobs_shown == standing.works.can_isolate(standing.jobs[job].pipe.place)

  heading = "Back-feed for {describe(standing.jobs[job])}:"
  feed = back_feed.make(map, standing, job) else return Briefing {
    text: "{safe_text(["{heading} CAN'T BE ISOLATED"])}\n",
    can_isolate_jobs_shown: false,
  }

  sites = sites_by_link(map)
  opened = feed.opened.map(link => site_on(sites, link)).sorted_by(site => site.name[..])
  lists = list("First shut", locate_all(sites, feed.shut))
    + list("Keep shut", locate_all(sites, feed.kept))
    + list(
      "Then open",
      opened.map(site => with_normal_position(locate(site), site.is_normally_open)),
    )
    + list("Supplied", pipes_by_street(map, feed.supplied))
    + list("Still cut off", pipes_by_street(map, feed.still_cut_off))
    + list_if_any(
      "May be cut off, if an unconfirmed valve is shut",
      pipes_by_street(map, feed.in_doubt),
    )
  Briefing { text: "{safe_text([heading] + indent(lists))}\n", can_isolate_jobs_shown: true }
}

// As in "Park Road: P3, P4", for each street that has a pipe at one of these places.
fn pipes_by_street(map: PipeMap, places: [Size]) -> List<Text> {
  listed = Set.of(places)
  var names = Map<Text, List<Text>>()
  for name, pipe in map.pipes {
    if listed.has(pipe.place) and pipe.street is some(street) {
      names.get_or_insert(street, []).push(name)
    }
  }

  names.keys().sorted().map(street => "{street}: {names[street].sorted().join(", ")}")
}

// Says why no plan can be made, and what to report about it.
pub fn refusal(missing: MissingFromMap) -> Text {
  var lines = List<Text>()
  if missing.pipe is some(gone) {
    lines.push("valves: job {gone.job} is active, but the map has no pipe {gone.pipe}")
  }

  if not missing.valves.is_empty() {
    lines += list(
      "valves: these valves have reports, but aren't on the map",
      missing.valves.map(
        gone => "{gone.name}: {state(gone.position, gone.is_stuck)}, last reported {gone.last_reported}"
      ),
    )
    lines += list("If one was taken out or renamed, say so with a time after its last report", [
      "TIME removed VALVE [-- NOTE]",
    ])
    lines.push("If it was renamed, also report how it stands under its new name.")
  }

  safe_text(lines)
}

// Has a line for each report that may have the wrong date.
pub fn warnings(backdated: [Backdated]) -> Text {
  safe_text(backdated.map(found => {
    subject = match found.entry.report {
      :valve(name, _) => "valve {name}"
      :job(name, _) => "job {name}"
    }

    "valves: {found.entry.file}:{found.entry.line_number}: check the date: "
      + "the ledger has a later report about {subject}, at {found.latest}"
  }))
}

// Names and notes are other people's text, which mustn't be able to redraw a terminal.
fn safe_text(lines: [Text]) -> Text {
  lines.map(line => printf.replace_control_chars(line)).join("\n")
}

fn job_heading(planned: JobPlan) -> Text {
  status = match planned.shutoff {
    none => "CAN'T BE ISOLATED"
    some(shutoff) => if shutoff.shut.is_empty() { "isolated" } else { "NOT ISOLATED YET" }
  }

  "Job {describe(planned.job)}: {status}"
}

fn describe(job: Job) -> Text {
  street = if job.pipe.street is some(name) { " in {name}" } else { "" }
  "{job.name} on {job.pipe.name}{street}"
}

fn job_details(standing: Situation, sites: Map<Size, ValveSite>, planned: JobPlan) -> List<Text> {
  doubtful = Set.of(planned.doubtful)
  not_relied_on = list_if_any(
    "Not relied on",
    standing.odd_valves
      .filter(odd => doubtful.has(odd.site.link))
      .map(odd => "{locate(odd.site)}: {condition(odd.valve)}"),
  )

  shutoff = planned.shutoff
    else return ["A path from a source has no valve that can be relied on."] + not_relied_on
  valves = list_if_any("Shut", locate_all(sites, shutoff.shut))
    + list_if_any("Keep shut", locate_all(sites, shutoff.kept))
    + not_relied_on
  if shutoff.outage is some(outage) { valves + street_lists(outage) } else { valves }
}

fn street_lists(outage: Outage) -> List<Text> {
  list("Streets that would lose water", outage.out)
    + list_if_any("Streets that would lose water in part", outage.partly_out)
    + list_if_any("Streets that may lose water, if an unconfirmed valve is shut", outage.in_doubt)
}

fn odd_valve_section(standing: Situation, plans: [JobPlan], now: Moment) -> List<Text> {
  var holders = Map<Size, List<Text>>()
  for planned in plans {
    for link in planned.held { holders.get_or_insert(link, []).push(planned.job.name) }
  }

  active = Set.of(standing.jobs.map(job => job.name))
  var lines = List<Text>()
  for odd in standing.odd_valves {
    var jobs = Set.of(odd.reserved_for)
    if holders.get(odd.site.link) is some(names) { jobs.extend(names) }
    held = if jobs.is_empty() { "" } else { ", held for {jobs.keys().sorted().join(", ")}" }
    lines.push("{locate(odd.site)}: {condition(odd.valve)}{held}")
    for reason in odd.reasons { lines.push("  {explain(reason, active, now)}") }
  }

  list("Valves out of position, stuck or unconfirmed", lines)
}

fn reopening_lines(standing: Situation, sites: Map<Size, ValveSite>, ready: [Size]) -> List<Text> {
  lines = ready.map(link => {
    remark = if standing.works.valves[link]?.position == :unconfirmed {
      " (unconfirmed)"
    } else {
      ""
    }

    "{locate(site_on(sites, link))}{remark}"
  })

  lines.sorted()
}

fn list(title: Str, items: [Text]) -> List<Text> {
  if items.is_empty() { ["{title}: none"] } else { ["{title}:"] + indent(items) }
}

fn list_if_any(title: Str, items: [Text]) -> List<Text> {
  if items.is_empty() { [] } else { list(title, items) }
}

fn indent(lines: [Text]) -> List<Text> { lines.map(line => "  {line}") }

fn sites_by_link(map: PipeMap) -> Map<Size, ValveSite> {
  Map.of(map.valves.values(), site => (site.link, site))
}

fn site_on(sites: Map<Size, ValveSite>, link: Size) -> ValveSite {
  sites.get(link) else panic("only a link with a valve is listed")
}

// Says where the valves on these links are, in order of their names.
fn locate_all(sites: Map<Size, ValveSite>, links: [Size]) -> List<Text> {
  links.map(link => locate(site_on(sites, link))).sorted()
}

fn locate(site: ValveSite) -> Text { "{site.name} on {site.pipe} at {site.junction}" }

fn condition(valve: Valve) -> Text {
  with_normal_position(state(valve.position, valve.is_stuck), valve.is_normally_open)
}

fn with_normal_position(words: Str, is_normally_open: Bool) -> Text {
  if is_normally_open { words } else { "{words} (normally shut)" }
}

fn state(position: Position?, is_stuck: Bool) -> Text {
  match (is_stuck, position) {
    (_, none) => "stuck"  // Every other report says something of the position.
    (false, some(known)) => known.name
    (true, some(:unconfirmed)) => "stuck and unconfirmed"
    (true, some(known)) => "stuck {known.name}"
  }
}

fn explain(reason: ValveReport, active_jobs: Set<Text>, now: Moment) -> Text {
  purpose = match reason.job {
    none => ""
    some(job) => if active_jobs.has(job) { " for {job}" } else { " for {job} (finished)" }
  }

  "{reason.action.name}{purpose} {when(reason.time, reason.note, now)}"
}

// As in "on 2026-06-01 at 08:30 UTC, 222 days ago -- a note".
fn when(moment: Moment, note: Text?, now: Moment) -> Text {
  clock = time.time_of_day(moment)
  var text = "on {time.date(moment)} at {clock.hour.zero_pad(2)}:{clock.minute.zero_pad(2)} UTC"
  days = time.days_between(time.date(moment), time.date(now))
  if days > 0 { text.add(", {days.with_noun("day", "days")} ago") }
  if note is some(words) { text.add(" -- {words}") }
  text
}

// Checks what an ordinary run prints against the model's town.
import ./output { condition, lines_under, locate, ready_valves, state, valves_under }
import ./ready_checks { check_ready_to_reopen, check_shutting_again }
import ./town { End, Town, Valve }

// Checks what a run printed, and its exit code, against the spec's rules.
pub fn check_briefing(town: Town, output: Str, exit_code: Int) {
  sections = output.split_text("\n\n").list()
  ready = ready_valves(town, output)
  expect sections.count(section => section.starts_with("Job ")) == town.active_jobs.size
  var shutoffs = Map<Int, List<Int>>()
  for job in town.active_jobs {
    section =
      sections.first_where(it => it.starts_with("Job J{job} ")) else panic("J{job} is missing")
    town.check_job(job % 8, section, ready)
    shutoffs[job] = valves_under(town, section, "  Shut:")
  }

  town.check_joint_outage(output, shutoffs)
  town.check_odd_valves(output, shutoffs)
  check_ready_to_reopen(town, ready, shutoffs)
  check_shutting_again(town, output, shutoffs.values().flat_map(shut => shut))
  expect exit_code == if town.active_jobs.all(job => town.can_isolate(job % 8)) { 0 } else { 1 }
}

// Checks a run whose map lacks these valves. It's refused unless the last word on each is a
// removal.
pub fn check_without(town: Town, ends: [End], output: Str, error: Str, exit_code: Int) {
  missing = town.valves_where(
    (end, valve) => ends.any(gone => gone == end) and valve.verbs.any(verb => verb != "removed")
  )
  if missing.is_empty() {
    expect error == "" and ends.all(end => not output.contains("V{end} "))
    check_briefing(town.without(ends), output, exit_code)
    return
  }

  expected = missing.map(end => {
    valve = town.valves[end]
    words = if valve.is_placed { state(valve) } else { "stuck" }
    "V{end}: {words}, last reported {Moment.epoch() + 1m * valve.minute}"
  })

  named = lines_under(error, "valves: these valves have reports, but aren't on the map:")
  expect exit_code == 2 and output == "" and named.sorted() == expected.sorted()
}

fn Town.check_job(self, pipe: Int, section: Str, ready: [Int]) {
  // Really dry is enough, even if it's only a doubtful valve that keeps the water out.
  if not @wet_places((_, valve) => valve.position == :open)[pipe] {
    expect not @wet_places((end, valve) => valve.position == :open or ready.has(end))[pipe]
  }

  can_isolate = @can_isolate(pipe)
  expect section.contains(": CAN'T BE ISOLATED\n") == not can_isolate
  expect section.contains(": isolated\n") == not @may_be_wet(pipe, [], [])

  // No shutoff can leave less dry than this.
  zone = @area_around(pipe, @valves.keys())
  doubtful = @valves_where((end, valve) => not valve.is_trusted() and @sides_in(end, zone) > 0)
  expect lines_under(section, "  Not relied on:").sorted()
    == doubtful.map(end => "{locate(self, end)}: {condition(@valves[end])}").sorted()
  if not can_isolate {
    expect not section.contains("Shut:") and not section.contains("Streets")
    expect ready.all(end => not @may_lead_to(end, pipe))
    return
  }

  shut = valves_under(self, section, "  Shut:")
  kept = valves_under(self, section, "  Keep shut:")
  relied_on = shut + kept
  expect relied_on.all(end => @valves.get(end)?.is_trusted() == true)
  expect not @wet_places((end, _) => not relied_on.has(end))[pipe]
  expect not @may_be_wet(pipe, shut, ready)
  for end in shut {
    expect @may_be_wet(pipe, shut.filter(other => other != end), [])
  }

  // The valves to shut are the nearest ones, and those to keep shut are the rest of the boundary.
  expect shut.all(end => @valves[end].position == :open and @sides_in(end, zone) == 1)
  area = @area_around(pipe, shut)
  expect kept
    == @valves_where((end, valve) => valve.position == :shut and @sides_in(end, area) == 1)
  expect kept.all(end => not ready.has(end))
  @check_streets(section, shut)
}

fn Town.check_joint_outage(self, output: Str, shutoffs: Map<Int, List<Int>>) {
  waiting = shutoffs.values().filter(shut => not shut.is_empty())
  sections = output.split_text("\n\n").list()
  joint = sections.first_where(it => it.starts_with("With all {waiting.size} shutoffs made:"))
  expect output.contains("With all") == (waiting.size > 1) and (joint is none) == (waiting.size < 2)
  if joint is some(section) { @check_streets(section, waiting.flat_map(shut => shut)) }
}

fn Town.check_streets(self, section: Str, shut: [Int]) {
  before = @wet_places((_, valve) => valve.position != :shut)
  after = @wet_places((end, valve) => valve.position != :shut and not shut.has(end))
  out = @streets_where(n => before[n]).difference(@streets_where(n => after[n]))
  expect lines_under(section, "  Streets that would lose water:") == out.keys().sorted()

  losing = @streets_where(n => before[n] and not after[n])
  expect lines_under(section, "  Streets that would lose water in part:")
    == losing.difference(out).keys().sorted()

  // The doubt spreads from the shutoff's valves, and stops at the places that are sure of water.
  sure = @wet_places((end, valve) => valve.position == :open and not shut.has(end))
  doubted = @spread(
    shut.flat_map(end => @sides(end)).filter(place => not sure[place]),
    end => @valves.get(end)?.position != :shut and @sides_in(end, sure) == 0,
  )
  expect lines_under(section, "  Streets that may lose water, if an unconfirmed valve is shut:")
    == @streets_where(n => before[n] and doubted[n]).difference(losing).keys().sorted()
}

// Each valve that isn't as usual is listed once, with the jobs that it's held for and its reasons.
fn Town.check_odd_valves(self, output: Str, shutoffs: Map<Int, List<Int>>) {
  odd = lines_under(output, "Valves out of position, stuck or unconfirmed:")
  for end, valve in @valves {
    is_usual = not valve.is_stuck
      and valve.position == if valve.is_boundary { :shut } else { :open }
    holders = @holders(end, valve, shutoffs)
    held = if holders.is_empty() { "" } else { ", held for {holders.join(", ")}" }
    line = "{locate(self, end)}: {condition(valve)}{held}"
    expect odd.filter(it => it.starts_with("V{end} ")) == if is_usual { [] } else { [line] }
    if not is_usual { @check_reasons(valve, lines_under(output, "  {line}")) }
  }
}

// The jobs that a valve is held for: those that its reasons name, and those whose area it touches.
fn Town.holders(self, end: Int, valve: Valve, shutoffs: Map<Int, List<Int>>) -> List<Text> {
  var jobs = Set.of(@jobs_of(valve).map(job => "J{job}"))
  jobs.extend(@jobs_touched(end, valve, shutoffs).map(job => "J{job}"))
  jobs.keys().sorted()
}

fn Town.check_reasons(self, valve: Valve, lines: [Text]) {
  expected = valve.reasons.map(reason => {
    purpose = match reason.job {
      none => ""
      some(job) => if @active_jobs.has(job) { " for J{job}" } else { " for J{job} (finished)" }
    }

    clock = "{(reason.minute / 60).zero_pad(2)}:{(reason.minute % 60).zero_pad(2)}"
    "{reason.verb}{purpose} on 1970-01-01 at {clock}"
  })

  expect lines.map(line => Text(line.cut_text(" UTC").0)).sorted() == expected.sorted()
}

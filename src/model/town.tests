// A slow and plain model of a small town, written from the spec. It uses none of the program's
// code.

// Junctions 0 and 6 are sources.
pub type Junction = Int where 0 <= it < 7
pub type Street = ash | birch | cedar | elm | fir | oak
pub data Pipe { from: Junction, to: Junction, street: Street? }

const usual_pipes: List<Pipe> = [
  Pipe { from: 0, to: 1, street: :ash },
  Pipe { from: 1, to: 2, street: :ash },
  Pipe { from: 2, to: 3, street: :birch },
  Pipe { from: 3, to: 4, street: :cedar },
  Pipe { from: 4, to: 1, street: :cedar },
  Pipe { from: 2, to: 4, street: :elm },
  Pipe { from: 3, to: 5, street: :fir },
  Pipe { from: 3, to: 6, street: :oak },
]

// End 2n is where pipe n meets its first junction, and end 2n + 1 where it meets its second.
pub type PipeNumber = Int where 0 <= it < 8
pub type End = Int where 0 <= it < 16
pub type Fitting = usual | missing | boundary

// Job n is called Jn, and is on pipe n % 8, so two can share a pipe. The valve at end n is Vn.
pub type JobNumber = Int where 0 <= it < 10

pub type Step =
  | open(End, JobNumber?)
  | shut(End, JobNumber?)
  | doubt(End, JobNumber?)
  | jam(End, JobNumber?)
  | repair(End, JobNumber?)
  | remove(End)  // It leaves the map for one run, and then comes back.
  | start(JobNumber)
  | finish(JobNumber)

type Position = open | shut | unknown

// A report about a valve, in a crew's words.
data Remark { minute: Int, verb: Text, job: JobNumber? }

data Valve {
  is_boundary: Bool,
  position: Position,
  is_stuck: Bool = false,
  is_placed: Bool = false,   // Whether anything was said of it but that it's stuck.
  verbs: Set<Text> = Set(),  // All that was said of it in its latest minute.
  minute: Int = 0,
  reasons: List<Remark> = [],
  reasons_if_normally_open: List<Remark> = [],
}

pub type Town {
  pipes: List<Pipe>,
  valves: Map<Int, Valve>,
  pub minute: Int = 0,
  last_starts: Map<Int, Int> = Map(),  // The minute at which each job was last started.
  active_jobs: Set<Int> = Set(),
}

// The rerouted pipes take the place of the usual ones, and an end with no fitting is as usual.
pub fn Town.new(rerouted: [(PipeNumber, Pipe)], fittings: [(End, Fitting)]) -> Town {
  var pipes = copy usual_pipes
  for (n, pipe) in rerouted {
    if pipe.from != pipe.to { pipes[n] = pipe }  // A map can't have a pipe with one junction.
  }

  var valves = Map<Int, Valve>()
  for end in 0..16 {
    match fittings.first_where(it => it.0 == end)?.1 else :usual {
      :usual => valves[end] = Valve { is_boundary: false, position: :open }
      :boundary => valves[end] = Valve { is_boundary: true, position: :shut }
      :missing => {}
    }
  }

  Town { pipes, valves }
}

fn Town.junction_at(self, end: Int) -> Int {
  if end % 2 == 0 { @pipes[end / 2].from } else { @pipes[end / 2].to }
}

pub fn Town.without(self, ends: [End]) -> Town {
  var town = copy self
  town.valves.retain((end, _) => not ends.any(gone => gone == end))
  town
}

pub fn Town.map(self) -> Text {
  var text = "source N0 N6\njunction N1 N2 N3 N4 N5\n"
  for n, pipe in @pipes {
    place = if pipe.street is some(street) { " in {street.name}" } else { "" }
    text.add("pipe P{n} N{pipe.from} N{pipe.to}{place}\n")
  }

  for end, valve in @valves {
    normal = if valve.is_boundary { " normally shut" } else { "" }
    text.add("valve V{end} on P{end / 2} at N{@junction_at(end)}{normal}\n")
  }

  text
}

// Takes the step, and returns how a crew would report it, or none if it names something unknown.
pub fn Town.apply(edit self, step: Step) -> Text? {
  match step {
    :open(end, job) => @remark(end, "opened", job)
    :shut(end, job) => @remark(end, "shut", job)
    :doubt(end, job) => @remark(end, "unconfirmed", job)
    :jam(end, job) => @remark(end, "stuck", job)
    :repair(end, job) => @remark(end, "repaired", job)
    :remove(end) => @remark(end, "removed", none)
    :start(job) => {
      @last_starts[job] = @minute
      @active_jobs.add(job)
      "started J{job} on P{job % 8}"
    }
    :finish(job) => {
      started = try @last_starts.get(job)
      if started < @minute { @active_jobs.retain(other => other != job) }
      "finished J{job}"
    }
  }
}

fn Town.remark(edit self, end: Int, verb: Str, job: JobNumber?) -> Text? {
  if job is some(n) and not @last_starts.has(n) { return none }
  (try @valves.get(end)).hear(Remark { minute: @minute, verb, job })
  if job is some(n) { "{verb} V{end} for J{n}" } else { "{verb} V{end}" }
}

// Remarks are heard in order of time. Those of one minute are weighed together.
fn Valve.hear(edit self, remark: Remark) {
  if remark.minute > @minute { @verbs = Set() }
  @minute = remark.minute
  @verbs.add(remark.verb)
  if remark.verb != "stuck" { @is_placed = true }

  match ["opened", "shut", "unconfirmed", "removed"].filter(verb => @verbs.has(verb)) {
    ["opened"] => @position = :open
    ["shut"] => @position = :shut
    [] => if @verbs.has("repaired") { @position = :unknown }
    else => @position = :unknown
  }

  @is_stuck = @verbs.has("stuck") or (@is_stuck and not @verbs.has("repaired"))

  update_reasons(edit @reasons, remark, if @is_boundary { "shut" } else { "opened" })
  update_reasons(edit @reasons_if_normally_open, remark, "opened")
}

// A repair does away with earlier jams, and a return to normal with all other earlier reasons.
fn update_reasons(edit reasons: List<Remark>, remark: Remark, normal: Str) {
  reasons.retain(
    reason => reason.minute == remark.minute
      or remark.verb != if reason.verb == "stuck" { "repaired" } else { normal }
  )
  if remark.verb != normal { reasons.push_unique(remark) }
}

// The active jobs that the valve's reasons name.
fn Town.jobs_of(self, valve: Valve) -> List<JobNumber> {
  valve.reasons.filter_map(reason => reason.job).filter(job => @active_jobs.has(job))
}

// The two places that meet at an end. Pipe n is place n, and junction n is place 8 + n.
fn Town.sides(self, end: Int) -> List<Int> { [end / 2, 8 + @junction_at(end)] }

// The places that water spreads to from the starts, through the ends for which `passes` is true.
fn Town.spread(self, starts: [Int], passes: fn(Int) -> Bool) -> List<Bool> {
  var wet = List.filled_by(15, place => starts.has(place))
  loop {
    dry_before = wet.count(is_wet => not is_wet)
    for end in 0..16 {
      if @sides_in(end, wet) == 1 and passes(end) {
        for place in @sides(end) { wet[place] = true }
      }
    }

    if wet.count(is_wet => not is_wet) == dry_before { return wet }
  }
}

fn Town.sides_in(self, end: Int, area: [Bool]) -> Int { @sides(end).count(place => area[place]) }

// The same, where water passes each end that has no valve, and the valves that `passes` picks.
fn Town.reach(self, starts: [Int], passes: fn(Int, Valve) -> Bool) -> List<Bool> {
  @spread(starts, end => if @valves.get(end) is some(valve) { passes(end, valve) } else { true })
}

fn Town.wet_places(self, passes: fn(Int, Valve) -> Bool) -> List<Bool> { @reach([8, 14], passes) }

fn Valve.is_trusted(self) -> Bool { not @is_stuck and @position != :unknown }

// Whether water could get to the pipe after shutting and opening these valves.
fn Town.may_be_wet(self, pipe: Int, shut: [Int], opened: [Int]) -> Bool {
  @wet_places(
    (end, valve) => not valve.is_trusted()
      or opened.has(end)
      or (valve.position == :open and not shut.has(end))
  )[pipe]
}

fn Town.can_isolate(self, pipe: Int) -> Bool { not @may_be_wet(pipe, @valves.keys(), []) }

// The places from which water could get to the pipe, after shutting these valves.
fn Town.area_around(self, pipe: Int, shut: [Int]) -> List<Bool> {
  @reach(
    [pipe],
    (end, valve) => not valve.is_trusted() or (valve.position == :open and not shut.has(end)),
  )
}

fn Town.may_lead_to(self, end: Int, pipe: Int) -> Bool {
  @sides_in(end, @area_around(pipe, [])) > 0
}

fn Town.valves_where(self, test: fn(Int, Valve) -> Bool) -> List<Int> {
  @valves.filter(test).keys().sorted()
}

fn Town.pipes_where(self, test: fn(Int) -> Bool) -> List<Int> {
  List.filled_by(@pipes.size, n => Int(n)).filter(test)
}

// The streets that have one of the pipes that `test` picks.
fn Town.streets_where(self, test: fn(Int) -> Bool) -> Set<Text> {
  var streets = Set<Text>()
  for n, pipe in @pipes {
    if test(n) and pipe.street is some(street) { streets.add(street.name) }
  }

  streets
}

// The lines below this heading that are indented further, without their margins.
fn lines_under(section: Str, heading: Str) -> List<Text> {
  lines = section.lines()
  at = lines.find(heading) else return []
  margin = " ".repeat(heading.size - heading.trim_start().size + 2)
  var found = List<Text>()
  for line in lines[at + 1..] {
    rest = line.strip_prefix(margin) else break
    found.push(rest)
  }

  found
}

fn Town.locate(self, end: Int) -> Text { "V{end} on P{end / 2} at N{@junction_at(end)}" }

fn Valve.condition(self) -> Text {
  "{@state()}{if @is_boundary { " (normally shut)" } else { "" }}"
}

fn Valve.state(self) -> Text {
  position = if @position == :unknown { "unconfirmed" } else { @position.name }
  stuck = if not @is_stuck { "" } else if @position == :unknown { "stuck and " } else { "stuck " }
  "{stuck}{position}"
}

// The valves on a list, each of which has to be given with its own pipe and junction.
fn Town.valves_under(self, section: Str, heading: Str) -> List<Int> {
  lines_under(section, heading)
    .map(line => @valves.keys().first_where(end => @locate(end) == line) else panic("no {line}"))
    .sorted()
}

// The valves that are ready to reopen. They're in order of name, and the unconfirmed ones say so.
fn Town.ready_valves(self, output: Str) -> List<Int> {
  lines = lines_under(output, "Ready to reopen:")
  ready = @valves_where(
    (end, valve) => lines.has(
      "{@locate(end)}{if valve.position == :unknown { " (unconfirmed)" } else { "" }}"
    )
  )
  expect lines.map(line => Text(line.cut(' ').0)) == ready.map(end => "V{end}").sorted()
  ready
}

// Checks what a run printed, and its exit code, against the spec's rules.
pub fn Town.check(self, output: Str, exit_code: Int) {
  sections = output.split_text("\n\n").list()
  ready = @ready_valves(output)
  expect sections.count(section => section.starts_with("Job ")) == @active_jobs.size
  var shutoffs = Map<Int, List<Int>>()
  for job in @active_jobs {
    section =
      sections.first_where(it => it.starts_with("Job J{job} ")) else panic("J{job} is missing")
    @check_job(job % 8, section, ready)
    shutoffs[job] = @valves_under(section, "  Shut:")
  }

  @check_joint_outage(output, shutoffs)
  @check_odd_valves(output, shutoffs)
  @check_ready_to_reopen(ready, shutoffs)
  @check_shutting_again(output, shutoffs.values().flat_map(shut => shut))
  expect exit_code == if @active_jobs.all(job => @can_isolate(job % 8)) { 0 } else { 1 }
}

fn Town.check_joint_outage(self, output: Str, shutoffs: Map<Int, List<Int>>) {
  waiting = shutoffs.values().filter(shut => not shut.is_empty())
  sections = output.split_text("\n\n").list()
  joint = sections.first_where(it => it.starts_with("With all {waiting.size} shutoffs made:"))
  expect output.contains("With all") == (waiting.size > 1) and (joint is none) == (waiting.size < 2)
  if joint is some(section) { @check_streets(section, waiting.flat_map(shut => shut)) }
}

// Each valve that isn't as usual is listed once, with the jobs that it's held for and its reasons.
fn Town.check_odd_valves(self, output: Str, shutoffs: Map<Int, List<Int>>) {
  odd = lines_under(output, "Valves out of position, stuck or unconfirmed:")
  for end, valve in @valves {
    is_usual = not valve.is_stuck
      and valve.position == if valve.is_boundary { :shut } else { :open }
    holders = @holders(end, valve, shutoffs)
    held = if holders.is_empty() { "" } else { ", held for {holders.join(", ")}" }
    line = "{@locate(end)}: {valve.condition()}{held}"
    expect odd.filter(it => it.starts_with("V{end} ")) == if is_usual { [] } else { [line] }
    if not is_usual { @check_reasons(valve, lines_under(output, "  {line}")) }
  }
}

// Checks a run whose map lacks these valves. It's refused unless the last word on each is a
// removal.
pub fn Town.check_without(self, ends: [End], output: Str, error: Str, exit_code: Int) {
  lost = @valves_where(
    (end, valve) => ends.any(gone => gone == end) and valve.verbs.any(verb => verb != "removed")
  )
  if lost.is_empty() {
    expect error == "" and ends.all(end => not output.contains("V{end} "))
    @without(ends).check(output, exit_code)
    return
  }

  expected = lost.map(end => {
    valve = @valves[end]
    state = if valve.is_placed { valve.state() } else { "stuck" }
    "V{end}: {state}, last reported {Moment.epoch() + 1m * valve.minute}"
  })

  named = lines_under(error, "valves: these valves have reports, but aren't on the map:")
  expect exit_code == 2 and output == "" and named.sorted() == expected.sorted()
}

// The list has just the valves that the rules give. Whatever those say, it also wets no job, and
// leaves nobody without water for no reason.
fn Town.check_ready_to_reopen(self, ready: [Int], shutoffs: Map<Int, List<Int>>) {
  waiting = shutoffs.values().flat_map(shut => shut)
  for end, valve in @valves {
    expect ready.has(end)
      == if @is_worth_a_visit(valve) {
        not @is_kept_back(end, ready + waiting)
      } else {
        @is_free(valve) and @jobs_touched(end, valve, shutoffs).is_empty()
      }
  }

  if not ready.is_empty() { @check_no_job_is_wetted(ready, waiting) }
  @check_none_is_held_needlessly(ready)
}

// Whether it's reliably shut, is normally open, and isn't reserved.
fn Town.is_free(self, valve: Valve) -> Bool {
  valve.is_trusted()
    and valve.position == :shut
    and not valve.is_boundary
    and @jobs_of(valve).is_empty()
}

// Whether it's unconfirmed, is normally open, and is neither stuck nor reserved.
fn Town.is_worth_a_visit(self, valve: Valve) -> Bool {
  valve.position == :unknown
    and not valve.is_stuck
    and not valve.is_boundary
    and @jobs_of(valve).is_empty()
}

// Whether the unconfirmed valve could be keeping a job dry, or leads to one that can't be isolated.
fn Town.is_kept_back(self, end: Int, listed: [Int]) -> Bool {
  @could_flood(end, listed)
    or @active_jobs.any(job => not @can_isolate(job % 8) and @may_lead_to(end, job % 8))
}

// A free valve that would bring water back is held only for the sake of a job.
fn Town.check_none_is_held_needlessly(self, ready: [Int]) {
  for end in @valves_where((_, valve) => @is_free(valve)) {
    gives_water = @wet_places((at, it) => at == end or it.position == :open)[..8]
      != @wet_places((_, it) => it.position == :open)[..8]
    is_harmless = @active_jobs.all(job => not @may_be_wet(job % 8, [], [end]))
    if @active_jobs.is_empty() or (gives_water and is_harmless) { expect ready.has(end) }
  }
}

// Whether opening this valve could wet a dry job, however the listed and the doubtful ones stand.
fn Town.could_flood(self, end: Int, listed: [Int]) -> Bool {
  unsettled = @valves_where((at, it) => at != end and (listed.has(at) or not it.is_trusted()))
  open = @valves_where((at, it) => it.position == :open and not unsettled.has(at))
  @active_jobs.any(job => @could_wet(end, job % 8, open, unsettled))
}

// Tries each of the unsettled valves shut and open, for as long as the answer could be yes.
fn Town.could_wet(self, end: Int, pipe: Int, open: [Int], unsettled: [Int]) -> Bool {
  if @wet_places((at, _) => open.has(at))[pipe] { return false }
  if not @wet_places((at, _) => at == end or open.has(at) or unsettled.has(at))[pipe] {
    return false
  }

  next = unsettled.first() else return true
  @could_wet(end, pipe, open, unsettled[1..])
    or @could_wet(end, pipe, open + [next], unsettled[1..])
}

// The ready valves wet no job that's dry when all of the listed and the doubtful valves are shut,
// or all but one.
fn Town.check_no_job_is_wetted(self, ready: [Int], listed: [Int]) {
  unsettled = @valves_where((end, valve) => listed.has(end) or not valve.is_trusted())
  for passing in [List<Int>()] + unsettled.map(end => List.filled(1, end)) {
    open =
      passing + @valves_where((end, valve) => valve.position == :open and not unsettled.has(end))
    before = @wet_places((end, _) => open.has(end))
    after = @wet_places((end, _) => open.has(end) or ready.has(end))
    expect @active_jobs.all(job => before[job % 8] or not after[job % 8])
  }
}

fn Town.check_shutting_again(self, output: Str, listed: [Int]) {
  safe =
    @wet_places((end, it) => it.position == :open and not it.is_boundary and not listed.has(end))
  normal = @wet_places((_, it) => not it.is_boundary)
  expected = @valves_where((end, valve) => {
    reached = @spread(
      @sides(end).filter(place => not safe[place]),
      at => @valves.get(at)?.position != :shut and @sides_in(at, safe) == 0,
    )
    valve.is_boundary
      and valve.is_trusted()
      and valve.position == :open
      and @jobs_of(valve).is_empty()
      and @pipes_where(n => reached[n] and normal[n]).is_empty()
  })

  expect @valves_under(output, "Ready to shut again:") == expected
  expect output.contains("Ready to shut again") == not expected.is_empty()

  // No pipe that normally has water loses it, with the unsettled valves all open or all shut.
  for is_open in [true, false] {
    open = @valves_where((end, it) => if it.position == :unknown or listed.has(end) {
      is_open
    } else {
      it.position == :open
    })

    before = @wet_places((end, _) => open.has(end))
    after = @wet_places((end, _) => open.has(end) and not expected.has(end))
    expect @pipes_where(n => normal[n] and before[n] and not after[n]) == []
  }
}

// The jobs that a valve is held for: those that its reasons name, and those whose area it touches.
fn Town.holders(self, end: Int, valve: Valve, shutoffs: Map<Int, List<Int>>) -> List<Text> {
  var jobs = Set.of(@jobs_of(valve).map(job => "J{job}"))
  jobs.extend(@jobs_touched(end, valve, shutoffs).map(job => "J{job}"))
  jobs.keys().sorted()
}

// Around a running break that has a shutoff list, its area stops at the places that can't go dry.
fn Town.jobs_touched(self, end: Int, valve: Valve, shutoffs: Map<Int, List<Int>>) -> List<Int> {
  var jobs = List<Int>()
  if valve.is_trusted() and valve.position == :shut {
    running = @wet_places((_, it) => it.position == :open)
    listed = shutoffs.values().flat_map(shut => shut)
    fed = @wet_places((at, it) => it.is_trusted() and it.position == :open and not listed.has(at))
    for job, shut in shutoffs {
      is_bounded = running[job % 8] and not shut.is_empty()
      area = @spread([job % 8], at => {
        is_tight = @valves.get(at) is some(it) and it.is_trusted() and it.position == :shut
        not is_tight and not (is_bounded and @sides_in(at, fed) > 0)
      })

      if @sides_in(end, area) > 0 { jobs.push(job) }
    }
  }

  jobs
}

fn Town.check_reasons(self, valve: Valve, lines: [Text]) {
  expected = valve.reasons.map(reason => {
    purpose = match reason.job {
      none => ""
      some(job) => if @active_jobs.has(job) { " for J{job}" } else { " for J{job} (finished)" }
    }

    clock = "{(reason.minute / 60).zero_pad(2)}:{(reason.minute % 60).zero_pad(2)}"
    "{reason.verb}{purpose} on 1970-01-01 at {clock}"
  })

  expect lines.map(line => Text(line.cut_text(" UTC").0)).sorted() == expected.sorted()
}

fn Town.check_job(self, pipe: Int, section: Str, ready: [Int]) {
  // Really dry is enough, even if it's only a doubtful valve that keeps the water out.
  if not @wet_places((_, valve) => valve.position == :open)[pipe] {
    expect not @wet_places((end, valve) => valve.position == :open or ready.has(end))[pipe]
  }

  can_isolate = @can_isolate(pipe)
  expect section.contains(": CAN'T BE ISOLATED\n") == not can_isolate
  expect section.contains(": isolated\n") == not @may_be_wet(pipe, [], [])

  // No shutoff can leave less dry than this.
  zone = @area_around(pipe, @valves.keys())
  doubtful = @valves_where((end, valve) => not valve.is_trusted() and @sides_in(end, zone) > 0)
  expect lines_under(section, "  Not relied on:").sorted()
    == doubtful.map(end => "{@locate(end)}: {@valves[end].condition()}").sorted()
  if not can_isolate {
    expect not section.contains("Shut:") and not section.contains("Streets")
    expect ready.all(end => not @may_lead_to(end, pipe))
    return
  }

  shut = @valves_under(section, "  Shut:")
  kept = @valves_under(section, "  Keep shut:")
  relied_on = shut + kept
  expect relied_on.all(end => @valves.get(end)?.is_trusted() == true)
  expect not @wet_places((end, _) => not relied_on.has(end))[pipe]
  expect not @may_be_wet(pipe, shut, ready)
  for end in shut {
    expect @may_be_wet(pipe, shut.filter(other => other != end), [])
  }

  // The valves to shut are the nearest ones, and those to keep shut are the rest of the boundary.
  expect shut.all(end => @valves[end].position == :open and @sides_in(end, zone) == 1)
  area = @area_around(pipe, shut)
  expect kept
    == @valves_where((end, valve) => valve.position == :shut and @sides_in(end, area) == 1)
  expect kept.all(end => not ready.has(end))
  @check_streets(section, shut)
}

fn Town.check_streets(self, section: Str, shut: [Int]) {
  before = @wet_places((_, valve) => valve.position != :shut)
  after = @wet_places((end, valve) => valve.position != :shut and not shut.has(end))
  out = @streets_where(n => before[n]).difference(@streets_where(n => after[n]))
  expect lines_under(section, "  Streets that would lose water:") == out.keys().sorted()

  losing = @streets_where(n => before[n] and not after[n])
  expect lines_under(section, "  Streets that would lose water in part:")
    == losing.difference(out).keys().sorted()

  // The doubt spreads from the shutoff's valves, and stops at the places that are sure of water.
  sure = @wet_places((end, valve) => valve.position == :open and not shut.has(end))
  doubted = @spread(
    shut.flat_map(end => @sides(end)).filter(place => not sure[place]),
    end => @valves.get(end)?.position != :shut and @sides_in(end, sure) == 0,
  )
  expect lines_under(section, "  Streets that may lose water, if an unconfirmed valve is shut:")
    == @streets_where(n => before[n] and doubted[n]).difference(losing).keys().sorted()
}

// The reliable valves that touch the least area that any shutoff of this pipe could leave dry.
fn Town.nearest(self, pipe: Int) -> List<Int> {
  zone = @area_around(pipe, @valves.keys())
  @valves_where((end, valve) => valve.is_trusted() and @sides_in(end, zone) > 0)
}

// The nearest open valves that the pipe couldn't do without. It's empty if they wouldn't do.
fn Town.shutoff(self, pipe: Int) -> List<Int> {
  open = @nearest(pipe).filter(end => @valves[end].position == :open)
  if @may_be_wet(pipe, open, []) { return [] }
  open.filter(end => @may_be_wet(pipe, open.filter(other => other != end), []))
}

// Checks what `--back-feed` printed for an active job, and its exit code, against README.md.
pub fn Town.check_back_feed(self, name: Str, output: Str, exit_code: Int) {
  job = @active_jobs.keys().first_where(n => "J{n}" == name) else panic("{name} isn't active")
  pipe = job % 8
  place = if @pipes[pipe].street is some(street) { " in {street.name}" } else { "" }
  heading = "Back-feed for {name} on P{pipe}{place}:"
  if not @can_isolate(pipe) {
    expect output == "{heading} CAN'T BE ISOLATED\n" and exit_code == 1
    return
  }

  shutoffs = Map.of(@active_jobs.keys(), n => (n, @shutoff(n % 8)))
  cut_off = @cut_off(pipe, shutoffs[job], [:open, :unknown])
  opened = @valves_to_open(job, cut_off, shutoffs)
  supplied = @supplied(pipe, cut_off, opened)
  in_doubt = @cut_off(pipe, shutoffs[job], [:open])
    .filter(n => not cut_off.has(n) and @supplied(pipe, [n], opened).is_empty())

  var changed = copy self
  for end in opened { changed.valves[end].position = :open }
  shut = changed.shutoff(pipe)
  area = changed.area_around(pipe, shut)
  kept = changed.valves_where((end, valve) => valve.position == :shut and @sides_in(end, area) == 1)

  @check_losses_are_listed(output)
  expect exit_code == 0
  expect output
    == "{heading}\n"
      + titled("First shut", shut.map(end => @locate(end)))
      + titled("Keep shut", kept.map(end => @locate(end)))
      + titled(
        "Then open",
        opened.map(
          end => "{@locate(end)}{if @valves[end].is_boundary { " (normally shut)" } else { "" }}"
        ),
      )
      + titled("Supplied", @street_lines(supplied))
      + titled("Still cut off", @street_lines(cut_off.filter(n => not supplied.has(n))))
      + if in_doubt.is_empty() { "" } else { titled(doubt_title, @street_lines(in_doubt)) }
  @check_back_feed_is_harmless(pipe, shut, opened, supplied, shutoffs.values().flat_map(it => it))
}

const doubt_title = "May be cut off, if an unconfirmed valve is shut"

// Follows the back-feed as it's printed. No street's pipe goes dry without being named, with the
// unconfirmed valves all open, all shut, or all shut but one.
fn Town.check_losses_are_listed(self, output: Str) {
  shut = @valves_under(output, "  First shut:")
  opened = @valves_under(output.replace(" (normally shut)", ""), "  Then open:")
  unknown = @valves_where((_, it) => it.position == :unknown)
  for passing in [unknown, List<Int>()] + unknown.map(end => List.filled(1, end)) {
    var lines = lines_under(output, "  Still cut off:")
    if passing != unknown { lines += lines_under(output, "  {doubt_title}:") }
    named = lines.join(", ") + ","
    open = passing + @valves_where((_, it) => it.position == :open)
    before = @wet_places((end, _) => open.has(end))
    after = @wet_places((end, _) => opened.has(end) or (open.has(end) and not shut.has(end)))
    expect @streets_where(n => before[n] and not after[n] and not named.contains(" P{n},"))
      .is_empty()
  }
}

// `paths` has the positions in which a valve counts as a path to a source.
fn Town.cut_off(self, pipe: Int, shut: [Int], paths: [Position]) -> List<Int> {
  wet = @wet_places((end, valve) => paths.has(valve.position) and not shut.has(end))
  reached = @spread([pipe], end => {
    is_border = @valves.get(end) is some(valve)
      and valve.is_boundary
      and valve.position == :shut
      and valve.is_trusted()
    @sides_in(end, wet) == 0 and not is_border
  })

  @pipes_where(n => @pipes[n].street is not none and not wet[n] and reached[n])
}

fn Town.supplied(self, pipe: Int, cut_off: [Int], opened: [Int]) -> List<Int> {
  nearest = @nearest(pipe)
  wet = @wet_places((end, it) => opened.has(end) or (it.position == :open and not nearest.has(end)))
  cut_off.filter(n => wet[n])
}

fn Town.valves_to_open(self, job: Int, cut_off: [Int], shutoffs: Map<Int, List<Int>>) -> List<Int> {
  pipe = job % 8
  allowed = @valves_where((end, valve) => {
    valve.is_trusted()
      and valve.position == :shut
      and not valve.reasons_if_normally_open.any(it => it.job is some(n) and @active_jobs.has(n))
      and @jobs_touched(end, valve, shutoffs).all(other => other == job)
      and not @nearest(pipe).has(end)
  })

  most = @supplied(pipe, cut_off, allowed)
  var opened = copy allowed
  for spare in allowed.sorted_by(end => (@valves[end].is_boundary, "V{end}")).reversed() {
    rest = opened.filter(end => end != spare)
    if @supplied(pipe, cut_off, rest) == most { opened = rest }
  }

  opened
}

// Tries the other jobs' shutoffs and the doubtful valves all shut, all open, and all shut but one.
fn Town.check_back_feed_is_harmless(
  self,
  pipe: Int,
  shut: [Int],
  opened: [Int],
  supplied: [Int],
  listed: [Int],
) {
  unsettled =
    @valves_where((end, it) => (listed.has(end) and not shut.has(end)) or not it.is_trusted())
  settled = @valves_where(
    (end, it) => it.position == :open and not unsettled.has(end) and not shut.has(end)
  )
  stuck_open = @valves_where((_, it) => it.is_stuck and it.position == :open)
  for passing in [List<Int>(), unsettled] + unsettled.map(end => List.filled(1, end)) {
    before = @wet_places((end, _) => settled.has(end) or passing.has(end))
    after = @wet_places((end, _) => settled.has(end) or passing.has(end) or opened.has(end))
    expect not after[pipe] and @active_jobs.all(job => before[job % 8] or not after[job % 8])
  }

  least = @wet_places((end, _) => settled.has(end) or stuck_open.has(end) or opened.has(end))
  expect supplied.all(n => least[n])
}

fn Town.street_lines(self, pipes: [Int]) -> List<Text> {
  Street.all.filter_map(street => {
    names = pipes.filter(n => @pipes[n].street == street).map(n => "P{n}")
    if names.is_empty() { none } else { "{street.name}: {names.join(", ")}" }
  })
}

fn titled(title: Str, lines: [Text]) -> Text {
  if lines.is_empty() { return "  {title}: none\n" }
  "  {title}:\n" + lines.sorted().map(line => "    {line}\n").join("")
}

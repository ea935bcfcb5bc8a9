// A slow and plain model of a small town, written from the spec. It uses none of the program's
// code, and nor do the checks beside it.

// Junctions 0 and 6 are sources.
pub type Junction = Int where 0 <= it < 7
pub type Street = ash | birch | cedar | elm | fir | oak
pub data Pipe { from: Junction, to: Junction, street: Street? }

const usual_pipes: List<Pipe> = [
  Pipe { from: 0, to: 1, street: :ash },
  Pipe { from: 1, to: 2, street: :ash },
  Pipe { from: 2, to: 3, street: :birch },
  Pipe { from: 3, to: 4, street: :cedar },
  Pipe { from: 4, to: 1, street: :cedar },
  Pipe { from: 2, to: 4, street: :elm },
  Pipe { from: 3, to: 5, street: :fir },
  Pipe { from: 3, to: 6, street: :oak },
]

// End 2n is where pipe n meets its first junction, and end 2n + 1 where it meets its second.
pub type PipeNumber = Int where 0 <= it < 8
pub type End = Int where 0 <= it < 16
pub type Fitting = usual | missing | boundary

// Job n is called Jn, and is on pipe n % 8, so two can share a pipe. The valve at end n is Vn.
pub type JobNumber = Int where 0 <= it < 10

pub type Step =
  | open(End, JobNumber?)
  | shut(End, JobNumber?)
  | doubt(End, JobNumber?)
  | jam(End, JobNumber?)
  | repair(End, JobNumber?)
  | remove(End)  // It leaves the map for one run, and then comes back.
  | start(JobNumber)
  | finish(JobNumber)

pub type Position = open | shut | unknown

// A report about a valve, in a crew's words.
pub data Remark { minute: Int, verb: Text, job: JobNumber? }

pub data Valve {
  is_boundary: Bool,
  position: Position,
  is_stuck: Bool = false,
  is_placed: Bool = false,   // Whether anything was said of it but that it's stuck.
  verbs: Set<Text> = Set(),  // All that was said of it in its latest minute.
  minute: Int = 0,
  reasons: List<Remark> = [],
  reasons_if_normally_open: List<Remark> = [],
}

pub data Town {
  pipes: List<Pipe>,
  valves: Map<Int, Valve>,
  minute: Int = 0,
  last_starts: Map<Int, Int> = Map(),  // The minute at which each job was last started.
  active_jobs: Set<Int> = Set(),
}

// The rerouted pipes take the place of the usual ones, and an end with no fitting is as usual.
pub fn Town.new(rerouted: [(PipeNumber, Pipe)], fittings: [(End, Fitting)]) -> Town {
  var pipes = copy usual_pipes
  for (n, pipe) in rerouted {
    if pipe.from != pipe.to { pipes[n] = pipe }  // A map can't have a pipe with one junction.
  }

  var valves = Map<Int, Valve>()
  for end in 0..16 {
    match fittings.first_where(it => it.0 == end)?.1 else :usual {
      :usual => valves[end] = Valve { is_boundary: false, position: :open }
      :boundary => valves[end] = Valve { is_boundary: true, position: :shut }
      :missing => {}
    }
  }

  Town { pipes, valves }
}

pub fn Town.junction_at(self, end: Int) -> Int {
  if end % 2 == 0 { @pipes[end / 2].from } else { @pipes[end / 2].to }
}

pub fn Town.without(self, ends: [End]) -> Town {
  var town = copy self
  town.valves.retain((end, _) => not ends.any(gone => gone == end))
  town
}

pub fn Town.map(self) -> Text {
  var text = "source N0 N6\njunction N1 N2 N3 N4 N5\n"
  for n, pipe in @pipes {
    place = if pipe.street is some(street) { " in {street.name}" } else { "" }
    text.add("pipe P{n} N{pipe.from} N{pipe.to}{place}\n")
  }

  for end, valve in @valves {
    normal = if valve.is_boundary { " normally shut" } else { "" }
    text.add("valve V{end} on P{end / 2} at N{@junction_at(end)}{normal}\n")
  }

  text
}

// Takes the step, and returns how a crew would report it, or none if it names something unknown.
pub fn Town.apply(edit self, step: Step) -> Text? {
  match step {
    :open(end, job) => @remark(end, "opened", job)
    :shut(end, job) => @remark(end, "shut", job)
    :doubt(end, job) => @remark(end, "unconfirmed", job)
    :jam(end, job) => @remark(end, "stuck", job)
    :repair(end, job) => @remark(end, "repaired", job)
    :remove(end) => @remark(end, "removed", none)
    :start(job) => {
      @last_starts[job] = @minute
      @active_jobs.add(job)
      "started J{job} on P{job % 8}"
    }
    :finish(job) => {
      started = try @last_starts.get(job)
      if started < @minute { @active_jobs.retain(other => other != job) }
      "finished J{job}"
    }
  }
}

fn Town.remark(edit self, end: Int, verb: Str, job: JobNumber?) -> Text? {
  if job is some(n) and not @last_starts.has(n) { return none }
  (try @valves.get(end)).hear(Remark { minute: @minute, verb, job })
  if job is some(n) { "{verb} V{end} for J{n}" } else { "{verb} V{end}" }
}

// Remarks are heard in order of time. Those of one minute are weighed together.
fn Valve.hear(edit self, remark: Remark) {
  if remark.minute > @minute { @verbs = Set() }
  @minute = remark.minute
  @verbs.add(remark.verb)
  if remark.verb != "stuck" { @is_placed = true }

  match ["opened", "shut", "unconfirmed", "removed"].filter(verb => @verbs.has(verb)) {
    ["opened"] => @position = :open
    ["shut"] => @position = :shut
    [] => if @verbs.has("repaired") { @position = :unknown }
    else => @position = :unknown
  }

  @is_stuck = @verbs.has("stuck") or (@is_stuck and not @verbs.has("repaired"))

  update_reasons(edit @reasons, remark, if @is_boundary { "shut" } else { "opened" })
  update_reasons(edit @reasons_if_normally_open, remark, "opened")
}

// A repair does away with earlier jams, and a return to normal with all other earlier reasons.
fn update_reasons(edit reasons: List<Remark>, remark: Remark, normal: Str) {
  reasons.retain(
    reason => reason.minute == remark.minute
      or remark.verb != if reason.verb == "stuck" { "repaired" } else { normal }
  )
  if remark.verb != normal { reasons.push_unique(remark) }
}

// The active jobs that the valve's reasons name.
pub fn Town.jobs_of(self, valve: Valve) -> List<JobNumber> {
  valve.reasons.filter_map(reason => reason.job).filter(job => @active_jobs.has(job))
}

// The two places that meet at an end. Pipe n is place n, and junction n is place 8 + n.
pub fn Town.sides(self, end: Int) -> List<Int> { [end / 2, 8 + @junction_at(end)] }

// The places that water spreads to from the starts, through the ends for which `passes` is true.
pub fn Town.spread(self, starts: [Int], passes: fn(Int) -> Bool) -> List<Bool> {
  var wet = List.filled_by(15, place => starts.has(place))
  loop {
    dry_before = wet.count(is_wet => not is_wet)
    for end in 0..16 {
      if @sides_in(end, wet) == 1 and passes(end) {
        for place in @sides(end) { wet[place] = true }
      }
    }

    if wet.count(is_wet => not is_wet) == dry_before { return wet }
  }
}

pub fn Town.sides_in(self, end: Int, area: [Bool]) -> Int {
  @sides(end).count(place => area[place])
}

// The same, where water passes each end that has no valve, and the valves that `passes` picks.
fn Town.reach(self, starts: [Int], passes: fn(Int, Valve) -> Bool) -> List<Bool> {
  @spread(starts, end => if @valves.get(end) is some(valve) { passes(end, valve) } else { true })
}

pub fn Town.wet_places(self, passes: fn(Int, Valve) -> Bool) -> List<Bool> {
  @reach([8, 14], passes)
}

pub fn Valve.is_trusted(self) -> Bool { not @is_stuck and @position != :unknown }

// Whether water could get to the pipe after shutting and opening these valves.
pub fn Town.may_be_wet(self, pipe: Int, shut: [Int], opened: [Int]) -> Bool {
  @wet_places(
    (end, valve) => not valve.is_trusted()
      or opened.has(end)
      or (valve.position == :open and not shut.has(end))
  )[pipe]
}

pub fn Town.can_isolate(self, pipe: Int) -> Bool { not @may_be_wet(pipe, @valves.keys(), []) }

// The places from which water could get to the pipe, after shutting these valves.
pub fn Town.area_around(self, pipe: Int, shut: [Int]) -> List<Bool> {
  @reach(
    [pipe],
    (end, valve) => not valve.is_trusted() or (valve.position == :open and not shut.has(end)),
  )
}

pub fn Town.may_lead_to(self, end: Int, pipe: Int) -> Bool {
  @sides_in(end, @area_around(pipe, [])) > 0
}

pub fn Town.valves_where(self, test: fn(Int, Valve) -> Bool) -> List<Int> {
  @valves.filter(test).keys().sorted()
}

pub fn Town.pipes_where(self, test: fn(Int) -> Bool) -> List<Int> {
  List.filled_by(@pipes.size, n => Int(n)).filter(test)
}

// The streets that have one of the pipes that `test` picks.
pub fn Town.streets_where(self, test: fn(Int) -> Bool) -> Set<Text> {
  var streets = Set<Text>()
  for n, pipe in @pipes {
    if test(n) and pipe.street is some(street) { streets.add(street.name) }
  }

  streets
}

// The jobs whose areas a reliably shut valve touches. Around a running break that has a shutoff
// list, the area stops at the places that can't go dry.
pub fn Town.jobs_touched(self, end: Int, valve: Valve, shutoffs: Map<Int, List<Int>>) -> List<Int> {
  var jobs = List<Int>()
  if valve.is_trusted() and valve.position == :shut {
    running = @wet_places((_, it) => it.position == :open)
    listed = shutoffs.values().flat_map(shut => shut)
    fed = @wet_places((at, it) => it.is_trusted() and it.position == :open and not listed.has(at))
    for job, shut in shutoffs {
      is_bounded = running[job % 8] and not shut.is_empty()
      area = @spread([job % 8], at => {
        is_tight = @valves.get(at) is some(it) and it.is_trusted() and it.position == :shut
        not is_tight and not (is_bounded and @sides_in(at, fed) > 0)
      })

      if @sides_in(end, area) > 0 { jobs.push(job) }
    }
  }

  jobs
}

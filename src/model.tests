// A slow and plain model of a small town, written from the spec. It uses none of the program's
// code.
import random

// Junctions 0 and 6 are sources.
type Junction = Int where 0 <= it < 7
type Street = ash | birch | cedar | elm | fir | oak
data Pipe { from: Junction, to: Junction, street: Street? }

const usual_pipes: List<Pipe> = [
  Pipe { from: 0, to: 1, street: :ash },
  Pipe { from: 1, to: 2, street: :ash },
  Pipe { from: 2, to: 3, street: :birch },
  Pipe { from: 3, to: 4, street: :cedar },
  Pipe { from: 4, to: 1, street: :cedar },
  Pipe { from: 2, to: 4, street: :elm },
  Pipe { from: 3, to: 5, street: :fir },
  Pipe { from: 3, to: 6, street: :oak },
]

// End 2n is where pipe n meets its first junction, and end 2n + 1 where it meets its second.
type PipeNumber = Int where 0 <= it < 8
type End = Int where 0 <= it < 16
type Fitting = usual | missing | boundary

// The job on pipe n is called Jn, and the valve at end n is called Vn.
type Step =
  | open(End)
  | shut(End)
  | shut_for(End, PipeNumber)
  | doubt(End)
  | jam(End)
  | repair(End)
  | start(PipeNumber)
  | finish(PipeNumber)

// A town, and what happens in it. A late step's report only comes in with the last run.
pub data Story {
  rerouted: List<(PipeNumber, Pipe)>,  // These take the place of the usual pipes.
  fittings: List<(End, Fitting)>,      // Every other end has a valve that's normally open.
  events: List<Event>,
  last_break: PipeNumber,
}

data Event { step: Step, is_late: Bool }

// Generated stories are mostly short. This one has enough going on for jobs and valves to meet.
pub fn Story.busy(seed: Int) -> Story {
  var rng = random.new(seed)
  Story {
    rerouted: List.filled_by(rng.below(12), _ => (rng.below(8), random_pipe(edit rng))),
    fittings: List.filled_by(rng.below(6), _ => (rng.below(16), Fitting.all[rng.below(3)])),
    events: List.filled_by(rng.below(24), _ => random_event(edit rng)),
    last_break: rng.below(8),
  }
}

fn random_pipe(edit rng: random.Rng) -> Pipe {
  Pipe { from: rng.below(7), to: rng.below(7), street: Street.all.get(rng.below(7)) }
}

fn random_event(edit rng: random.Rng) -> Event {
  (end, job) = (rng.below(16), rng.below(8))
  step: Step = match rng.below(10) {
    0 => :open(end)
    1 | 2 => :shut(end)
    3 | 4 => :shut_for(end, job)
    5 => :doubt(end)
    6 => :jam(end)
    7 => :repair(end)
    8 => :start(job)
    else => :finish(job)
  }

  Event { step, is_late: rng.chance(0.3) }
}

// The town at the story's end, and the two files of reports that tell of it.
pub data Outcome { town: Town, prompt: Text, late: Text }

pub fn Story.play(self) -> Outcome {
  var town = Town.new(self), prompt = "", late = ""
  for minute, event in @events + [Event { step: :start(@last_break), is_late: true }] {
    report = town.apply(event.step) else continue
    line = "{Moment.epoch() + 1m * minute} {report}\n"

    // A start can't come in after the reports that name its job.
    if event.is_late and (event.step is not :start(_) or minute == @events.size) {
      late = line + late
    } else {
      prompt += line
    }
  }

  Outcome { town, prompt, late }
}

type Position = open | shut | unknown
data Valve { is_boundary: Bool, position: Position, is_stuck: Bool = false, jobs: List<Int> = [] }

pub type Town {
  pipes: List<Pipe>,
  valves: Map<Int, Valve>,
  known_jobs: Set<Int> = Set(),
  active_jobs: Set<Int> = Set(),
}

fn Town.new(story: Story) -> Town {
  var pipes = copy usual_pipes
  for (n, pipe) in story.rerouted {
    if pipe.from != pipe.to { pipes[n] = pipe }  // A map can't have a pipe with one junction.
  }

  var valves = Map<Int, Valve>()
  for end in 0..16 {
    match story.fittings.first_where(it => it.0 == end)?.1 else :usual {
      :usual => valves[end] = Valve { is_boundary: false, position: :open }
      :boundary => valves[end] = Valve { is_boundary: true, position: :shut }
      :missing => {}
    }
  }

  Town { pipes, valves }
}

fn Town.junction_at(self, end: Int) -> Int {
  if end % 2 == 0 { @pipes[end / 2].from } else { @pipes[end / 2].to }
}

pub fn Town.map(self) -> Text {
  var text = "source N0 N6\njunction N1 N2 N3 N4 N5\n"
  for n, pipe in @pipes {
    place = if pipe.street is some(street) { " in {street.name}" } else { "" }
    text.add("pipe P{n} N{pipe.from} N{pipe.to}{place}\n")
  }

  for end, valve in @valves {
    normal = if valve.is_boundary { " normally shut" } else { "" }
    text.add("valve V{end} on P{end / 2} at N{@junction_at(end)}{normal}\n")
  }

  text
}

// Takes the step, and returns how a crew would report it, or none if it names something unknown.
fn Town.apply(edit self, step: Step) -> Text? {
  match step {
    :open(end) => @turn(end, :open, "opened V{end}")
    :shut(end) => @turn(end, :shut, "shut V{end}")
    :doubt(end) => @turn(end, :unknown, "unconfirmed V{end}")
    :shut_for(end, job) => {
      if not @known_jobs.has(job) { return none }
      (try @valves.get(end)).jobs.push(job)
      @turn(end, :shut, "shut V{end} for J{job}")
    }
    :jam(end) => {
      (try @valves.get(end)).is_stuck = true
      "stuck V{end}"
    }
    :repair(end) => {
      (try @valves.get(end)).is_stuck = false
      @turn(end, :unknown, "repaired V{end}")
    }
    :start(job) => {
      @known_jobs.add(job)
      @active_jobs.add(job)
      "started J{job} on P{job}"
    }
    :finish(job) => {
      if not @known_jobs.has(job) { return none }
      @active_jobs.retain(other => other != job)
      "finished J{job}"
    }
  }
}

fn Town.turn(edit self, end: Int, position: Position, report: Str) -> Text? {
  edit valve = try @valves.get(end)
  valve.position = position
  if position == :open { valve.jobs.clear() }
  report
}

// Which pipes have water, if it passes the valves for which `passes` is true.
fn Town.wet_pipes(self, passes: fn(Int, Valve) -> Bool) -> List<Bool> {
  var wet = List.filled(8, false), junctions = List.filled_by(7, n => n == 0 or n == 6)
  for _ in 0..16 {
    for end in 0..16 {
      if @valves.get(end) is some(valve) and not passes(end, valve) { continue }
      either = wet[end / 2] or junctions[@junction_at(end)]
      wet[end / 2] = either
      junctions[@junction_at(end)] = either
    }
  }

  wet
}

fn Valve.is_trusted(self) -> Bool { not @is_stuck and @position != :unknown }

// Whether water could get to the pipe after shutting and opening these valves.
fn Town.may_be_wet(self, pipe: Int, shut: [Int], opened: [Int]) -> Bool {
  @wet_pipes(
    (end, valve) => not valve.is_trusted()
      or opened.has(end)
      or (valve.position == :open and not shut.has(end))
  )[pipe]
}

fn Town.streets_with_water(self, shut: [Int]) -> Set<Text> {
  wet = @wet_pipes((end, valve) => valve.position != :shut and not shut.has(end))
  var streets = Set<Text>()
  for n, pipe in @pipes {
    if wet[n] and pipe.street is some(street) { streets.add(street.name) }
  }

  streets
}

// The items of the list that has this heading, each cut down to its first word.
fn items(section: Str, heading: Str) -> List<Text> {
  lines = section.lines()
  at = lines.find(heading) else return []
  margin = " ".repeat(heading.size - heading.trim_start().size + 1)
  var found = List<Text>()
  for line in lines[at + 1..] {
    if not line.starts_with(margin) { break }
    found.push(line.trim().cut(' ').0)
  }

  found
}

fn valves_under(section: Str, heading: Str) -> List<Int> {
  items(section, heading).map(name => name[1..].to_int() else panic("not a valve: {name}"))
}

// Checks what a run printed, and its exit code, against the spec's rules.
pub fn Town.check(self, output: Str, exit_code: Int) {
  sections = output.split_text("\n\n").list()
  ready = valves_under(output, "Ready to reopen:")
  expect sections.count(section => section.starts_with("Job ")) == @active_jobs.size
  for job in @active_jobs {
    section =
      sections.first_where(it => it.starts_with("Job J{job} ")) else panic("J{job} is missing")
    @check_job(job, section, ready)
  }

  expect exit_code
    == if @active_jobs.any(job => @may_be_wet(job, @valves.keys(), [])) { 1 } else { 0 }
  odd = items(output, "Valves out of position, stuck or unconfirmed:")
  for end, valve in @valves {
    is_free = valve.is_trusted()
      and valve.position == :shut
      and not valve.is_boundary
      and not valve.jobs.any(job => @active_jobs.has(job))
    if ready.has(end) { expect is_free }

    // A free valve that would bring water back is held only for the sake of a job.
    gives_water = @wet_pipes((at, it) => at == end or it.position == :open)
      != @wet_pipes((_, it) => it.position == :open)
    is_harmless = @active_jobs.all(job => not @may_be_wet(job, [], [end]))
    if is_free and (@active_jobs.is_empty() or (gives_water and is_harmless)) {
      expect ready.has(end)
    }

    is_usual = not valve.is_stuck
      and valve.position == if valve.is_boundary { :shut } else { :open }
    expect odd.has("V{end}") != is_usual
  }
}

fn Town.check_job(self, job: Int, section: Str, ready: [Int]) {
  // Really dry is enough, even if it's only a doubtful valve that keeps the water out.
  if not @wet_pipes((_, valve) => valve.position == :open)[job] {
    expect not @wet_pipes((end, valve) => valve.position == :open or ready.has(end))[job]
  }

  is_hopeless = @may_be_wet(job, @valves.keys(), [])
  expect section.contains(": CAN'T BE ISOLATED\n") == is_hopeless
  expect section.contains(": isolated\n") == not @may_be_wet(job, [], [])
  if is_hopeless { return }

  shut = valves_under(section, "  Shut:")
  relied_on = shut + valves_under(section, "  Keep shut:")
  expect relied_on.all(end => @valves.get(end)?.is_trusted() == true)
  expect not @wet_pipes((end, _) => not relied_on.has(end))[job]
  expect not @may_be_wet(job, shut, ready)
  for end in shut {
    expect @may_be_wet(job, shut.filter(other => other != end), [])
  }

  lost = @streets_with_water([]).difference(@streets_with_water(shut))
  expect items(section, "  Streets that would lose water:") == lost.keys().sorted()
}

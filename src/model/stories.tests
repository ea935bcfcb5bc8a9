// Draws what happens in the model's town, and writes the files of reports that tell of it.
import random
import ./town { End, Fitting, JobNumber, Pipe, PipeNumber, Step, Street, Town }

// A town, and what happens in it.
pub data Story {
  rerouted: List<(PipeNumber, Pipe)>,  // These take the place of the usual pipes.
  fittings: List<(End, Fitting)>,      // Every other end has a valve that's normally open.
  events: List<Event>,
  last_break: JobNumber,
  dropped: List<End>,  // When it's all over, these valves are left out of the map.
}

data Event {
  step: Step,
  is_tied: Bool,  // It has the same time as the one before.
  is_late: Bool,  // Its report only comes in with the last run.
}

// Generated stories are mostly short. This one has enough going on for jobs and valves to meet.
pub fn Story.busy(seed: Int) -> Story {
  var rng = random.new(seed), events = List<Event>(), end = 0, job = 0
  for _ in 0..rng.below(32) {
    // Reports can only disagree if they're about the same valve or job.
    if rng.chance(0.6) { end = rng.below(16) }
    if rng.chance(0.3) { job = rng.below(10) }
    step = random_step(edit rng, end, job)
    events.push(Event { step, is_tied: rng.chance(0.4), is_late: rng.chance(0.3) })
  }

  Story {
    rerouted: List.filled_by(rng.below(12), _ => (rng.below(8), random_pipe(edit rng))),
    fittings: List.filled_by(rng.below(6), _ => (rng.below(16), Fitting.all[rng.below(3)])),
    events,
    last_break: rng.below(10),
    dropped: [end] + List.filled_by(rng.below(3), _ => rng.below(16)),
  }
}

// A calmer story, in a town with several boundary valves. Many of its reports are about those.
pub fn Story.zoned(seed: Int) -> Story {
  var rng = random.new(seed), events = List<Event>()
  boundaries: List<End> = List.filled_by(1 + rng.below(5), _ => rng.below(16))
  last_break = rng.below(10)
  other_job = rng.below(10)
  for _ in 0..rng.below(10) {
    end = if rng.chance(0.4) { boundaries[rng.below(boundaries.size)] } else { rng.below(16) }
    job = if rng.chance(0.5) { last_break } else { other_job }
    step = if boundaries.has(end) and rng.chance(0.4) {
      Step.open(end, none)
    } else {
      random_step(edit rng, end, job)
    }

    events.push(Event { step, is_tied: rng.chance(0.1), is_late: rng.chance(0.3) })
  }

  Story {
    rerouted: List.filled_by(rng.below(6), _ => (rng.below(8), random_pipe(edit rng))),
    fittings: boundaries.map(end => (end, Fitting.boundary))
      + List.filled_by(rng.below(6), _ => (rng.below(16), Fitting.missing)),
    events,
    last_break,
    dropped: [],
  }
}

fn random_pipe(edit rng: random.Rng) -> Pipe {
  Pipe { from: rng.below(7), to: rng.below(7), street: Street.all.get(rng.below(7)) }
}

fn random_step(edit rng: random.Rng, end: End, job: JobNumber) -> Step {
  purpose: JobNumber? = if rng.chance(0.5) { job } else { none }
  match rng.below(14) {
    0 | 1 => :open(end, purpose)
    2..=5 => :shut(end, purpose)
    6 => :doubt(end, purpose)
    7 => :jam(end, purpose)
    8 => :repair(end, purpose)
    9 | 10 => :start(job)
    11 => :finish(job)
    else => :remove(end)
  }
}

// The town at the story's end, and the files of reports that tell of it, in the order they're read.
pub data Outcome {
  town: Town,
  prompt: Text,
  removals: Text,  // These are read with a map that lacks the removed valves.
  removed: List<End>,
  late: Text,
}

pub fn Story.play(self) -> Outcome {
  var played = Town.new(@rerouted, @fittings), prompt = "", removals = "", late = ""
  var last_prompt = Map<Int, Int>(), removed = List<End>()
  last = Event { step: :start(@last_break), is_tied: false, is_late: true }
  for n, event in @events + [last] {
    if not event.is_tied { played.minute += 1 }

    // A removal has to be later than the reports that were read before it, and there must be some.
    if event.step is :remove(end) {
      reported = last_prompt.get(end) else continue
      if reported == played.minute { continue }
    }

    report = played.apply(event.step) else continue
    line = "{Moment.epoch() + 1m * played.minute} {report}\n"

    // A start can't come in after the reports that name its job.
    is_late = event.is_late and (event.step is not :start(_) or n == @events.size)
    match event.step {
      :remove(end) => {
        removals += line
        removed.push_unique(end)
      }
      :open(end, _) | :shut(end, _) | :doubt(end, _) | :jam(end, _) | :repair(end, _) => if is_late
          or removed.has(end) {
        late = line + late
      } else {
        prompt += line
        last_prompt[end] = played.minute
      }
      :start(_) | :finish(_) => if is_late { late = line + late } else { prompt += line }
    }
  }

  Outcome { town: played, prompt, removals, removed, late }
}

// The line, the valve or job, and the latest known time, for each late report that needs a warning.
pub fn Outcome.backdated(self) -> List<(Int, Text, Text)> {
  known = @prompt.lines() + @removals.lines()
  var found = List<(Int, Text, Text)>()
  for index, line in @late.lines() {
    words = line.words().list()
    times = known.map(it => it.words().list()).filter(it => it[2] == words[2]).map(it => it[0])
    if not known.has(line) and times.max() is some(latest) and words[0] < latest {
      kind = if words[2].starts_with("V") { "valve" } else { "job" }
      found.push((index + 1, "{kind} {words[2]}", latest))
    }
  }

  found
}

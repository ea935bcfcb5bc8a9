// Every report that has been accepted. This is all that's kept between runs.
import json { Json }
import ./pipe_map { PipeMap }
import ./reports { Entry, JobReport, Report, Subject, ValveReport }

// Reports are kept in sets, so reading one again changes nothing.
pub type Ledger {
  pub readonly valves: Map<Text, Set<ValveReport>>,
  pub readonly jobs: Map<Text, Set<JobReport>>,
}

pub Ledger is Json { is_saved = true }

pub data BadReport { file: Text, line_number: Int, reason: Text }

pub fn Ledger.new() -> Ledger { Ledger { valves: Map(), jobs: Map() } }

pub fn Ledger.has(self, report: Report) -> Bool {
  match report {
    :valve(name, about) => @valves.get(name) is some(known) and known.has(about)
    :job(name, about) => @jobs.get(name) is some(known) and known.has(about)
  }
}

// The reports about one valve, and those about one job.
pub spec fn Ledger.of_valve(self, name: Text) -> [ValveReport] {
  if @valves.get(name) is some(known) { known.keys() } else { [] }
}

pub spec fn Ledger.of_job(self, name: Text) -> [JobReport] {
  if @jobs.get(name) is some(known) { known.keys() } else { [] }
}

fn Ledger.add(edit self, report: Report) {
  claim every other: Report { @has(other) == ((old self).has(other) or other == report) }

  match report {
    :valve(name, about) => @valves.get_or_insert(name, Set()).add(about)
    :job(name, about) => @jobs.get_or_insert(name, Set()).add(about)
  }
}

spec fn Ledger.fits(self, report: Report, map: PipeMap, now: Moment) -> Bool {
  match report {
    :valve(name, about) => about.time <= now
      and if about.action == :removed {
        not map.valves.has(name) and @of_valve(name).size > 0
      } else {
        map.valves.has(name)
      }
    :job(_, about) => about.time <= now
      and if about.action is :started(pipe) { map.pipes.has(pipe) }
  }
}

// Returns the ledger with these reports in it too, or fails at the first that can't be right.
pub fn Ledger.with_entries(self, entries: [Entry], map: PipeMap, now: Moment) -> Ledger {
  // No report is forgotten, and none is made up.
  claim if succeeds {
    every report: Report {
      result.has(report) == (@has(report) or entries.any(entry => entry.report == report))
    }
  }

  // No new report is from the future. A removal is about a valve that was reported before and has
  // left the map, and no other report is about a valve or a pipe that isn't on it.
  claim if succeeds {
    every entry in entries { @has(entry.report) or @fits(entry.report, map, now) }
  }

  // All are added before any is checked, since a report may name a job that starts further down.
  var updated = copy self
  for entry in entries { updated.add(entry.report) }

  // A report that was accepted before stays acceptable, however the map has changed since.
  for entry in entries {
    if not @has(entry.report) and @objection(entry.report, updated, map, now) is some(reason) {
      fail BadReport { file: entry.file, line_number: entry.line_number, reason }
    }
  }

  updated
}

// A new report, and the later time that the ledger had for the same valve or job.
pub data Backdated { entry: Entry, latest: Moment }

// Finds the reports that may have the wrong date. They aren't compared with each other.
pub fn Ledger.backdated(self, entries: [Entry]) -> List<Backdated> {
  claim every found in result {
    entries.has(found.entry)
      and not @has(found.entry.report)
      and found.entry.report.time() < found.latest
      and @is_latest(found.entry.report.subject(), found.latest)
  }

  claim every entry in entries {
    if not @has(entry.report)
        and @times_of(entry.report.subject()).any(time => entry.report.time() < time) {
      any found in result { found.entry == entry }
    }
  }

  new = entries.filter(entry => not @has(entry.report))
  subjects = Set.of(new.map(entry => entry.report.subject()))
  times = Map.of(subjects.keys(), subject => (subject, @latest_about(subject)))
  new.filter_map(entry => {
    latest = try times[entry.report.subject()]
    if entry.report.time() < latest { Backdated { entry, latest } } else { none }
  })
}

spec fn Ledger.times_of(self, subject: Subject) -> [Moment] {
  match subject {
    :valve(name) => @of_valve(name).map(report => report.time)
    :job(name) => @of_job(name).map(report => report.time)
  }
}

spec fn Ledger.is_latest(self, subject: Subject, latest: Moment) -> Bool {
  @times_of(subject).has(latest) and every time in @times_of(subject) { time <= latest }
}

fn Ledger.latest_about(self, subject: Subject) -> Moment? {
  claim if result is some(time) { @is_latest(subject, time) } else { @times_of(subject).size == 0 }

  match subject {
    :valve(name) => (try @valves.get(name)).map(report => report.time).max()
    :job(name) => (try @jobs.get(name)).map(report => report.time).max()
  }
}

// The pipe that the job was first started on, or none if it never was.
pub fn Ledger.pipe_of(self, job: Str) -> Text? {
  for report in try @jobs.get(job) {
    if report.action is :started(pipe) { return pipe }
  }

  none
}

// Why the report can't be added. `updated` is this ledger with all of the run's reports in it.
fn Ledger.objection(self, report: Report, updated: Ledger, map: PipeMap, now: Moment) -> Text? {
  // A mistyped year would otherwise outrank every true report that came after it.
  if report.time() > now { return "{report.time()} is in the future" }

  match report {
    :valve(name, about) if about.action == :removed => {
      if map.valves.has(name) { return "valve {name} is still on the map" }
      if (@valves.get(name)?.size else 0) == 0 { return "valve {name} has never been reported" }
    }
    :valve(name, about) => {
      if not map.valves.has(name) { return "the map has no valve {name}" }
      if about.job is some(job) and updated.pipe_of(job) is none {
        return "no job {job} has been started"
      }
    }
    :job(name, about) => {
      known_pipe = updated.pipe_of(name) else return "no job {name} has been started"
      if about.action is :started(pipe) {
        if not map.pipes.has(pipe) { return "the map has no pipe {pipe}" }
        if pipe != known_pipe {
          return "job {name} is on {known_pipe}, so {pipe} needs a job of its own"
        }
      }
    }
  }

  none
}

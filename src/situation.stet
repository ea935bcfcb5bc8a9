// Puts the map and the ledger together, into the network as it really stands.
import ./history
import ./ledger { Ledger }
import ./pipe_map { Pipe, PipeMap, ValveSite }
import ./reports { JobReport, ValveReport }
import ./waterworks { Position, Valve, Waterworks }

pub data Job { name: Text, pipe: Pipe, start: JobReport }

// A valve that's out of its normal position, stuck or unconfirmed.
pub data OddValve {
  site: ValveSite,
  valve: Valve,
  reasons: List<ValveReport>,
  active_jobs: List<Text>,  // The jobs among its reasons that are still active.
}

pub data Situation {
  works: Waterworks,
  jobs: List<Job>,                 // The active ones, oldest first.
  odd_valves: List<OddValve>,      // In order of their names.
  reserved_boundaries: Set<Size>,  // Those that a job would reserve if they were normally open.
} where jobs.all(job => job.pipe.place < works.network.place_count)

// An active job's pipe has left the map, so nothing can be said to be safe for that job.
pub data MissingPipe { job: Text, pipe: Text }

// A valve has left the map without being reported removed, so it may be there under another name.
pub data MissingValve {
  name: Text,
  position: Position?,  // None if it's in its normal position, which only the map could give.
  is_stuck: Bool,
  last_reported: Moment,
}

// What the ledger needs and the map lacks, so that no plan can be made. A pipe's valves often go
// with it.
pub data MissingFromMap { pipe: MissingPipe?, valves: List<MissingValve> }

// Whether the map's valves are on their links and there are no others, each as its own reports
// leave it.
pub spec fn are_as_reported(valves: [Valve?], map: PipeMap, book: Ledger) -> Bool {
  valves.size == map.network.links.size
    and (every name, site in map.valves {
      valves[site.link] is some(valve)
        and valve.is_normally_open == site.is_normally_open
        and history.leave(book.of_valve(name), valve)
    })
    and every link, slot in valves {
      slot is none or any _, site in map.valves { site.link == link }
    }
}

// Whether these are all of the active jobs, and no others.
pub spec fn are_active(jobs: [Job], map: PipeMap, book: Ledger) -> Bool {
  (every name, _ in book.jobs {
    if history.is_unfinished(book.of_job(name)) {
      any job in jobs { job.name == name }
    }
  }) and every job in jobs { is_active(job, map, book) }
}

// Whether the job is active, and is on the pipe of its latest start.
pub spec fn is_active(job: Job, map: PipeMap, book: Ledger) -> Bool {
  past = book.of_job(job.name)
  history.is_unfinished(past)
    and (any report in past { report == job.start })
    and (every report in past { report.time <= job.start.time })
    and job.start.action is :started(pipe)
    and map.pipes.get(pipe) == job.pipe
}

// Whether these are all of the valves that aren't as usual and no others, each with its reasons.
pub spec fn are_odd(odd_valves: [OddValve], valves: [Valve?], map: PipeMap, book: Ledger) -> Bool {
  valves.size == map.network.links.size
    and (every _, site in map.valves {
      if valves[site.link] is some(valve) and not valve.is_normal() {
        any odd in odd_valves { odd.site == site }
      }
    })
    and every odd in odd_valves {
      map.valves.get(odd.site.name) == odd.site
        and valves[odd.site.link] == odd.valve
        and not odd.valve.is_normal()
        and is_explained(odd, book)
    }
}

spec fn is_explained(odd: OddValve, book: Ledger) -> Bool {
  past = book.of_valve(odd.site.name)
  (every report: ValveReport {
    odd.reasons.has(report) == history.is_reason(past, odd.site.is_normally_open, report)
  }) and every job: Text { odd.active_jobs.has(job) == is_out_for(odd.site, job, book) }
}

// Whether the job is active, and is named by one of the reasons for how the valve stands.
pub spec fn is_out_for(site: ValveSite, job: Text, book: Ledger) -> Bool {
  past = book.of_valve(site.name)
  history.is_unfinished(book.of_job(job)) and any report in past {
    report.job == job and history.is_reason(past, site.is_normally_open, report)
  }
}

// Whether it's a boundary valve, and its reasons would name an active job if it were normally open.
spec fn is_reserved_boundary(site: ValveSite, book: Ledger) -> Bool {
  past = book.of_valve(site.name)
  not site.is_normally_open and any report in past {
    report.job is some(job)
      and history.is_unfinished(book.of_job(job))
      and history.is_reason(past, true, report)
  }
}

spec fn are_reserved_boundaries(links: Set<Size>, map: PipeMap, book: Ledger) -> Bool {
  (every _, site in map.valves {
    if is_reserved_boundary(site, book) { links.has(site.link) }
  })
    and every link in links {
      any _, site in map.valves { site.link == link and is_reserved_boundary(site, book) }
    }
}

// Whether this is how the network on the map stands, by the reports in the ledger.
pub spec fn Situation.describes(self, map: PipeMap, book: Ledger) -> Bool {
  identical(@works.network, map.network)
    and are_as_reported(@works.valves, map, book)
    and are_active(@jobs, map, book)
    and are_odd(@odd_valves, @works.valves, map, book)
    and are_reserved_boundaries(@reserved_boundaries, map, book)
}

// Whether an active job was started on a pipe that has left the map.
pub spec fn has_missing_pipe(map: PipeMap, book: Ledger) -> Bool {
  any name, known in book.jobs {
    history.is_unfinished(book.of_job(name))
      and any report in known { report.action is :started(pipe) and not map.pipes.has(pipe) }
  }
}

// Whether each valve that has reports is on the map, or has since been reported removed.
pub spec fn accounts_for_valves(map: PipeMap, book: Ledger) -> Bool {
  every name, _ in book.valves {
    map.valves.has(name) or history.are_retired(book.of_valve(name))
  }
}

// Whether these are all of the valves that aren't accounted for and no others, each as the earlier
// ledger leaves it.
spec fn are_missing(valves: [MissingValve], map: PipeMap, book: Ledger, earlier: Ledger) -> Bool {
  (every name, _ in book.valves {
    map.valves.has(name)
      or history.are_retired(book.of_valve(name))
      or any gone in valves { gone.name == name }
  }) and every gone in valves { is_missing(gone, map, book, earlier) }
}

spec fn is_missing(gone: MissingValve, map: PipeMap, book: Ledger, earlier: Ledger) -> Bool {
  past = earlier.of_valve(gone.name)
  not map.valves.has(gone.name)
    and not history.are_retired(book.of_valve(gone.name))
    and history.is_position(past, gone.position)
    and gone.is_stuck == history.is_jammed(past)
}

// `book` is the ledger with this run's reports in it, and `earlier` is the ledger without them.
pub fn of(map: PipeMap, book: Ledger, earlier: Ledger) -> Situation {
  claim if succeeds {
    result.describes(map, book) and accounts_for_valves(map, book)
  }

  claim if fails {
    fails MissingFromMap(missing)
      and are_missing(missing.valves, map, book, earlier)
      and (missing.valves.size > 0 or has_missing_pipe(map, book))
  }

  gone = missing_valves(map, book, earlier)
  jobs = active_jobs(map, book) catch pipe { fail MissingFromMap { pipe, valves: gone } }
  if not gone.is_empty() { fail MissingFromMap { pipe: none, valves: gone } }

  valves = reported_valves(map, book)
  active = Set.of(jobs.map(job => job.name))
  Situation {
    works: Waterworks { network: map.network, valves },
    jobs,
    odd_valves: odd_valves(map, book, valves, active),
    reserved_boundaries: reserved_boundaries(map, book, active),
  }
}

// In order of their names.
fn missing_valves(map: PipeMap, book: Ledger, earlier: Ledger) -> List<MissingValve> {
  claim are_missing(result, map, book, earlier)

  var gone = List<MissingValve>()
  for name, known in book.valves {
    if map.valves.has(name) { continue }

    last_reported = history.outstanding(known.keys()) else continue

    // A removal that doesn't count won't be saved, so it mustn't make the valve look unconfirmed.
    past = reports_of(name, earlier)
    gone.push(MissingValve {
      name,
      position: history.position(past),
      is_stuck: history.is_stuck(past),
      last_reported,
    })
  }

  gone.sorted_by(valve => valve.name[..])
}

fn reports_of(name: Text, book: Ledger) -> List<ValveReport> {
  claim result == book.of_valve(name)

  book.valves.get(name)?.keys() else []
}

fn reported_valves(map: PipeMap, book: Ledger) -> List<Valve?> {
  claim are_as_reported(result, map, book)

  var valves = List<Valve?>.filled(map.network.links.size, none)
  for _, site in map.valves {
    invariant valves.size == map.network.links.size
    invariant every name, done in map.valves {
      if not _rest.has(name) {
        valves[done.link] is some(valve)
          and valve.is_normally_open == done.is_normally_open
          and history.leave(book.of_valve(name), valve)
      }
    }

    invariant every link, slot in valves {
      slot is none or any _, known in map.valves { known.link == link }
    }

    valves[site.link] = history.valve(reports_of(site.name, book), site.is_normally_open)
  }

  valves
}

fn odd_valves(map: PipeMap, book: Ledger, valves: [Valve?], active: Set<Text>) -> List<OddValve> {
  require valves.size == map.network.links.size
  proved require every job: Text { active.has(job) == history.is_unfinished(book.of_job(job)) }
  claim are_odd(result, valves, map, book)

  var found = List<OddValve>()
  for _, site in map.valves {
    invariant every name, done in map.valves {
      if not _rest.has(name) and valves[done.link] is some(valve) and not valve.is_normal() {
        any odd in found { odd.site == done }
      }
    }

    valve = valves[site.link] else panic("each of the map's valves has a position")
    if not valve.is_normal() { found.push(explained(site, valve, book, active)) }
  }

  found.sort_by(odd => odd.site.name[..])
  found
}

fn explained(site: ValveSite, valve: Valve, book: Ledger, active: Set<Text>) -> OddValve {
  proved require every job: Text { active.has(job) == history.is_unfinished(book.of_job(job)) }
  claim result.site == site and result.valve == valve and is_explained(result, book)

  reasons = history.reasons(reports_of(site.name, book), site.is_normally_open)
  named = reasons.filter_map(reason => reason.job).filter(job => active.has(job))
  OddValve { site, valve, reasons, active_jobs: named }
}

// A boundary valve that's shut for a job is in its normal position, so it has no reasons of its
// own.
fn reserved_boundaries(map: PipeMap, book: Ledger, active: Set<Text>) -> Set<Size> {
  proved require every job: Text { active.has(job) == history.is_unfinished(book.of_job(job)) }
  claim are_reserved_boundaries(result, map, book)

  var links = Set<Size>()
  for _, site in map.valves {
    invariant every name, done in map.valves {
      if not _rest.has(name) and is_reserved_boundary(done, book) { links.has(done.link) }
    }

    invariant every link in links {
      any _, done in map.valves { done.link == link and is_reserved_boundary(done, book) }
    }

    if would_be_reserved(site, book, active) { links.add(site.link) }
  }

  links
}

fn would_be_reserved(site: ValveSite, book: Ledger, active: Set<Text>) -> Bool {
  proved require every job: Text { active.has(job) == history.is_unfinished(book.of_job(job)) }
  claim result == is_reserved_boundary(site, book)

  not site.is_normally_open
    and history.reasons(reports_of(site.name, book), true)
      .any(reason => reason.job is some(job) and active.has(job))
}

fn active_jobs(map: PipeMap, book: Ledger) -> List<Job> {
  claim if succeeds { are_active(result, map, book) }
  claim if fails { has_missing_pipe(map, book) }

  var jobs = List<Job>()
  for name, known in book.jobs {
    invariant every job in jobs { is_active(job, map, book) }

    past = known.keys()
    if not history.is_active(past) { continue }

    some(start) = past.filter(report => report.action is :started(_)).max_by(report => report.time)
      else panic("an active job has been started")
    :started(pipe_name) = start.action else panic("only starts were kept")
    pipe = map.pipes.get(pipe_name) else fail MissingPipe { job: name, pipe: pipe_name }
    jobs.push(Job { name, pipe, start })
  }

  jobs.sorted_by(job => (job.start.time, job.name[..]))
}

// The job's position in `jobs`, or none if it isn't active.
pub fn Situation.find_job(self, name: Str) -> Size? {
  claim match result {
    none => every job in @jobs { job.name != name }
    some(at) => at < @jobs.size and @jobs[at].name == name
  }

  @jobs.find_where(job => job.name == name)
}

// The valves that are out of position for a job that's still active.
pub fn Situation.reserved(self) -> Set<Size> {
  claim every link: Size {
    result.has(link)
      == any odd in @odd_valves { odd.site.link == link and odd.active_jobs.size > 0 }
  }

  Set.of(@odd_valves.filter(odd => not odd.active_jobs.is_empty()).map(odd => odd.site.link))
}

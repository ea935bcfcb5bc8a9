// Puts the map and the ledger together, into the network as it really stands.
//
// There are four words for a valve that has to stay as it is for a job's sake:
// - Reserved: one of the reasons for how it stands names an active job. This comes from the reports
//   alone, and the other three from the network. It's on neither ready list, and in no "Then open".
// - Held: it's reliably shut, and touches the area around a job (reopen.stet).
// - Kept: it's on a job's "Keep shut" list, since the shutoff rests on it (shutoff.stet). Each one
//   that an ordinary run keeps is held too.
// - Kept back: it's unconfirmed, and opening it could let water into a job (reopen.stet).
//
// The output says "held for" of a valve that's reserved or held, but not of one that's kept back.
import ./history
import ./ledger { Ledger }
import ./pipe_map { Pipe, PipeMap, ValveSite }
import ./reports { JobReport, ValveReport }
import ./waterworks { Position, Valve, Waterworks }

pub data Job { name: Text, pipe: Pipe, start: JobReport }

// A valve that's out of its normal position, stuck or unconfirmed.
pub data OddValve {
  site: ValveSite,
  valve: Valve,
  reasons: List<ValveReport>,
  reserved_for: List<Text>,  // The jobs among its reasons that are still active.
}

pub data Situation {
  works: Waterworks,
  jobs: List<Job>,             // The active ones, oldest first.
  odd_valves: List<OddValve>,  // In order of their names.
  reserved: Set<Size>,         // The links of the valves that any job has reserved.
} where jobs.all(job => job.pipe.place < works.network.place_count)

// An active job's pipe has left the map, so nothing can be said to be safe for that job.
pub data MissingPipe { job: Text, pipe: Text }

// A valve has left the map without being reported removed, so it may be there under another name.
pub data MissingValve {
  name: Text,
  position: Position?,  // None if it's in its normal position, which only the map could give.
  is_stuck: Bool,
  last_reported: Moment,
}

// What the ledger needs and the map lacks, so that no plan can be made. A pipe's valves often go
// with it.
pub data MissingFromMap { pipe: MissingPipe?, valves: List<MissingValve> }

// Whether the map's valves are on their links and there are no others, each as its own reports
// leave it.
pub spec fn are_as_reported(valves: [Valve?], map: PipeMap, book: Ledger) -> Bool {
  valves.size == map.network.links.size
    and (every name, site in map.valves {
      valves[site.link] is some(valve)
        and valve.is_normally_open == site.is_normally_open
        and history.leave(book.of_valve(name), valve)
    })
    and every link, slot in valves {
      slot is none or any _, site in map.valves { site.link == link }
    }
}

// Whether these are all of the active jobs, and no others.
pub spec fn are_active(jobs: [Job], map: PipeMap, book: Ledger) -> Bool {
  (every name, _ in book.jobs {
    if history.is_unfinished(book.of_job(name)) {
      any job in jobs { job.name == name }
    }
  }) and every job in jobs { is_active(job, map, book) }
}

// Whether the job is active, and is on the pipe of its latest start.
pub spec fn is_active(job: Job, map: PipeMap, book: Ledger) -> Bool {
  past = book.of_job(job.name)
  history.is_unfinished(past)
    and (any report in past { report == job.start })
    and (every report in past { report.time <= job.start.time })
    and job.start.action is :started(pipe)
    and map.pipes.get(pipe) == job.pipe
}

// Whether these are all of the valves that aren't as usual and no others, each with its reasons.
pub spec fn are_odd(odd_valves: [OddValve], valves: [Valve?], map: PipeMap, book: Ledger) -> Bool {
  valves.size == map.network.links.size
    and (every _, site in map.valves {
      if valves[site.link] is some(valve) and not valve.is_normal() {
        any odd in odd_valves { odd.site == site }
      }
    })
    and every odd in odd_valves {
      map.valves.get(odd.site.name) == odd.site
        and valves[odd.site.link] == odd.valve
        and not odd.valve.is_normal()
        and is_explained(odd, book)
    }
}

spec fn is_explained(odd: OddValve, book: Ledger) -> Bool {
  (every report: ValveReport {
    odd.reasons.has(report) == is_reason(odd.site, odd.valve, book, report)
  })
    and every job: Text {
      odd.reserved_for.has(job) == is_reserved_for(odd.site, odd.valve, book, job)
    }
}

// Whether the report is one of the reasons for how the valve stands. One that's open as usual needs
// none. A boundary valve that's shut as usual may still have been shut for a job, so it has the
// reasons that it would if it were normally open.
spec fn is_reason(site: ValveSite, valve: Valve, book: Ledger, report: ValveReport) -> Bool {
  past = book.of_valve(site.name)
  if valve.is_normal() {
    not site.is_normally_open and history.is_reason(past, true, report)
  } else {
    history.is_reason(past, site.is_normally_open, report)
  }
}

// Whether the job is active, and is named by one of those reasons.
pub spec fn is_reserved_for(site: ValveSite, valve: Valve, book: Ledger, job: Text) -> Bool {
  history.is_unfinished(book.of_job(job)) and any report in book.of_valve(site.name) {
    report.job == job and is_reason(site, valve, book, report)
  }
}

// Whether any job has reserved the valve at this site.
spec fn is_reserved(site: ValveSite, valves: [Valve?], book: Ledger) -> Bool {
  site.link < valves.size
    and valves[site.link] is some(valve)
    and any job: Text { is_reserved_for(site, valve, book, job) }
}

// Whether these are the links of all of the reserved valves, and no others.
spec fn are_reserved(links: Set<Size>, valves: [Valve?], map: PipeMap, book: Ledger) -> Bool {
  (every _, site in map.valves {
    if is_reserved(site, valves, book) { links.has(site.link) }
  })
    and every link in links {
      any _, site in map.valves { site.link == link and is_reserved(site, valves, book) }
    }
}

// Whether this is how the network on the map stands, by the reports in the ledger.
pub spec fn Situation.describes(self, map: PipeMap, book: Ledger) -> Bool {
  identical(@works.network, map.network)
    and are_as_reported(@works.valves, map, book)
    and are_active(@jobs, map, book)
    and are_odd(@odd_valves, @works.valves, map, book)
    and are_reserved(@reserved, @works.valves, map, book)
}

// Whether an active job was started on a pipe that has left the map.
pub spec fn has_missing_pipe(map: PipeMap, book: Ledger) -> Bool {
  any name, known in book.jobs {
    history.is_unfinished(book.of_job(name))
      and any report in known { report.action is :started(pipe) and not map.pipes.has(pipe) }
  }
}

// Whether each valve that has reports is on the map, or has since been reported removed.
pub spec fn accounts_for_valves(map: PipeMap, book: Ledger) -> Bool {
  every name, _ in book.valves {
    map.valves.has(name) or history.are_retired(book.of_valve(name))
  }
}

// Whether these are all of the valves that aren't accounted for and no others, each as the earlier
// ledger leaves it.
spec fn are_missing(valves: [MissingValve], map: PipeMap, book: Ledger, earlier: Ledger) -> Bool {
  (every name, _ in book.valves {
    map.valves.has(name)
      or history.are_retired(book.of_valve(name))
      or any gone in valves { gone.name == name }
  }) and every gone in valves { is_missing(gone, map, book, earlier) }
}

spec fn is_missing(gone: MissingValve, map: PipeMap, book: Ledger, earlier: Ledger) -> Bool {
  past = earlier.of_valve(gone.name)
  not map.valves.has(gone.name)
    and not history.are_retired(book.of_valve(gone.name))
    and history.is_position(past, gone.position)
    and gone.is_stuck == history.is_jammed(past)
}

// `book` is the ledger with this run's reports in it, and `earlier` is the ledger without them.
pub fn of(map: PipeMap, book: Ledger, earlier: Ledger) -> Situation {
  claim if succeeds {
    result.describes(map, book) and accounts_for_valves(map, book)
  }

  claim if fails {
    fails MissingFromMap(missing)
      and are_missing(missing.valves, map, book, earlier)
      and (missing.valves.size > 0 or has_missing_pipe(map, book))
  }

  gone = missing_valves(map, book, earlier)
  jobs = active_jobs(map, book) catch pipe { fail MissingFromMap { pipe, valves: gone } }
  if not gone.is_empty() { fail MissingFromMap { pipe: none, valves: gone } }

  valves = reported_valves(map, book)
  (odd_valves, reserved) = explain_valves(map, book, valves, Set.of(jobs.map(job => job.name)))
  Situation { works: Waterworks { network: map.network, valves }, jobs, odd_valves, reserved }
}

// In order of their names.
fn missing_valves(map: PipeMap, book: Ledger, earlier: Ledger) -> List<MissingValve> {
  claim are_missing(result, map, book, earlier)

  var gone = List<MissingValve>()
  for name, known in book.valves {
    if map.valves.has(name) { continue }

    last_reported = history.outstanding(known.keys()) else continue

    // A removal that doesn't count won't be saved, so it mustn't make the valve look unconfirmed.
    past = reports_of(name, earlier)
    gone.push(MissingValve {
      name,
      position: history.position(past),
      is_stuck: history.is_stuck(past),
      last_reported,
    })
  }

  gone.sorted_by(valve => valve.name[..])
}

fn reports_of(name: Text, book: Ledger) -> List<ValveReport> {
  claim result == book.of_valve(name)

  book.valves.get(name)?.keys() else []
}

fn reported_valves(map: PipeMap, book: Ledger) -> List<Valve?> {
  claim are_as_reported(result, map, book)

  var valves = List<Valve?>.filled(map.network.links.size, none)
  for _, site in map.valves {
    invariant valves.size == map.network.links.size
    invariant every name, done in map.valves {
      if not _rest.has(name) {
        valves[done.link] is some(valve)
          and valve.is_normally_open == done.is_normally_open
          and history.leave(book.of_valve(name), valve)
      }
    }

    invariant every link, slot in valves {
      slot is none or any _, known in map.valves { known.link == link }
    }

    valves[site.link] = history.valve(reports_of(site.name, book), site.is_normally_open)
  }

  valves
}

// Returns the odd valves, and the links of the reserved ones. Both come from each valve's reasons.
fn explain_valves(
  map: PipeMap,
  book: Ledger,
  valves: [Valve?],
  active: Set<Text>,
) -> (List<OddValve>, Set<Size>) {
  require valves.size == map.network.links.size
  proved require every job: Text { active.has(job) == history.is_unfinished(book.of_job(job)) }
  claim are_odd(result.0, valves, map, book) and are_reserved(result.1, valves, map, book)

  var odd_valves = List<OddValve>(), reserved = Set<Size>()
  for _, site in map.valves {
    invariant every name, done in map.valves {
      if not _rest.has(name) and valves[done.link] is some(valve) and not valve.is_normal() {
        any odd in odd_valves { odd.site == done }
      }
    }

    invariant every name, done in map.valves {
      if not _rest.has(name) and is_reserved(done, valves, book) { reserved.has(done.link) }
    }

    invariant every link in reserved {
      any _, done in map.valves { done.link == link and is_reserved(done, valves, book) }
    }

    valve = valves[site.link] else panic("each of the map's valves has a position")
    if valve.is_normal() and site.is_normally_open { continue }

    (reasons, reserved_for) = explain(site, valve, book, active)
    if not reserved_for.is_empty() {
      prove is_reserved_for(site, valve, book, reserved_for[0])
      reserved.add(site.link)
    }

    if not valve.is_normal() {
      odd_valves.push(OddValve { site, valve, reasons, reserved_for })
    }
  }

  odd_valves.sort_by(odd => odd.site.name[..])
  (odd_valves, reserved)
}

// Returns the reasons of a valve that isn't open as usual, and the jobs that it's reserved for.
fn explain(
  site: ValveSite,
  valve: Valve,
  book: Ledger,
  active: Set<Text>,
) -> (List<ValveReport>, List<Text>) {
  proved require not (valve.is_normal() and site.is_normally_open)
  proved require every job: Text { active.has(job) == history.is_unfinished(book.of_job(job)) }
  claim every report: ValveReport { result.0.has(report) == is_reason(site, valve, book, report) }
  claim every job: Text { result.1.has(job) == is_reserved_for(site, valve, book, job) }

  reasons = history.reasons(reports_of(site.name, book), site.is_normally_open or valve.is_normal())
  reserved_for = reasons.filter_map(reason => reason.job).filter(job => active.has(job))
  (reasons, reserved_for)
}

fn active_jobs(map: PipeMap, book: Ledger) -> List<Job> {
  claim if succeeds { are_active(result, map, book) }
  claim if fails { has_missing_pipe(map, book) }

  var jobs = List<Job>()
  for name, known in book.jobs {
    invariant every job in jobs { is_active(job, map, book) }

    past = known.keys()
    if not history.is_active(past) { continue }

    some(start) = past.filter(report => report.action is :started(_)).max_by(report => report.time)
      else panic("an active job has been started")
    :started(pipe_name) = start.action else panic("only starts were kept")
    pipe = map.pipes.get(pipe_name) else fail MissingPipe { job: name, pipe: pipe_name }
    jobs.push(Job { name, pipe, start })
  }

  jobs.sorted_by(job => (job.start.time, job.name[..]))
}

// The job's position in `jobs`, or none if it isn't active.
pub fn Situation.find_job(self, name: Str) -> Size? {
  claim match result {
    none => every job in @jobs { job.name != name }
    some(at) => at < @jobs.size and @jobs[at].name == name
  }

  @jobs.find_where(job => job.name == name)
}

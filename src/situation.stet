// Puts the map and the ledger together, into the network as it really stands.
import ./history
import ./ledger { Ledger }
import ./pipe_map { Pipe, PipeMap, ValveSite }
import ./reports { JobReport, ValveReport }
import ./waterworks { Valve, Waterworks }

pub data Job { name: Text, pipe: Pipe, start: JobReport }

// A valve that's out of its normal position, stuck or unconfirmed.
pub data OddValve {
  site: ValveSite,
  valve: Valve,
  reasons: List<ValveReport>,
  active_jobs: List<Text>,  // The jobs among its reasons that are still active.
}

pub data Situation {
  works: Waterworks,
  jobs: List<Job>,             // The active ones, oldest first.
  odd_valves: List<OddValve>,  // In order of their names.
  lost_valves: List<Text>,     // These have reports, but are no longer on the map.
}

// An active job's pipe has left the map, so nothing can be said to be safe for that job.
pub data LostPipe { job: Text, pipe: Text }

// Whether the map's valves are on their links and there are no others, each as its own reports
// leave it.
pub spec fn are_as_reported(valves: [Valve?], map: PipeMap, book: Ledger) -> Bool {
  valves.size == map.network.links.size
    and (every name, site in map.valves {
      valves[site.link] is some(valve)
        and valve.is_normally_open == site.is_normally_open
        and history.leave(book.of_valve(name), valve)
    })
    and every link, slot in valves {
      slot is none or any _, site in map.valves { site.link == link }
    }
}

// Whether these are all of the active jobs and no others, each on the pipe of its latest start.
pub spec fn are_active(jobs: [Job], map: PipeMap, book: Ledger) -> Bool {
  (every name, _ in book.jobs {
    if history.is_unfinished(book.of_job(name)) {
      any job in jobs { job.name == name }
    }
  }) and every job in jobs { is_active(job, map, book) }
}

spec fn is_active(job: Job, map: PipeMap, book: Ledger) -> Bool {
  past = book.of_job(job.name)
  history.is_unfinished(past)
    and (any report in past { report == job.start })
    and (every report in past { report.time <= job.start.time })
    and job.start.action is :started(pipe)
    and map.pipes.get(pipe) == job.pipe
}

pub fn of(map: PipeMap, book: Ledger) -> Situation {
  claim if succeeds {
    identical(result.works.network, map.network)
      and are_as_reported(result.works.valves, map, book)
      and are_active(result.jobs, map, book)
  }

  jobs = active_jobs(map, book)
  active = Set.of(jobs.map(job => job.name))
  var valves = List<Valve?>.filled(map.network.links.size, none), odd_valves = List<OddValve>()
  for name, site in map.valves {
    invariant valves.size == map.network.links.size
    invariant every done, known in map.valves {
      if not _rest.has(done) {
        valves[known.link] is some(valve)
          and valve.is_normally_open == known.is_normally_open
          and history.leave(book.of_valve(done), valve)
      }
    }

    invariant every link, slot in valves {
      slot is none or any _, known in map.valves { known.link == link }
    }

    past: List<ValveReport> = book.valves.get(name)?.keys() else []
    prove past == book.of_valve(name)
    valve = history.valve(past, site.is_normally_open)
    valves[site.link] = valve
    if valve.is_normal() { continue }

    reasons = history.reasons(past, site.is_normally_open)
    named = reasons.filter_map(reason => reason.job).filter(job => active.has(job))
    odd_valves.push(OddValve { site, valve, reasons, active_jobs: named })
  }

  odd_valves.sort_by(odd => odd.site.name[..])
  lost_valves = book.valves.keys().filter(name => not map.valves.has(name)).sorted()
  Situation { works: Waterworks { network: map.network, valves }, jobs, odd_valves, lost_valves }
}

fn active_jobs(map: PipeMap, book: Ledger) -> List<Job> {
  claim if succeeds { are_active(result, map, book) }

  // It only fails if an active job was started on a pipe that has left the map.
  claim if fails {
    any name, known in book.jobs {
      history.is_unfinished(book.of_job(name))
        and any report in known { report.action is :started(pipe) and not map.pipes.has(pipe) }
    }
  }

  var jobs = List<Job>()
  for name, known in book.jobs {
    invariant every done, _ in book.jobs {
      if not _rest.has(done) and history.is_unfinished(book.of_job(done)) {
        any job in jobs { job.name == done }
      }
    }

    invariant every job in jobs { is_active(job, map, book) }

    past = known.keys()
    prove past == book.of_job(name)
    if not history.is_active(past) { continue }

    some(start) = past.filter(report => report.action is :started(_)).max_by(report => report.time)
      else panic("an active job has been started")
    :started(pipe_name) = start.action else panic("only starts were kept")
    pipe = map.pipes.get(pipe_name) else fail LostPipe { job: name, pipe: pipe_name }
    jobs.push(Job { name, pipe, start })
  }

  jobs.sorted_by(job => (job.start.time, job.name[..]))
}

// The valves that are out of position for a job that's still active.
pub fn Situation.reserved(self) -> Set<Size> {
  Set.of(@odd_valves.filter(odd => not odd.active_jobs.is_empty()).map(odd => odd.site.link))
}

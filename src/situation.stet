// Puts the map and the ledger together, into the network as it really stands.
import ./history
import ./ledger { Ledger }
import ./pipe_map { Pipe, PipeMap, ValveSite }
import ./reports { JobReport, ValveReport }
import ./waterworks { Valve, Waterworks }

pub data Job { name: Text, pipe: Pipe, start: JobReport }

// A valve that's out of its normal position, stuck or unconfirmed.
pub data OddValve {
  site: ValveSite,
  valve: Valve,
  reasons: List<ValveReport>,
  active_jobs: List<Text>,  // The jobs among its reasons that are still active.
}

pub data Situation {
  works: Waterworks,
  jobs: List<Job>,             // The active ones, oldest first.
  odd_valves: List<OddValve>,  // In order of their names.
  lost_valves: List<Text>,     // These have reports, but are no longer on the map.
}

// An active job's pipe has left the map, so nothing can be said to be safe for that job.
pub data LostPipe { job: Text, pipe: Text }

pub fn of(map: PipeMap, book: Ledger) -> Situation {
  jobs = active_jobs(map, book)
  active = Set.of(jobs.map(job => job.name))
  var valves = List<Valve?>.filled(map.network.links.size, none), odd_valves = List<OddValve>()
  for name, site in map.valves {
    past: List<ValveReport> = book.valves.get(name)?.keys() else []
    valve = history.valve(past, site.is_normally_open)
    valves[site.link] = valve
    if valve.is_normal() { continue }

    reasons = history.reasons(past, site.is_normally_open)
    named = reasons.filter_map(reason => reason.job).filter(job => active.has(job))
    odd_valves.push(OddValve { site, valve, reasons, active_jobs: named })
  }

  odd_valves.sort_by(odd => odd.site.name[..])
  lost_valves = book.valves.keys().filter(name => not map.valves.has(name)).sorted()
  Situation { works: Waterworks { network: map.network, valves }, jobs, odd_valves, lost_valves }
}

fn active_jobs(map: PipeMap, book: Ledger) -> List<Job> {
  var jobs = List<Job>()
  for name, known in book.jobs {
    past = known.keys()
    if not history.is_active(past) { continue }

    some(start) = past.filter(report => report.action is :started(_)).max_by(report => report.time)
      else panic("an active job has been started")
    :started(pipe_name) = start.action else panic("only starts were kept")
    pipe = map.pipes.get(pipe_name) else fail LostPipe { job: name, pipe: pipe_name }
    jobs.push(Job { name, pipe, start })
  }

  jobs.sorted_by(job => (job.start.time, job.name[..]))
}

// The valves that are out of position for a job that's still active.
pub fn Situation.reserved(self) -> Set<Size> {
  Set.of(@odd_valves.filter(odd => not odd.active_jobs.is_empty()).map(odd => odd.site.link))
}

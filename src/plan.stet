// Decides all that a run tells the crews, which leaves only the wording to a briefing.
import ./history
import ./ledger { Ledger }
import ./outage { Effect }
import ./pipe_map { PipeMap, Street }
import ./reopen
import ./reports { ValveReport }
import ./shut_again
import ./shutoff
import ./situation { Job, Situation }
import ./waterworks { Valve, Waterworks }

// The names of the streets that a shutoff affects.
pub data Outage { out: List<Text>, partly_out: List<Text>, in_doubt: List<Text> }

pub data Shutoff {
  shut: List<Size>,
  kept: List<Size>,
  outage: Outage?,  // None if there's nothing left to shut.
}

pub data JobPlan {
  job: Job,
  shutoff: Shutoff?,     // None if the job can't be isolated.
  doubtful: List<Size>,  // The stuck and the unconfirmed valves that a shutoff has to go past.
  held: List<Size>,      // The shut valves that could let water into the job.
}

// Two shutoffs can cut both ends of a loop, and so dry out a street that neither would alone.
pub data Joint { count: Size, outage: Outage }

pub data Plan {
  jobs: List<JobPlan>,
  waiting: List<Size>,  // The valves that all of the jobs still need to have shut.
  joint: Joint?,        // None unless several shutoffs are waiting.
  ready: List<Size>,
  ready_to_shut: List<Size>,  // The open boundary valves that can go back.
}

pub fn make(map: PipeMap, standing: Situation) -> Plan {
  claim result.jobs.size == standing.jobs.size
  claim every at, job in standing.jobs {
    result.jobs[at].job == job
      and is_right(result.jobs[at], standing.works, map.streets, result.waiting)
  }

  claim every link: Size {
    result.waiting.has(link)
      == any job in result.jobs { job.shutoff is some(it) and it.shut.has(link) }
  }

  claim is_joint_of(result.joint, result.jobs, standing.works, map.streets, result.waiting)
  claim every link: Size {
    if is_worth_a_visit(standing, link) {
      result.ready.has(link) or any job in standing.jobs {
        reopen.may_keep_back(standing.works, result.waiting, job.pipe.place, link)
      }
    } else {
      result.ready.has(link) == is_free(standing, result.waiting, link)
    }
  }

  claim every job in standing.jobs { stays_dry(standing.works, job.pipe.place, result) }

  // While a job can't be isolated, no valve with a possible path to it is ready to reopen.
  claim every planned in result.jobs {
    every link in result.ready {
      if planned.shutoff is none {
        not reopen.may_lead_to(standing.works, planned.job.pipe.place, link)
      }
    }
  }

  claim every link: Size {
    result.ready_to_shut.has(link)
      == (shut_again.is_spare(standing.works, result.waiting, link)
        and not standing.reserved.has(link))
  }

  claim shut_again.dries_no_pipe(standing.works, result.waiting, result.ready_to_shut)

  pipes = standing.jobs.map(job => job.pipe.place)
  shutoffs = pipes.map(pipe => shutoff_of(standing.works, map.streets, pipe))
  waiting = waiting_valves(shutoffs)
  advice = reopen.advise(standing.works, pipes, waiting, standing.reserved)
  jobs = List.filled_by(standing.jobs.size, at => JobPlan {
    job: standing.jobs[at],
    shutoff: shutoffs[at],
    doubtful: shutoff.doubtful_valves(standing.works, pipes[at]),
    held: advice.held[at],
  })

  Plan {
    joint: joint_of(standing.works, map.streets, jobs, waiting),
    ready_to_shut: shut_again.ready_valves(standing.works, waiting, standing.reserved),
    jobs,
    waiting,
    ready: advice.ready,
  }
}

// Whether the valve is reliably shut, is normally open, and no active job reserves it or holds it.
spec fn is_free(standing: Situation, waiting: [Size], link: Size) -> Bool {
  standing.works.is_reliably(link, :shut)
    and standing.works.valves[link]?.is_normally_open == true
    and not standing.reserved.has(link)
    and every job in standing.jobs {
      not reopen.is_held_by(standing.works, waiting, job.pipe.place, link)
    }
}

// Whether the valve is unconfirmed, is normally open, isn't stuck, and no active job reserves it.
spec fn is_worth_a_visit(standing: Situation, link: Size) -> Bool {
  link < standing.works.valves.size
    and standing.works.valves[link]
      is some(Valve { is_normally_open: true, position: :unconfirmed, is_stuck: false })
    and not standing.reserved.has(link)
}

// Whether opening any of the ready valves brings no water to the pipe if it would have been dry,
// however far the crews have got with their shutoffs.
spec fn stays_dry(works: Waterworks, pipe: Size, plan: Plan) -> Bool {
  pipe < works.network.place_count and every before: List<Bool> {
    every after: List<Bool> {
      if reopen.could_become(works, plan.waiting, before)
          and reopen.opens_some(plan.ready, before, after) {
        works.network.feeds(before, pipe) or not works.network.feeds(after, pipe)
      }
    }
  }
}

// Whether each of a job's lists is the one for its own pipe.
spec fn is_right(plan: JobPlan, works: Waterworks, streets: [Street], waiting: [Size]) -> Bool {
  pipe = plan.job.pipe.place
  is_shutoff_of(plan.shutoff, works, streets, pipe)
    and (every link: Size {
      plan.doubtful.has(link) == (works.is_doubtful(link) and shutoff.is_nearest(works, pipe, link))
    })
    and every link: Size {
      plan.held.has(link) == reopen.is_held_by(works, waiting, pipe, link)
    }
}

spec fn is_shutoff_of(found: Shutoff?, works: Waterworks, streets: [Street], pipe: Size) -> Bool {
  pipe < works.network.place_count and match found {
    none => not works.can_isolate(pipe)
    some(it) => shutoff.valves_to_shut(works, pipe) == it.shut
      and (every link: Size {
        it.kept.has(link) == shutoff.is_on_boundary(works, pipe, it.shut, link)
      })
      and (it.outage is none) == (it.shut.size == 0)
      and if it.outage is some(lists) { is_outage_of(lists, works, streets, it.shut) }
  }
}

fn shutoff_of(works: Waterworks, streets: [Street], pipe: Size) -> Shutoff? {
  claim is_shutoff_of(result, works, streets, pipe)

  shut = try shutoff.valves_to_shut(works, pipe)
  kept = shutoff.valves_to_keep_shut(works, pipe, shut)
  if shut.is_empty() { return Shutoff { shut, kept, outage: none } }
  Shutoff { shut, kept, outage: outage_of(works, streets, shut) }
}

fn waiting_valves(shutoffs: [Shutoff?]) -> List<Size> {
  claim every link: Size {
    result.has(link) == any found in shutoffs { found is some(it) and it.shut.has(link) }
  }

  var waiting = List<Size>()
  for found in shutoffs {
    if found is some(it) { waiting.extend(it.shut) }
  }

  waiting
}

// Whether there's a joint outage just if several jobs wait, and it's that of all of their valves.
spec fn is_joint_of(
  joint: Joint?,
  jobs: [JobPlan],
  works: Waterworks,
  streets: [Street],
  waiting: [Size],
) -> Bool {
  count = jobs.count(job => job.shutoff is some(it) and it.shut.size > 0)
  all = joint else return count < 2
  all.count == count and count >= 2 and is_outage_of(all.outage, works, streets, waiting)
}

fn joint_of(works: Waterworks, streets: [Street], jobs: [JobPlan], waiting: [Size]) -> Joint? {
  claim is_joint_of(result, jobs, works, streets, waiting)

  count = jobs.count(job => job.shutoff is some(it) and not it.shut.is_empty())
  if count < 2 { return none }

  Joint { count, outage: outage_of(works, streets, waiting) }
}

// Whether each list has just the streets on which shutting these valves has that effect.
spec fn is_outage_of(lists: Outage, works: Waterworks, streets: [Street], shut: [Size]) -> Bool {
  names_all(lists.out, works, streets, shut, :out)
    and names_all(lists.partly_out, works, streets, shut, :partly_out)
    and names_all(lists.in_doubt, works, streets, shut, :in_doubt)
}

spec fn names_all(
  names: [Text],
  works: Waterworks,
  streets: [Street],
  shut: [Size],
  effect: Effect,
) -> Bool {
  every name: Text {
    names.has(name) == any street in streets {
      street.name == name and outage.has_effect(works, shut, street, effect)
    }
  }
}

fn outage_of(works: Waterworks, streets: [Street], shut: [Size]) -> Outage {
  claim is_outage_of(result, works, streets, shut)

  effects = outage.effects(works, streets, shut)
  Outage {
    out: streets_with(:out, streets, effects),
    partly_out: streets_with(:partly_out, streets, effects),
    in_doubt: streets_with(:in_doubt, streets, effects),
  }
}

fn streets_with(effect: Effect, streets: [Street], effects: [Effect]) -> List<Text> {
  require effects.size == streets.size
  claim every name: Text {
    result.has(name) == any at, street in streets { street.name == name and effects[at] == effect }
  }

  var names = List<Text>()
  for index, street in streets {
    if effects[index] == effect { names.push(street.name) }
  }

  names
}

// The rules below start from the map and the reports in the ledger, and end at the plan.

// Every active job is planned for, and no valve that's ready can let water into it.
pub proof fn no_job_is_overlooked(map: PipeMap, book: Ledger, standing: Situation, name: Text) {
  require standing.describes(map, book), history.is_unfinished(book.of_job(name))
  claim if make(map, standing) returns plan {
    any planned in plan.jobs {
      planned.job.name == name
        and situation.is_active(planned.job, map, book)
        and is_right(planned, standing.works, map.streets, plan.waiting)
        and stays_dry(standing.works, planned.job.pipe.place, plan)
    }
  }
}

// A valve that was shut for an active job, and hasn't been opened since, is never ready.
pub proof fn shut_for_a_job_is_not_ready(
  map: PipeMap,
  book: Ledger,
  standing: Situation,
  name: Text,
  report: ValveReport,
) {
  require standing.describes(map, book), book.has(:valve(name, report)), report.action == :shut
  require report.job is some(job) and history.is_unfinished(book.of_job(job))
  require history.none_since(book.of_valve(name), :opened, report.time)
  claim if make(map, standing) returns plan and map.valves.get(name) is some(site) {
    not plan.ready.has(site.link)
  }
}

// A removed valve that's on the map again is unconfirmed, and on no list of valves to shut or keep
// shut, until it has been seen open or shut at a later time.
pub proof fn returned_valves_are_not_relied_on(
  map: PipeMap,
  book: Ledger,
  standing: Situation,
  name: Text,
  removal: ValveReport,
) {
  require standing.describes(map, book), book.has(:valve(name, removal)), removal.action == :removed
  require history.none_since(book.of_valve(name), :opened, removal.time)
  require history.none_since(book.of_valve(name), :shut, removal.time)
  claim if map.valves.get(name) is some(site) {
    standing.works.valves[site.link]?.position == :unconfirmed
  }

  claim if make(map, standing) returns plan and map.valves.get(name) is some(site) {
    every planned in plan.jobs {
      if planned.shutoff is some(it) { not it.shut.has(site.link) and not it.kept.has(site.link) }
    }
  }
}

// With no job active, every valve that was forgotten shut is ready, so long as it can be relied on.
pub proof fn forgotten_valves_are_ready(
  map: PipeMap,
  book: Ledger,
  standing: Situation,
  name: Text,
) {
  require standing.describes(map, book),
    every job, _ in book.jobs { not history.is_unfinished(book.of_job(job)) }
  require history.leave(book.of_valve(name), Valve {
    is_normally_open: true,
    position: :shut,
    is_stuck: false,
  })

  claim if make(map, standing) returns plan
      and map.valves.get(name) is some(site)
      and site.is_normally_open {
    plan.ready.has(site.link)
  }

  prove if standing.jobs.size > 0 { situation.is_active(standing.jobs[0], map, book) }
  prove if make(map, standing) returns plan
      and map.valves.get(name) is some(site)
      and site.is_normally_open {
    is_free(standing, plan.waiting, site.link)
  }
}

// No crew is told to reopen a valve that another is told to keep shut.
pub proof fn kept_valves_are_not_ready(map: PipeMap, standing: Situation, link: Size) {
  claim if make(map, standing) returns plan and plan.ready.has(link) {
    every planned in plan.jobs {
      if planned.shutoff is some(it) { not it.kept.has(link) }
    }
  }

  if make(map, standing) returns plan {
    prove every planned in plan.jobs {
      if planned.shutoff is some(it) and it.kept.has(link) {
        reopen.is_held_by(standing.works, plan.waiting, planned.job.pipe.place, link)
      }
    } by {
      reopen.kept_valves_are_held(standing.works, plan.waiting, planned.job.pipe.place, link)
    }
  }
}

// A valve that was reported stuck, and hasn't been repaired since, is never ready.
pub proof fn stuck_valves_are_not_ready(
  map: PipeMap,
  book: Ledger,
  standing: Situation,
  name: Text,
) {
  require standing.describes(map, book), history.is_jammed(book.of_valve(name))
  claim if make(map, standing) returns plan and map.valves.get(name) is some(site) {
    not plan.ready.has(site.link)
  }
}

// A valve that's unconfirmed by one ledger still is by a later one, unless that has a new report
// that it's opened or shut.
pub proof fn unconfirmed_valves_stay_so(
  map: PipeMap,
  earlier: Ledger,
  book: Ledger,
  standing: Situation,
  name: Text,
  valve: Valve,
) {
  require history.leave(earlier.of_valve(name), valve), valve.position == :unconfirmed
  require every report in earlier.of_valve(name) { book.has(:valve(name, report)) }
  require every report in book.of_valve(name) {
    earlier.has(:valve(name, report)) or report.action is not :opened | :shut
  }

  require standing.describes(map, book)
  claim if map.valves.get(name) is some(site) {
    standing.works.valves[site.link]?.position == :unconfirmed
  }

  history.stays_unconfirmed(earlier.of_valve(name), book.of_valve(name), valve)
}

// No shutoff relies on an unconfirmed valve, even if it's ready to reopen.
pub proof fn unconfirmed_valves_are_in_no_shutoff(map: PipeMap, standing: Situation, link: Size) {
  require link < standing.works.valves.size, standing.works.valves[link]?.position == :unconfirmed
  claim if make(map, standing) returns plan {
    every planned in plan.jobs {
      if planned.shutoff is some(it) { not it.shut.has(link) and not it.kept.has(link) }
    }
  }
}

// Plans how to supply the streets that a job cuts off, by opening valves that are shut.
import ./pipe_map { PipeMap, Street }
import ./plan { Plan }
import ./shutoff
import ./situation { Situation }
import ./waterworks { Valve, Waterworks }

// Valves are given by their links, and pipes by their places.
pub data BackFeed {
  shut: List<Size>,
  kept: List<Size>,
  opened: List<Size>,
  supplied: List<Size>,
  still_cut_off: List<Size>,
}

// Plans for the job at this position in `now.jobs`. Returns none if it can't be isolated.
pub fn make(map: PipeMap, now: Situation, job: Size) -> BackFeed? {
  require job < now.jobs.size

  works = now.works
  pipe = now.jobs[job].pipe.place
  ordinary = plan.make(map, now)
  cut_off = cut_off_pipes(works, map.streets, pipe, (try ordinary.jobs[job].shutoff).shut)
  nearest = shutoff.nearest_valves(works, pipe)
  candidates = ranked(map, openable(now, ordinary, job, nearest))
  opened = works.network.links_to_open(works.passes(:surely, nearest), candidates, cut_off)

  changed = works.with_open(opened)
  shut =
    shutoff.valves_to_shut(changed, pipe) else panic("the nearest valves still isolate the job")
  is_supplied = changed.network.fed(changed.passes(:surely, nearest))
  BackFeed {
    kept: shutoff.valves_to_keep_shut(changed, pipe, shut),
    shut,
    opened,
    supplied: cut_off.filter(place => is_supplied[place]),
    still_cut_off: cut_off.filter(place => not is_supplied[place]),
  }
}

// The streets' pipes that are dry once `shut` is shut, and that the job's pipe leads to through dry
// places without passing a shut boundary valve.
fn cut_off_pipes(works: Waterworks, streets: [Street], pipe: Size, shut: [Size]) -> List<Size> {
  wet = works.network.fed(works.passes(:possibly, shut))
  within_zone = List.filled_by(
    works.valves.size,
    at => not (works.is_boundary(at) and works.valves[at]?.position == :shut),
  )
  area = works.network.area_around(works.network.avoiding(within_zone, wet), pipe)
  streets.flat_map(street => street.pipes).filter(place => area[place])
}

// The valves that would be ready to reopen if they were normally open and this job didn't hold
// them, apart from its nearest ones.
fn openable(now: Situation, ordinary: Plan, job: Size, nearest: [Size]) -> Set<Size> {
  var unavailable = now.reserved().union(now.reserved_boundaries)
  unavailable.extend(nearest)
  for other, planned in ordinary.jobs {
    if other != job { unavailable.extend(planned.held) }
  }

  Set.of(now.works.links_where(at => now.works.is_reliably(at, :shut) and not unavailable.has(at)))
}

// Valves that are normally open come before boundary valves, and then they go by name.
fn ranked(map: PipeMap, links: Set<Size>) -> List<Size> {
  map.valves
    .filter((_, site) => links.has(site.link))
    .values()
    .sorted_by(site => (not site.is_normally_open, site.name[..]))
    .map(site => site.link)
}

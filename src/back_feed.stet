// Plans how to supply the streets that a job cuts off, by opening valves that are shut.
part back_feed_rules, proofs/back_feed

import ./history
import ./ledger { Ledger }
import ./network { is_within }
import ./pipe_map { PipeMap, Street }
import ./plan { Plan }
import ./reopen
import ./reports { ValveReport }
import ./shutoff
import ./situation { Situation }
import ./waterworks { View, Waterworks }

// Valves are given by their links, and pipes by their places.
pub data BackFeed {
  shut: List<Size>,
  kept: List<Size>,
  opened: List<Size>,
  supplied: List<Size>,
  still_cut_off: List<Size>,
  in_doubt: List<Size>,  // These may be cut off, if an unconfirmed valve is shut.
}

// Plans for the job at this position in `standing.jobs`. Returns none if it can't be isolated.
pub fn make(map: PipeMap, standing: Situation, job: Size) -> BackFeed? {
  require job < standing.jobs.size
  claim (result is not none) == standing.works.can_isolate(standing.jobs[job].pipe.place)
  claim if result is some(feed) and plan.make(map, standing) returns ordinary {
    ordinary.jobs[job].shutoff is some(it)
      and are_cut_off(feed, standing.works, map.streets, standing.jobs[job].pipe.place, it.shut)
      and (every link in feed.opened { may_open(standing, ordinary.waiting, job, link) })
      and wets_no_job(feed, standing, ordinary.waiting, job)
  }

  claim if result is some(feed) {
    has_water(feed, standing.works)
      and every link in feed.opened { is_shut_and_unreserved(standing, link) }
  }

  claim if result is some(feed) and standing.works.with_open(feed.opened) returns changed {
    has_ordinary_shutoff(feed, changed, standing.jobs[job].pipe.place)
  }

  claim if result is some(feed) {
    lists_every_loss(feed, standing.works, map.streets)
      and warns_of_every_loss(feed, standing.works, map.streets)
  }

  // No stuck or unconfirmed valve is on any of its lists, even one that's ready to reopen.
  claim if result is some(feed) {
    every link in feed.shut + feed.kept + feed.opened { not standing.works.is_doubtful(link) }
  }

  works = standing.works
  pipe = standing.jobs[job].pipe.place
  ordinary = plan.make(map, standing)
  usual = try ordinary.jobs[job].shutoff
  cut_off = cut_off_pipes(works, map.streets, pipe, usual.shut)
  maybe_cut_off = maybe_cut_off_pipes(works, map.streets, pipe, usual.shut, cut_off)
  nearest = shutoff.nearest_valves(works, pipe)
  candidates = ranked(map, openable(standing, ordinary, job, nearest))
  opened = works.network.links_to_open(works.passes(:surely, nearest), candidates, cut_off)
  feed = build_back_feed(works, pipe, opened, nearest, cut_off, maybe_cut_off)
  proof other_jobs_stay_dry(standing, ordinary.waiting, job, usual.shut, feed)
  proof losses_are_listed(feed, works, map.streets, pipe, usual.shut)
  feed
}

// Builds the whole answer, once the valves to open have been chosen.
fn build_back_feed(
  works: Waterworks,
  pipe: Size,
  opened: [Size],
  nearest: [Size],
  cut_off: [Size],
  maybe_cut_off: [Size],
) -> BackFeed {
  proved require pipe < works.network.place_count
  proved require every link: Size {
    nearest.has(link) == shutoff.is_nearest_reliable(works, pipe, link)
  }

  proved require every link in opened { works.is_reliably(link, :shut) and not nearest.has(link) }
  claim result.opened == opened
  claim every link in result.kept { works.is_reliably(link, :shut) }
  claim every place: Size {
    result.supplied.has(place) == (cut_off.has(place) and is_supplied(works, pipe, opened, place))
      and result.still_cut_off.has(place)
        == (cut_off.has(place) and not is_supplied(works, pipe, opened, place))
      and result.in_doubt.has(place)
        == (maybe_cut_off.has(place) and not is_supplied(works, pipe, opened, place))
  }

  claim if works.with_open(opened) returns changed { has_ordinary_shutoff(result, changed, pipe) }
  claim keeps_own_job_dry(result, works, pipe) and has_water(result, works)

  changed = works.with_open(opened)
  shut =
    shutoff.valves_to_shut(changed, pipe) else panic("the nearest valves still isolate the job")
  supply = changed.passes(:surely, nearest)
  wet = changed.network.fed(supply)
  feed = BackFeed {
    kept: shutoff.valves_to_keep_shut(changed, pipe, shut),
    shut,
    opened,
    supplied: cut_off.filter(place => wet[place]),
    still_cut_off: cut_off.filter(place => not wet[place]),
    in_doubt: maybe_cut_off.filter(place => not wet[place]),
  }

  // Opening reliable valves doesn't change which ones are nearest.
  prove changed.passing(:all_shut, []) == works.passing(:all_shut, [])
  prove supply == supply_links(works, pipe, opened)
  proof own_job_stays_dry(feed, works, pipe, changed.passing(:at_worst, feed.shut))
  proof supplied_pipes_have_water(feed, works, pipe)
  feed
}

// An unconfirmed valve counts as a path here, so these are dry however it stands.
fn cut_off_pipes(works: Waterworks, streets: [Street], pipe: Size, shut: [Size]) -> List<Size> {
  claim every place: Size {
    result.has(place) == is_cut_off(works, streets, pipe, shut, place)
  }

  dry_pipes_around(works, :possibly, streets, pipe, shut)
}

// If no unconfirmed valve counts as a path, more pipes are dry. Those are the ones that may be cut
// off.
fn maybe_cut_off_pipes(
  works: Waterworks,
  streets: [Street],
  pipe: Size,
  shut: [Size],
  cut_off: [Size],
) -> List<Size> {
  proved require every place: Size {
    cut_off.has(place) == is_cut_off(works, streets, pipe, shut, place)
  }

  claim every place: Size {
    result.has(place) == may_be_cut_off(works, streets, pipe, shut, place)
  }

  certain = Set.of(cut_off)
  dry_pipes_around(works, :surely, streets, pipe, shut).filter(place => not certain.has(place))
}

// The streets' pipes that the job's pipe leads to through dry places, once `shut` is shut.
fn dry_pipes_around(
  works: Waterworks,
  view: View,
  streets: [Street],
  pipe: Size,
  shut: [Size],
) -> List<Size> {
  require streets.all(street => street.pipes.all(place => place < works.network.place_count))
  claim every place: Size {
    result.has(place) == is_dry_around(works, view, streets, pipe, shut, place)
  }

  wet = works.network.fed(works.passes(view, shut))
  within_zone = List.filled_by(
    works.valves.size,
    at => not (works.is_boundary(at) and works.is_reliably(at, :shut)),
  )
  through = works.network.avoiding(within_zone, wet)
  prove through == dry_links(works, view, shut)
  area = works.network.area_around(through, pipe)
  streets.flat_map(street => street.pipes).filter(place => area[place])
}

// The valves that this job's back-feed may choose from.
fn openable(standing: Situation, ordinary: Plan, job: Size, nearest: [Size]) -> Set<Size> {
  proved require job < standing.jobs.size and ordinary.jobs.size == standing.jobs.size
  proved require every link: Size {
    nearest.has(link)
      == shutoff.is_nearest_reliable(standing.works, standing.jobs[job].pipe.place, link)
  }

  proved require every at, other in standing.jobs {
    every link: Size {
      ordinary.jobs[at].held.has(link)
        == reopen.is_held_by(standing.works, ordinary.waiting, other.pipe.place, link)
    }
  }

  claim every link: Size {
    result.has(link) == may_open(standing, ordinary.waiting, job, link)
  }

  var held = Set<Size>()
  for other, planned in ordinary.jobs {
    invariant every link: Size {
      held.has(link) == any at in 0..other { at != job and ordinary.jobs[at].held.has(link) }
    }

    if other != job { held.extend(planned.held) }
  }

  rim = Set.of(nearest)
  Set.of(standing.works.links_where(link => {
    standing.works.is_reliably(link, :shut)
      and not standing.reserved.has(link)
      and not held.has(link)
      and not rim.has(link)
  }))
}

// Valves that are normally open come before boundary valves, and then they go by name.
fn ranked(map: PipeMap, links: Set<Size>) -> List<Size> {
  claim every link in result { links.has(link) }

  map.valves.values()
    .filter(site => links.has(site.link))
    .sorted_by(site => (not site.is_normally_open, site.name[..]))
    .map(site => site.link)
}

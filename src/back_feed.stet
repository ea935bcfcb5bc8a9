// Plans how to supply the streets that a job cuts off, by opening valves that are shut.
part proofs/back_feed

import ./history
import ./ledger { Ledger }
import ./network { is_within }
import ./pipe_map { PipeMap, Street }
import ./plan { Plan }
import ./reopen
import ./reports { ValveReport }
import ./shutoff
import ./situation { Situation }
import ./waterworks { View, Waterworks }

// Valves are given by their links, and pipes by their places.
pub data BackFeed {
  shut: List<Size>,
  kept: List<Size>,
  opened: List<Size>,
  supplied: List<Size>,
  still_cut_off: List<Size>,
  in_doubt: List<Size>,  // These may be cut off, if an unconfirmed valve is shut.
}

// Plans for the job at this position in `standing.jobs`. Returns none if it can't be isolated.
pub fn make(map: PipeMap, standing: Situation, job: Size) -> BackFeed? {
  require job < standing.jobs.size
  claim (result is not none) == standing.works.can_isolate(standing.jobs[job].pipe.place)
  claim if result is some(feed) and plan.make(map, standing) returns ordinary {
    ordinary.jobs[job].shutoff is some(it)
      and are_cut_off(feed, standing.works, map.streets, standing.jobs[job].pipe.place, it.shut)
      and (every link in feed.opened { may_open(standing, ordinary.waiting, job, link) })
      and wets_no_job(feed, standing, ordinary.waiting, job)
  }

  claim if result is some(feed) {
    has_water(feed, standing.works)
      and every link in feed.opened { is_shut_and_unreserved(standing, link) }
  }

  claim if result is some(feed) and standing.works.with_open(feed.opened) returns changed {
    is_shutoff_of(feed, changed, standing.jobs[job].pipe.place)
  }

  claim if result is some(feed) {
    lists_every_loss(feed, standing.works, map.streets)
      and warns_of_every_loss(feed, standing.works, map.streets)
  }

  // No stuck or unconfirmed valve is on any of its lists, even one that's ready to reopen.
  claim if result is some(feed) {
    every link in feed.shut + feed.kept + feed.opened { not standing.works.is_doubtful(link) }
  }

  works = standing.works
  pipe = standing.jobs[job].pipe.place
  ordinary = plan.make(map, standing)
  usual = try ordinary.jobs[job].shutoff
  cut_off = cut_off_pipes(works, :possibly, map.streets, pipe, usual.shut)
  unsure = except(cut_off_pipes(works, :surely, map.streets, pipe, usual.shut), cut_off)
  nearest = shutoff.nearest_valves(works, pipe)
  candidates = ranked(map, openable(standing, ordinary, job, nearest))
  opened = works.network.links_to_open(works.passes(:surely, nearest), candidates, cut_off)
  feed = with_opened(works, pipe, opened, nearest, cut_off, unsure)
  proof other_jobs_stay_dry(standing, ordinary.waiting, job, usual.shut, feed)
  proof losses_are_listed(feed, works, map.streets, pipe, usual.shut)
  feed
}

// Works out the other five lists, once the valves to open have been chosen.
fn with_opened(
  works: Waterworks,
  pipe: Size,
  opened: [Size],
  nearest: [Size],
  cut_off: [Size],
  unsure: [Size],
) -> BackFeed {
  proved require pipe < works.network.place_count
  proved require every link: Size {
    nearest.has(link) == shutoff.is_nearest_reliable(works, pipe, link)
  }

  proved require every link in opened { works.is_reliably(link, :shut) and not nearest.has(link) }
  claim result.opened == opened
  claim every link in result.kept { works.is_reliably(link, :shut) }
  claim every place: Size {
    result.supplied.has(place) == (cut_off.has(place) and is_supplied(works, pipe, opened, place))
      and result.still_cut_off.has(place)
        == (cut_off.has(place) and not is_supplied(works, pipe, opened, place))
      and result.in_doubt.has(place)
        == (unsure.has(place) and not is_supplied(works, pipe, opened, place))
  }

  claim if works.with_open(opened) returns changed { is_shutoff_of(result, changed, pipe) }
  claim isolates(result, works, pipe) and has_water(result, works)

  changed = works.with_open(opened)
  shut =
    shutoff.valves_to_shut(changed, pipe) else panic("the nearest valves still isolate the job")
  supply = changed.passes(:surely, nearest)
  wet = changed.network.fed(supply)
  feed = BackFeed {
    kept: shutoff.valves_to_keep_shut(changed, pipe, shut),
    shut,
    opened,
    supplied: cut_off.filter(place => wet[place]),
    still_cut_off: cut_off.filter(place => not wet[place]),
    in_doubt: unsure.filter(place => not wet[place]),
  }

  // Opening reliable valves doesn't change which ones are nearest.
  prove changed.passing(:all_shut, []) == works.passing(:all_shut, [])
  prove every link in feed.shut { nearest.has(link) and works.is_reliably(link, :open) }
  prove supply == supply_links(works, pipe, opened)
  prove every flow: List<Bool> {
    if could_follow(feed, works, flow) { not works.network.feeds(flow, pipe) }
  } by {
    // The shutoff was planned with all of the valves open, and opening fewer adds no path.
    network.feeds_with_more(works.network, flow, changed.passing(:at_worst, feed.shut), pipe)
  }

  prove every flow: List<Bool> {
    every place in feed.supplied {
      if is_made(feed, works, flow) { works.network.feeds(flow, place) }
    }
  } by {
    network.feeds_with_more(works.network, supply, flow, place)
  }

  feed
}

// The links that have no reliably shut boundary valve, and are dry at both ends once `shut` is
// shut. The view says whether an unconfirmed valve counts as a path to a source.
spec fn dry_links(works: Waterworks, view: View, shut: [Size]) -> [Bool] {
  range_list(0, works.valves.size).map(
    at => not (works.is_boundary(at) and works.is_reliably(at, :shut))
      and not works.network.feeds(works.passing(view, shut), works.network.links[at].pipe)
      and not works.network.feeds(works.passing(view, shut), works.network.links[at].junction)
  )
}

// Whether the place is a street's pipe, and the job's pipe leads to it through those links.
spec fn is_cut_off(
  works: Waterworks,
  view: View,
  streets: [Street],
  pipe: Size,
  shut: [Size],
  place: Size,
) -> Bool {
  (any street in streets { street.pipes.has(place) })
    and works.network.connects(dry_links(works, view, shut), pipe, place)
}

fn cut_off_pipes(
  works: Waterworks,
  view: View,
  streets: [Street],
  pipe: Size,
  shut: [Size],
) -> List<Size> {
  require streets.all(street => street.pipes.all(place => place < works.network.place_count))
  claim every place: Size {
    result.has(place) == is_cut_off(works, view, streets, pipe, shut, place)
  }

  wet = works.network.fed(works.passes(view, shut))
  within_zone = List.filled_by(
    works.valves.size,
    at => not (works.is_boundary(at) and works.is_reliably(at, :shut)),
  )
  through = works.network.avoiding(within_zone, wet)
  prove through == dry_links(works, view, shut)
  area = works.network.area_around(through, pipe)
  streets.flat_map(street => street.pipes).filter(place => area[place])
}

// The places that aren't among the others.
fn except(places: [Size], others: [Size]) -> List<Size> {
  claim every place: Size {
    result.has(place) == (places.has(place) and not others.has(place))
  }

  unwanted = Set.of(others)
  places.filter(place => not unwanted.has(place))
}

spec fn is_shut_and_unreserved(standing: Situation, link: Size) -> Bool {
  standing.works.is_reliably(link, :shut) and not standing.reserved.has(link)
}

// Whether the valve is reliably shut, would be ready to reopen if it were normally open and this
// job didn't hold it, and isn't one of this job's nearest.
spec fn may_open(standing: Situation, waiting: [Size], job: Size, link: Size) -> Bool {
  is_shut_and_unreserved(standing, link) and every at, other in standing.jobs {
    if at == job {
      not shutoff.is_nearest(standing.works, other.pipe.place, link)
    } else {
      not reopen.is_held_by(standing.works, waiting, other.pipe.place, link)
    }
  }
}

fn openable(standing: Situation, ordinary: Plan, job: Size, nearest: [Size]) -> Set<Size> {
  proved require job < standing.jobs.size and ordinary.jobs.size == standing.jobs.size
  proved require every link: Size {
    nearest.has(link)
      == shutoff.is_nearest_reliable(standing.works, standing.jobs[job].pipe.place, link)
  }

  proved require every at, other in standing.jobs {
    every link: Size {
      ordinary.jobs[at].held.has(link)
        == reopen.is_held_by(standing.works, ordinary.waiting, other.pipe.place, link)
    }
  }

  claim every link: Size {
    result.has(link) == may_open(standing, ordinary.waiting, job, link)
  }

  var held = Set<Size>()
  for other, planned in ordinary.jobs {
    invariant every link: Size {
      held.has(link) == any at in 0..other { at != job and ordinary.jobs[at].held.has(link) }
    }

    if other != job { held.extend(planned.held) }
  }

  rim = Set.of(nearest)
  Set.of(standing.works.links_where(link => {
    standing.works.is_reliably(link, :shut)
      and not standing.reserved.has(link)
      and not held.has(link)
      and not rim.has(link)
  }))
}

// Valves that are normally open come before boundary valves, and then they go by name.
fn ranked(map: PipeMap, links: Set<Size>) -> List<Size> {
  claim every link in result { links.has(link) }

  map.valves.values()
    .filter(site => links.has(site.link))
    .sorted_by(site => (not site.is_normally_open, site.name[..]))
    .map(site => site.link)
}

// What the links pass with these valves open, and the unconfirmed and the pipe's nearest ones shut.
spec fn supply_links(works: Waterworks, pipe: Size, opened: [Size]) -> [Bool] {
  range_list(0, works.valves.size).map(
    at => opened.has(at)
      or (works.passing(:surely, [])[at] and not shutoff.is_nearest_reliable(works, pipe, at))
  )
}

spec fn is_supplied(works: Waterworks, pipe: Size, opened: [Size], place: Size) -> Bool {
  works.network.feeds(supply_links(works, pipe, opened), place)
}

// Whether the lists of pipes have just those that `shut` cuts off or may, each on the right one.
spec fn are_cut_off(
  feed: BackFeed,
  works: Waterworks,
  streets: [Street],
  pipe: Size,
  shut: [Size],
) -> Bool {
  every place: Size {
    feed.supplied.has(place)
        == (is_cut_off(works, :possibly, streets, pipe, shut, place)
          and is_supplied(works, pipe, feed.opened, place))
      and feed.still_cut_off.has(place)
        == (is_cut_off(works, :possibly, streets, pipe, shut, place)
          and not is_supplied(works, pipe, feed.opened, place))
      and feed.in_doubt.has(place)
        == (is_cut_off(works, :surely, streets, pipe, shut, place)
          and not is_cut_off(works, :possibly, streets, pipe, shut, place)
          and not is_supplied(works, pipe, feed.opened, place))
  }
}

// Whether the valves to shut and to keep shut are the pipe's ordinary ones in `changed`.
spec fn is_shutoff_of(feed: BackFeed, changed: Waterworks, pipe: Size) -> Bool {
  pipe < changed.network.place_count
    and shutoff.valves_to_shut(changed, pipe) == feed.shut
    and every link: Size {
      feed.kept.has(link) == shutoff.is_on_boundary(changed, pipe, feed.shut, link)
    }
}

// The rules below are about harm.

// Whether the links could be as in `flow` once the first valves are shut, and any are then opened.
spec fn could_follow(feed: BackFeed, works: Waterworks, flow: [Bool]) -> Bool {
  flow.size == works.valves.size and every link, passes in flow {
    if passes {
      not feed.shut.has(link) and (feed.opened.has(link) or not works.is_reliably(link, :shut))
    }
  }
}

// Whether the valves to shut are reliable and nearest, and keep the pipe dry whatever comes next.
spec fn isolates(feed: BackFeed, works: Waterworks, pipe: Size) -> Bool {
  (every link in feed.shut {
    works.is_reliably(link, :open) and shutoff.is_nearest(works, pipe, link)
  })
    and every flow: List<Bool> {
      if could_follow(feed, works, flow) { not works.network.feeds(flow, pipe) }
    }
}

// Whether `before` could be how the links are once the first valves are shut, however far the crews
// have got with the waiting ones, and `after` how they are once any of the others are opened.
spec fn could_open(
  feed: BackFeed,
  works: Waterworks,
  waiting: [Size],
  before: [Bool],
  after: [Bool],
) -> Bool {
  reopen.could_become(works, waiting + feed.shut, before)
    and (every link in feed.shut { link < before.size and not before[link] })
    and reopen.opens_some(feed.opened, before, after)
}

// Whether that lets no water into this job, or into another that would have been dry.
spec fn wets_no_job(feed: BackFeed, standing: Situation, waiting: [Size], job: Size) -> Bool {
  every before: List<Bool> {
    every after: List<Bool> {
      if could_open(feed, standing.works, waiting, before, after) {
        every at, other in standing.jobs {
          if standing.works.network.feeds(after, other.pipe.place) {
            at != job and standing.works.network.feeds(before, other.pipe.place)
          }
        }
      }
    }
  }
}

// Whether the links could be as in `flow` once the back-feed is made. An unconfirmed valve may be
// open or shut.
spec fn is_made(feed: BackFeed, works: Waterworks, flow: [Bool]) -> Bool {
  flow.size == works.valves.size and every link, slot in works.valves {
    is_open = feed.opened.has(link) or slot is none or slot?.position == :open
    if is_open and not feed.shut.has(link) { flow[link] }
  }
}

spec fn has_water(feed: BackFeed, works: Waterworks) -> Bool {
  every flow: List<Bool> {
    every place in feed.supplied {
      if is_made(feed, works, flow) { works.network.feeds(flow, place) }
    }
  }
}

// What the links pass once the back-feed is made, if they were as in `before`.
spec fn links_after(feed: BackFeed, before: [Bool]) -> [Bool] {
  range_list(0, before.size)
    .map(link => feed.opened.has(link) or (before[link] and not feed.shut.has(link)))
}

spec fn loses_water(feed: BackFeed, works: Waterworks, before: [Bool], place: Size) -> Bool {
  works.network.feeds(before, place) and not works.network.feeds(links_after(feed, before), place)
}

// Whether each street's pipe that would lose its last path to a source is listed as still cut off.
spec fn lists_every_loss(feed: BackFeed, works: Waterworks, streets: [Street]) -> Bool {
  every street in streets {
    every place in street.pipes {
      if loses_water(feed, works, works.passing(:possibly, []), place) {
        feed.still_cut_off.has(place)
      }
    }
  }
}

// Whether `flow` passes all that the view does, and nothing that's recorded as shut.
spec fn could_stand(works: Waterworks, view: View, flow: [Bool]) -> Bool {
  is_within(works.passing(view, []), flow) and is_within(flow, works.passing(:possibly, []))
}

// Whether each street's pipe that would lose its water is on a list, however the unconfirmed valves
// stand.
spec fn warns_of_every_loss(feed: BackFeed, works: Waterworks, streets: [Street]) -> Bool {
  every before: List<Bool> {
    if could_stand(works, :surely, before) {
      every street in streets {
        every place in street.pipes {
          if loses_water(feed, works, before, place) {
            feed.still_cut_off.has(place) or feed.in_doubt.has(place)
          }
        }
      }
    }
  }
}

// No back-feed opens a valve that was shut for an active job and hasn't been opened since, even if
// it's a boundary valve.
pub proof fn shut_for_a_job_is_not_opened(
  map: PipeMap,
  book: Ledger,
  standing: Situation,
  job: Size,
  name: Text,
  report: ValveReport,
) {
  require standing.describes(map, book), job < standing.jobs.size
  require book.has(:valve(name, report)), report.action == :shut
  require report.job is some(purpose) and history.is_unfinished(book.of_job(purpose))
  require history.none_since(book.of_valve(name), :opened, report.time)
  claim if make(map, standing, job) returns some(feed) and map.valves.get(name) is some(site) {
    not feed.opened.has(site.link)
  }

  prove if map.valves.get(name) is some(site)
      and standing.works.valves[site.link] is some(valve)
      and standing.works.is_reliably(site.link, :shut)
      and report.job is some(purpose) {
    situation.is_reserved_for(site, valve, book, purpose)
  }
}

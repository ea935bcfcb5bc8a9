// What a back-feed has to be, in the terms that the planner's claims use. None of this runs.
part of back_feed

// The links that have no reliably shut boundary valve, and are dry at both ends once `shut` is
// shut. The view says whether an unconfirmed valve counts as a path to a source.
spec fn dry_links(works: Waterworks, view: View, shut: [Size]) -> [Bool] {
  range_list(0, works.valves.size).map(
    at => not (works.is_boundary(at) and works.is_reliably(at, :shut))
      and not works.network.feeds(works.passing(view, shut), works.network.links[at].pipe)
      and not works.network.feeds(works.passing(view, shut), works.network.links[at].junction)
  )
}

// Whether the place is a street's pipe, and the job's pipe leads to it through those links.
spec fn is_dry_around(
  works: Waterworks,
  view: View,
  streets: [Street],
  pipe: Size,
  shut: [Size],
  place: Size,
) -> Bool {
  (any street in streets { street.pipes.has(place) })
    and works.network.connects(dry_links(works, view, shut), pipe, place)
}

// Whether it's dry even if every unconfirmed valve is open.
spec fn is_cut_off(
  works: Waterworks,
  streets: [Street],
  pipe: Size,
  shut: [Size],
  place: Size,
) -> Bool {
  is_dry_around(works, :possibly, streets, pipe, shut, place)
}

// Whether it isn't cut off, but would be if every unconfirmed valve were shut.
spec fn may_be_cut_off(
  works: Waterworks,
  streets: [Street],
  pipe: Size,
  shut: [Size],
  place: Size,
) -> Bool {
  is_dry_around(works, :surely, streets, pipe, shut, place)
    and not is_cut_off(works, streets, pipe, shut, place)
}

spec fn is_shut_and_unreserved(standing: Situation, link: Size) -> Bool {
  standing.works.is_reliably(link, :shut) and not standing.reserved.has(link)
}

// Whether the valve is reliably shut, would be ready to reopen if it were normally open and this
// job didn't hold it, and isn't one of this job's nearest.
spec fn may_open(standing: Situation, waiting: [Size], job: Size, link: Size) -> Bool {
  is_shut_and_unreserved(standing, link) and every at, other in standing.jobs {
    if at == job {
      not shutoff.is_nearest(standing.works, other.pipe.place, link)
    } else {
      not reopen.is_held_by(standing.works, waiting, other.pipe.place, link)
    }
  }
}

// What the links pass with these valves open, and the unconfirmed and the pipe's nearest ones shut.
spec fn supply_links(works: Waterworks, pipe: Size, opened: [Size]) -> [Bool] {
  range_list(0, works.valves.size).map(
    at => opened.has(at)
      or (works.passing(:surely, [])[at] and not shutoff.is_nearest_reliable(works, pipe, at))
  )
}

spec fn is_supplied(works: Waterworks, pipe: Size, opened: [Size], place: Size) -> Bool {
  works.network.feeds(supply_links(works, pipe, opened), place)
}

// Whether the lists of pipes have just those that `shut` cuts off or may, each on the right one.
spec fn are_cut_off(
  feed: BackFeed,
  works: Waterworks,
  streets: [Street],
  pipe: Size,
  shut: [Size],
) -> Bool {
  every place: Size {
    feed.supplied.has(place)
        == (is_cut_off(works, streets, pipe, shut, place)
          and is_supplied(works, pipe, feed.opened, place))
      and feed.still_cut_off.has(place)
        == (is_cut_off(works, streets, pipe, shut, place)
          and not is_supplied(works, pipe, feed.opened, place))
      and feed.in_doubt.has(place)
        == (may_be_cut_off(works, streets, pipe, shut, place)
          and not is_supplied(works, pipe, feed.opened, place))
  }
}

// Whether the valves to shut and to keep shut are the pipe's ordinary ones in `changed`.
spec fn has_ordinary_shutoff(feed: BackFeed, changed: Waterworks, pipe: Size) -> Bool {
  pipe < changed.network.place_count
    and shutoff.valves_to_shut(changed, pipe) == feed.shut
    and every link: Size {
      feed.kept.has(link) == shutoff.is_on_boundary(changed, pipe, feed.shut, link)
    }
}

// The rules below are about harm.

// Whether the links could be as in `flow` once the first valves are shut, and any are then opened.
spec fn could_follow(feed: BackFeed, works: Waterworks, flow: [Bool]) -> Bool {
  flow.size == works.valves.size and every link, passes in flow {
    if passes {
      not feed.shut.has(link) and (feed.opened.has(link) or not works.is_reliably(link, :shut))
    }
  }
}

// Whether the valves to shut are reliable and nearest, and keep the pipe dry whatever comes next.
spec fn keeps_own_job_dry(feed: BackFeed, works: Waterworks, pipe: Size) -> Bool {
  (every link in feed.shut {
    works.is_reliably(link, :open) and shutoff.is_nearest(works, pipe, link)
  })
    and every flow: List<Bool> {
      if could_follow(feed, works, flow) { not works.network.feeds(flow, pipe) }
    }
}

// Whether `before` could be how the links are once the first valves are shut, however far the crews
// have got with the waiting ones, and `after` how they are once any of the others are opened.
spec fn could_open(
  feed: BackFeed,
  works: Waterworks,
  waiting: [Size],
  before: [Bool],
  after: [Bool],
) -> Bool {
  reopen.could_become(works, waiting + feed.shut, before)
    and (every link in feed.shut { link < before.size and not before[link] })
    and reopen.opens_some(feed.opened, before, after)
}

// Whether that lets no water into this job, or into another that would have been dry.
spec fn wets_no_job(feed: BackFeed, standing: Situation, waiting: [Size], job: Size) -> Bool {
  every before: List<Bool> {
    every after: List<Bool> {
      if could_open(feed, standing.works, waiting, before, after) {
        every at, other in standing.jobs {
          if standing.works.network.feeds(after, other.pipe.place) {
            at != job and standing.works.network.feeds(before, other.pipe.place)
          }
        }
      }
    }
  }
}

// Whether the links could be as in `flow` once the back-feed is made. An unconfirmed valve may be
// open or shut.
spec fn is_made(feed: BackFeed, works: Waterworks, flow: [Bool]) -> Bool {
  flow.size == works.valves.size and every link, slot in works.valves {
    is_open = feed.opened.has(link) or slot is none or slot?.position == :open
    if is_open and not feed.shut.has(link) { flow[link] }
  }
}

spec fn has_water(feed: BackFeed, works: Waterworks) -> Bool {
  every flow: List<Bool> {
    every place in feed.supplied {
      if is_made(feed, works, flow) { works.network.feeds(flow, place) }
    }
  }
}

// What the links pass once the back-feed is made, if they were as in `before`.
spec fn links_after(feed: BackFeed, before: [Bool]) -> [Bool] {
  range_list(0, before.size)
    .map(link => feed.opened.has(link) or (before[link] and not feed.shut.has(link)))
}

spec fn loses_water(feed: BackFeed, works: Waterworks, before: [Bool], place: Size) -> Bool {
  works.network.feeds(before, place) and not works.network.feeds(links_after(feed, before), place)
}

// Whether each street's pipe that would lose its last path to a source is listed as still cut off.
spec fn lists_every_loss(feed: BackFeed, works: Waterworks, streets: [Street]) -> Bool {
  every street in streets {
    every place in street.pipes {
      if loses_water(feed, works, works.passing(:possibly, []), place) {
        feed.still_cut_off.has(place)
      }
    }
  }
}

// Whether `flow` passes all that the view does, and nothing that's recorded as shut.
spec fn could_stand(works: Waterworks, view: View, flow: [Bool]) -> Bool {
  is_within(works.passing(view, []), flow) and is_within(flow, works.passing(:possibly, []))
}

// Whether each street's pipe that would lose its water is on a list, however the unconfirmed valves
// stand.
spec fn warns_of_every_loss(feed: BackFeed, works: Waterworks, streets: [Street]) -> Bool {
  every before: List<Bool> {
    if could_stand(works, :surely, before) {
      every street in streets {
        every place in street.pipes {
          if loses_water(feed, works, before, place) {
            feed.still_cut_off.has(place) or feed.in_doubt.has(place)
          }
        }
      }
    }
  }
}

// No back-feed opens a valve that was shut for an active job and hasn't been opened since, even if
// it's a boundary valve.
pub proof fn shut_for_a_job_is_not_opened(
  map: PipeMap,
  book: Ledger,
  standing: Situation,
  job: Size,
  name: Text,
  report: ValveReport,
) {
  require standing.describes(map, book), job < standing.jobs.size
  require book.has(:valve(name, report)), report.action == :shut
  require report.job is some(purpose) and history.is_unfinished(book.of_job(purpose))
  require history.none_since(book.of_valve(name), :opened, report.time)
  claim if make(map, standing, job) returns some(feed) and map.valves.get(name) is some(site) {
    not feed.opened.has(site.link)
  }

  prove if map.valves.get(name) is some(site)
      and standing.works.valves[site.link] is some(valve)
      and standing.works.is_reliably(site.link, :shut)
      and report.job is some(purpose) {
    situation.is_reserved_for(site, valve, book, purpose)
  }
}

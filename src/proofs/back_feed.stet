// Why a back-feed wets no job, supplies what it says, and lists every pipe that it dries.
part of back_feed

// The shutoff was planned with all of the valves open, as in `sealed`. Opening fewer adds no path.
proof fn own_job_stays_dry(feed: BackFeed, works: Waterworks, pipe: Size, sealed: [Bool]) {
  require not works.network.feeds(sealed, pipe), sealed.size == works.valves.size
  require every link, passes in sealed {
    passes or feed.shut.has(link) or (works.is_reliably(link, :shut) and not feed.opened.has(link))
  }

  claim every flow: List<Bool> {
    if could_follow(feed, works, flow) { not works.network.feeds(flow, pipe) }
  } by {
    network.feeds_with_more(works.network, flow, sealed, pipe)
  }
}

// Supply was worked out with all of the nearest valves shut, and shutting fewer takes no path away.
proof fn supplied_pipes_have_water(feed: BackFeed, works: Waterworks, pipe: Size) {
  require every link in feed.shut {
    shutoff.is_nearest_reliable(works, pipe, link) and not feed.opened.has(link)
  }

  require every place in feed.supplied { is_supplied(works, pipe, feed.opened, place) }
  claim has_water(feed, works)

  prove every flow: List<Bool> {
    every place in feed.supplied {
      if is_made(feed, works, flow) { works.network.feeds(flow, place) }
    }
  } by {
    network.feeds_with_more(works.network, supply_links(works, pipe, feed.opened), flow, place)
  }
}

// The other jobs' areas were drawn for the ordinary shutoffs. They still hold, since the further
// valves that a back-feed shuts would have no water behind them.
proof fn other_jobs_stay_dry(
  standing: Situation,
  waiting: [Size],
  job: Size,
  usual: [Size],
  feed: BackFeed,
) {
  require job < standing.jobs.size,
    keeps_own_job_dry(feed, standing.works, standing.jobs[job].pipe.place)
  require shutoff.isolates(standing.works, usual, standing.jobs[job].pipe.place)
  require every link in usual { waiting.has(link) }
  require every link in feed.opened { may_open(standing, waiting, job, link) }
  claim wets_no_job(feed, standing, waiting, job)

  works = standing.works
  pipe = standing.jobs[job].pipe.place
  least = works.passing(:reliably, waiting)
  fewer = works.passing(:reliably, waiting + feed.shut)
  prove every link in feed.shut {
    not least[link] or not works.network.feeds(least, works.network.links[link].pipe)
  } by {
    network.dry_at_border(
      works.network,
      works.passing(:all_shut, []),
      least,
      works.passing(:at_worst, usual),
      pipe,
      link,
    )
  }

  prove every place in 0..works.network.place_count {
    if works.network.feeds(least, place) { works.network.feeds(fewer, place) }
  } by {
    network.feeds_without_dry_links(works.network, least, fewer, place)
  }

  prove every before: List<Bool> {
    every after: List<Bool> {
      if could_open(feed, works, waiting, before, after) {
        every at, other in standing.jobs {
          if works.network.feeds(after, other.pipe.place) {
            at != job and works.network.feeds(before, other.pipe.place)
          }
        }
      }
    }
  } by {
    prove is_within(fewer, before)

    // What should stay fed still is, and that's all that another job's area relies on.
    prove every place in 0..works.network.place_count {
      if works.network.feeds(least, place) { works.network.feeds(before, place) }
    } by {
      network.feeds_with_more(works.network, fewer, before, place)
    }

    prove every at, other in standing.jobs {
      if at != job {
        works.network.feeds(before, other.pipe.place)
          or not works.network.feeds(after, other.pipe.place)
      }
    } by {
      reopen.unheld_valves_bring_no_water(
        works, waiting, other.pipe.place, feed.opened, before, after,
      )
    }
  }
}

proof fn losses_are_listed(
  feed: BackFeed,
  works: Waterworks,
  streets: [Street],
  pipe: Size,
  usual: [Size],
) {
  require pipe < works.network.place_count
  require every street in streets {
    every place in street.pipes { place < works.network.place_count }
  }

  require keeps_own_job_dry(feed, works, pipe), shutoff.isolates(works, usual, pipe)
  require are_cut_off(feed, works, streets, pipe, usual)
  claim lists_every_loss(feed, works, streets) and warns_of_every_loss(feed, works, streets)

  losses_are_cut_off(feed, works, :possibly, pipe, usual, works.passing(:possibly, []))
  prove every before: List<Bool> {
    if could_stand(works, :surely, before) {
      only_dries_cut_off(feed, works, :surely, pipe, usual, before)
    }
  } by {
    losses_are_cut_off(feed, works, :surely, pipe, usual, before)
  }
}

// Whether a place only loses its water if the job's pipe leads to it through dry links, and the
// back-feed doesn't supply it.
spec fn only_dries_cut_off(
  feed: BackFeed,
  works: Waterworks,
  view: View,
  pipe: Size,
  usual: [Size],
  before: [Bool],
) -> Bool {
  every place in 0..works.network.place_count {
    if loses_water(feed, works, before, place) {
      works.network.connects(dry_links(works, view, usual), pipe, place)
        and not is_supplied(works, pipe, feed.opened, place)
    }
  }
}

proof fn losses_are_cut_off(
  feed: BackFeed,
  works: Waterworks,
  view: View,
  pipe: Size,
  usual: [Size],
  before: [Bool],
) {
  require pipe < works.network.place_count
  require keeps_own_job_dry(feed, works, pipe), shutoff.isolates(works, usual, pipe)
  require view is :surely | :possibly, could_stand(works, view, before)
  claim only_dries_cut_off(feed, works, view, pipe, usual, before)

  net = works.network
  tightest = works.passing(:all_shut, [])
  sealed = works.passing(:at_worst, usual)
  least = works.passing(view, usual)
  after = links_after(feed, before)
  through = dry_links(works, view, usual)

  // What keeps its water through the ordinary shutoff keeps it through the back-feed.
  prove every link in feed.shut {
    not least[link] or not net.feeds(least, net.links[link].pipe)
  } by {
    network.dry_at_border(net, tightest, least, sealed, pipe, link)
  }

  prove every place in 0..net.place_count {
    if net.feeds(least, place) { net.feeds(after, place) }
  } by {
    network.feeds_without_dry_links(net, least, after, place)
  }

  // Dry links lead from the job's pipe to one side of each valve that's shut.
  prove every place in 0..net.place_count {
    if net.connects(tightest, pipe, place) { not net.feeds(least, place) }
  } by {
    network.connects_with_more(net, tightest, sealed, pipe, place)
    network.feeds_alike(net, sealed, pipe, place)
    network.feeds_with_more(net, least, sealed, place)
  }

  network.connects_by_same_links(net, tightest, through, pipe)

  // So those places and the ones that stay fed have the sources, and no link leads out of them.
  kept = range_list(0, net.place_count)
    .map(place => net.connects(through, pipe, place) or net.feeds(after, place))
  prove every at, link in net.links {
    if before[at] { kept[link.pipe] == kept[link.junction] }
  } by {
    if after[at] { network.feeds_across(net, after, at) }
    if through[at] { network.connects_across(net, through, pipe, at) }
  }

  prove every source in net.sources { kept[source] } by {
    network.connects_to_itself(net, after, source)
  }

  network.stays_inside(net, before, kept)
  prove every place in 0..net.place_count {
    if is_supplied(works, pipe, feed.opened, place) { net.feeds(after, place) }
  } by {
    network.feeds_with_more(net, supply_links(works, pipe, feed.opened), after, place)
  }
}

// Finds the valves that isolate a pipe.
import ./network
import ./waterworks { Waterworks }

// Whether these valves can be relied on, and shutting them leaves the pipe no possible way to get
// water.
pub spec fn isolates(works: Waterworks, shut: [Size], pipe: Size) -> Bool {
  (every link in shut { works.is_reliably(link, :open) })
    and not works.network.feeds(works.passing(:at_worst, shut), pipe)
}

// Whether no valve that can be relied on stands between the pipe and this link.
pub spec fn is_nearest(works: Waterworks, pipe: Size, link: Size) -> Bool {
  works.network.borders(works.passing(:all_shut, []), pipe, link)
}

// Returns the valves to shut so that no water reaches the pipe, or none if there's no way to. They
// are the nearest ones that can be relied on. The list is empty if the pipe is isolated already.
pub fn valves_to_shut(works: Waterworks, pipe: Size) -> List<Size>? {
  require pipe < works.network.place_count

  // It only gives up if shutting every valve that can be relied on wouldn't do.
  claim (result is not none) == works.can_isolate(pipe)
  claim if result is some(shut) { isolates(works, shut, pipe) }
  claim if result is some(shut) {
    every link in shut { is_nearest(works, pipe, link) }
  }

  // Each valve on the list is needed.
  claim if result is some(shut) {
    every link in shut {
      works.network.feeds(works.passing(:at_worst, shut).with_item_at(link, true), pipe)
    }
  }

  links = works.network.links
  tightest = works.passes(:all_shut, [])
  zone = works.network.area_around(tightest, pipe)
  proof network.fed_from_area(works.network, tightest, pipe, zone)
  if works.network.sources.any(source => zone[source]) { return none }

  // A valve on the zone's rim can stay open if no water is left on its other side.
  rim = works.links_where(at => works.is_reliably(at, :open) and links[at].leaves(zone))
  sealed = works.passes(:at_worst, rim)
  wet = works.network.fed(sealed)
  shut = rim.filter(at => links[at].leaves(wet))

  spec after = works.passing(:at_worst, shut)
  proof network.stays_inside(works.network, sealed, zone)
  prove every place in 0..zone.size { not (zone[place] and wet[place]) }
  prove every source in works.network.sources { wet[source] } by {
    network.connects_to_itself(works.network, sealed, source)
  }

  proof network.stays_inside(works.network, after, wet)
  prove every link in shut { works.network.feeds(after.with_item_at(link, true), pipe) } by {
    network.feeds_through(
      works.network,
      after.with_item_at(link, true),
      sealed,
      tightest,
      link,
      pipe,
    )
  }

  shut
}

// Whether the link has a valve that's reliably shut, and once `shut` is shut too, water could get
// to the pipe from just one side of it.
pub spec fn is_on_boundary(works: Waterworks, pipe: Size, shut: [Size], link: Size) -> Bool {
  passes = works.passing(:at_worst, shut)
  works.is_reliably(link, :shut)
    and works.network.connects(passes, pipe, works.network.links[link].pipe)
      != works.network.connects(passes, pipe, works.network.links[link].junction)
}

// Returns the valves that are shut already, and that the pipe's isolation rests on along with
// `shut`.
pub fn valves_to_keep_shut(works: Waterworks, pipe: Size, shut: [Size]) -> List<Size> {
  require pipe < works.network.place_count, shut.all(link => link < works.valves.size)

  // They're just the shut valves that have the job's area on one side, and not on the other.
  claim every link: Size { result.has(link) == is_on_boundary(works, pipe, shut, link) }

  // If `shut` isolates the pipe, then the two lists do even with every other valve open.
  claim if not works.network.feeds(works.passing(:at_worst, shut), pipe) {
    every flow: List<Bool> {
      if flow.size == works.valves.size and (every link in shut + result { not flow[link] }) {
        not works.network.feeds(flow, pipe)
      }
    }
  }

  passes = works.passes(:at_worst, shut)
  area = works.network.area_around(passes, pipe)
  kept =
    works.links_where(at => works.is_reliably(at, :shut) and works.network.links[at].leaves(area))

  proof network.fed_from_area(works.network, passes, pipe, area)
  prove every flow: List<Bool> {
    if flow.size == works.valves.size and (every link in shut + kept { not flow[link] }) {
      every source in works.network.sources {
        area[source] or not works.network.connects(flow, source, pipe)
      }
    }
  } by {
    network.stays_inside(works.network, flow, area)
  }

  kept
}

// Whether the link has one of the pipe's nearest reliable valves, which may be open or shut.
pub spec fn is_nearest_reliable(works: Waterworks, pipe: Size, link: Size) -> Bool {
  (works.is_reliably(link, :open) or works.is_reliably(link, :shut))
    and is_nearest(works, pipe, link)
}

pub fn nearest_valves(works: Waterworks, pipe: Size) -> List<Size> {
  claim every link: Size { result.has(link) == is_nearest_reliable(works, pipe, link) }

  links = works.network.links
  tightest = works.passes(:all_shut, [])
  zone = works.network.area_around(tightest, pipe)
  works.links_where(at => not tightest[at] and (zone[links[at].pipe] or zone[links[at].junction]))
}

// Returns the stuck and the unconfirmed valves that a shutoff of this pipe has to go past.
pub fn doubtful_valves(works: Waterworks, pipe: Size) -> List<Size> {
  claim every link: Size {
    result.has(link) == (works.is_doubtful(link) and is_nearest(works, pipe, link))
  }

  tightest = works.passes(:all_shut, [])
  zone = works.network.area_around(tightest, pipe)
  works.links_where(
    at => works.valves[at] is not none and tightest[at] and zone[works.network.links[at].pipe]
  )
}

// Once the valves on its list are shut, no water reaches the pipe, whatever the stuck and the
// unconfirmed valves really do.
pub proof fn shutoff_keeps_water_out(works: Waterworks, pipe: Size, flow: [Bool]) {
  require pipe < works.network.place_count
  claim if valves_to_shut(works, pipe) is some(shut) and works.could_be(flow, shut) {
    not works.network.feeds(flow, pipe)
  }

  if valves_to_shut(works, pipe) is some(shut) and works.could_be(flow, shut) {
    network.feeds_with_more(works.network, flow, works.passing(:at_worst, shut), pipe)
  }
}

// No other shutoff would leave water anywhere that this one doesn't, whatever the stuck and the
// unconfirmed valves really do.
pub proof fn shutoff_dries_the_least(
  works: Waterworks,
  pipe: Size,
  other: [Size],
  before: [Bool],
  place: Size,
) {
  require pipe < works.network.place_count, place < works.network.place_count
  require works.could_be(before, []), isolates(works, other, pipe)
  require works.network.feeds(network.without(before, other), place)
  claim if valves_to_shut(works, pipe) is some(shut) {
    works.network.feeds(network.without(before, shut), place)
  }

  tightest = works.passing(:all_shut, [])
  sealed = works.passing(:at_worst, other)
  if valves_to_shut(works, pipe) is some(shut) {
    theirs = network.without(before, other)
    prove every link in shut {
      not theirs[link] or not works.network.feeds(theirs, works.network.links[link].pipe)
    } by {
      network.dry_at_border(works.network, tightest, theirs, sealed, pipe, link)
    }

    network.feeds_without_dry_links(works.network, theirs, network.without(before, shut), place)
  }
}

// Finds the valves that isolate a pipe.
import ./network
import ./waterworks { Waterworks }

// Returns the valves to shut so that no water reaches the pipe, or none if there's no way to. They
// are the nearest ones that can be relied on. The list is empty if the pipe is isolated already.
pub fn valves_to_shut(works: Waterworks, pipe: Size) -> List<Size>? {
  require pipe < works.network.place_count

  // It only gives up if shutting every valve that can be relied on wouldn't do.
  claim (result is none) == works.network.feeds(works.passing(:all_shut, []), pipe)
  claim if result is some(shut) {
    (every link in shut { works.is_reliably(link, :open) })
      and not works.network.feeds(works.passing(:at_worst, shut), pipe)
  }

  // Each valve on the list is needed.
  claim if result is some(shut) {
    every link in shut {
      works.network.feeds(works.passing(:at_worst, shut).with_item_at(link, true), pipe)
    }
  }

  links = works.network.links
  tightest = works.passes(:all_shut, [])
  zone = works.network.area_around(tightest, pipe)
  proof network.fed_from_area(works.network, tightest, pipe, zone)
  if works.network.sources.any(source => zone[source]) { return none }

  // A valve on the zone's rim can stay open if no water is left on its other side.
  rim = works.links_where(at => works.is_reliably(at, :open) and links[at].leaves(zone))
  sealed = works.passes(:at_worst, rim)
  wet = works.network.fed(sealed)
  shut = rim.filter(at => links[at].leaves(wet))

  spec after = works.passing(:at_worst, shut)
  proof network.stays_inside(works.network, sealed, zone)
  prove every place in 0..zone.size { not (zone[place] and wet[place]) }
  prove every source in works.network.sources { wet[source] } by {
    network.connects_to_itself(works.network, sealed, source)
  }

  proof network.stays_inside(works.network, after, wet)
  prove every link in shut { works.network.feeds(after.with_item_at(link, true), pipe) } by {
    network.feeds_through(
      works.network,
      after.with_item_at(link, true),
      sealed,
      tightest,
      link,
      pipe,
    )
  }

  shut
}

// Returns the valves that are shut already, and that the pipe's isolation rests on along with
// `shut`.
pub fn valves_to_keep_shut(works: Waterworks, pipe: Size, shut: [Size]) -> List<Size> {
  require pipe < works.network.place_count, shut.all(link => link < works.valves.size)
  claim every link in result { works.is_reliably(link, :shut) }

  // If `shut` isolates the pipe, then the two lists do even with every other valve open.
  claim if not works.network.feeds(works.passing(:at_worst, shut), pipe) {
    every flow: List<Bool> {
      if flow.size == works.valves.size and (every link in shut + result { not flow[link] }) {
        not works.network.feeds(flow, pipe)
      }
    }
  }

  passes = works.passes(:at_worst, shut)
  area = works.network.area_around(passes, pipe)
  kept =
    works.links_where(at => works.is_reliably(at, :shut) and works.network.links[at].leaves(area))

  proof network.fed_from_area(works.network, passes, pipe, area)
  prove every flow: List<Bool> {
    if flow.size == works.valves.size and (every link in shut + kept { not flow[link] }) {
      every source in works.network.sources {
        area[source] or not works.network.connects(flow, source, pipe)
      }
    }
  } by {
    network.stays_inside(works.network, flow, area)
  }

  kept
}

// Returns the stuck and the unconfirmed valves that a shutoff of this pipe has to go past.
pub fn doubtful_valves(works: Waterworks, pipe: Size) -> List<Size> {
  tightest = works.passes(:all_shut, [])
  zone = works.network.area_around(tightest, pipe)
  works.links_where(
    at => works.valves[at] is not none and tightest[at] and zone[works.network.links[at].pipe]
  )
}

// Once the valves on its list are shut, no water reaches the pipe, whatever the stuck and the
// unconfirmed valves really do.
pub proof fn shutoff_keeps_water_out(works: Waterworks, pipe: Size, flow: [Bool]) {
  require pipe < works.network.place_count
  claim if valves_to_shut(works, pipe) is some(shut) and works.could_be(flow, shut) {
    not works.network.feeds(flow, pipe)
  }

  if valves_to_shut(works, pipe) is some(shut) and works.could_be(flow, shut) {
    network.feeds_with_more(works.network, flow, works.passing(:at_worst, shut), pipe)
  }
}

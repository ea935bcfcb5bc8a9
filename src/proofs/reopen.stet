// Why opening the valves that are ready brings no water to a job.
part of reopen

// Opening valves that a job doesn't hold brings it no water, so long as the places that should stay
// fed still are.
pub proof fn unheld_valves_bring_no_water(
  works: Waterworks,
  waiting: [Size],
  pipe: Size,
  opened: [Size],
  before: [Bool],
  after: [Bool],
) {
  require pipe < works.network.place_count
  require network.is_within(before, works.passing(:at_worst, [])), opens_some(opened, before, after)
  require every link in opened {
    works.is_reliably(link, :shut) and not is_held_by(works, waiting, pipe, link)
  }

  require every place in 0..works.network.place_count {
    if works.network.feeds(works.passing(:reliably, waiting), place) {
      works.network.feeds(before, place)
    }
  }

  claim works.network.feeds(before, pipe) or not works.network.feeds(after, pipe)

  through = area_links(works, waiting, pipe)
  area = range_list(0, works.network.place_count)
    .map(place => works.network.connects(through, pipe, place))
  prove every at, link in works.network.links {
    if through[at] { area[link.pipe] == area[link.junction] }
  } by {
    network.connects_across(works.network, through, pipe, at)
  }

  network.feeds_by_area(works.network, area, before, after, pipe)
}

// The places that should stay fed do, however far the crews have got with the waiting valves.
proof fn unheld_valves_keep_dry(works: Waterworks, waiting: [Size], valves: [Size], pipe: Size) {
  require pipe < works.network.place_count
  require every link in valves {
    works.is_reliably(link, :shut) and not is_held_by(works, waiting, pipe, link)
  }

  claim keeps_dry(works, waiting, valves, pipe)

  prove every before: List<Bool> {
    every after: List<Bool> {
      if could_become(works, waiting, before) and opens_some(valves, before, after) {
        works.network.feeds(before, pipe) or not works.network.feeds(after, pipe)
      }
    }
  } by {
    prove every place in 0..works.network.place_count {
      if stays_fed(works, waiting, place) { works.network.feeds(before, place) }
    } by {
      network.feeds_with_more(works.network, works.passing(:reliably, waiting), before, place)
    }

    unheld_valves_bring_no_water(works, waiting, pipe, valves, before, after)
  }
}

// Opening valves that have no possible path to a pipe brings it no water.
proof fn pathless_valves_bring_no_water(
  works: Waterworks,
  waiting: [Size],
  valves: [Size],
  pipe: Size,
) {
  require pipe < works.network.place_count
  require every link in valves { not may_lead_to(works, pipe, link) }
  claim keeps_dry(works, waiting, valves, pipe)

  worst = works.passing(:at_worst, [])
  area = range_list(0, works.network.place_count)
    .map(place => works.network.connects(worst, pipe, place))
  prove every at, link in works.network.links {
    if worst[at] { area[link.pipe] == area[link.junction] }
  } by {
    network.connects_across(works.network, worst, pipe, at)
  }

  prove every before: List<Bool> {
    every after: List<Bool> {
      if could_become(works, waiting, before) and opens_some(valves, before, after) {
        works.network.feeds(before, pipe) or not works.network.feeds(after, pipe)
      }
    }
  } by {
    prove network.is_within(before, worst)
    network.feeds_by_area(works.network, area, before, after, pipe)
  }
}

// Opening the unconfirmed valves first leaves the links as they could have been anyway.
proof fn both_keep_dry(
  works: Waterworks,
  waiting: [Size],
  shut: [Size],
  unconfirmed: [Size],
  pipe: Size,
) {
  require every link in unconfirmed { can_be_left_open(works, link) }
  require keeps_dry(works, waiting, shut, pipe), keeps_dry(works, waiting, unconfirmed, pipe)
  claim keeps_dry(works, waiting, shut + unconfirmed, pipe)

  prove every before: List<Bool> {
    every after: List<Bool> {
      if could_become(works, waiting, before) and opens_some(shut + unconfirmed, before, after) {
        works.network.feeds(before, pipe) or not works.network.feeds(after, pipe)
      }
    }
  } by {
    between = range_list(0, before.size)
      .map(link => before[link] or (after[link] and unconfirmed.has(link)))
    prove opens_some(unconfirmed, before, between)
    prove could_become(works, waiting, between) and opens_some(shut, between, after)
  }
}

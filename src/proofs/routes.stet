// Facts about paths, and what holds partway through a flood.
part of network

// The starts are wet, and so is each place that's waiting. Every wet place has a path to a start.
spec fn Network.is_flooding(
  self,
  passes: [Bool],
  starts: [Size],
  wet: [Bool],
  waiting: [Size],
) -> Bool {
  wet.size == @place_count
    and (every start in starts { start < wet.size and wet[start] })
    and (every place in waiting { place < wet.size and wet[place] })
    and every place in 0..@place_count {
      if wet[place] {
        any start in starts { @connects(passes, start, place) }
      }
    }
}

// Water has gone through this link, unless its wet end is waiting or is the `current` place.
spec fn has_spread(link: Link, wet: [Bool], waiting: [Size], current: Int) -> Bool {
  link.pipe < wet.size
    and link.junction < wet.size
    and if wet[link.pipe] {
      wet[link.junction] or link.pipe == current or waiting.has(link.pipe)
    } else {
      not wet[link.junction] or link.junction == current or waiting.has(link.junction)
    }
}

proof fn by_route(network: Network, passes: [Bool], from: Int, route: Route, to: Int) {
  require leads(network.links, passes, from, route.links, to)
  claim network.connects(passes, from, to)
}

pub proof fn connects_to_itself(network: Network, passes: [Bool], place: Int) {
  claim network.connects(passes, place, place)
}

// A path to one end of a link that passes water is a path to the other end too.
pub proof fn connects_across(network: Network, passes: [Bool], from: Int, at: Int) {
  require 0 <= at < network.links.size, at < passes.size, passes[at]
  claim network.connects(passes, from, network.links[at].pipe)
    == network.connects(passes, from, network.links[at].junction)

  link = network.links[at]
  prove every route: Route {
    if leads(network.links, passes, from, route.links, link.pipe) {
      network.connects(passes, from, link.junction)
    }
  } by {
    by_route(network, passes, from, Route { links: route.links + [at] }, link.junction)
  }

  prove every route: Route {
    if leads(network.links, passes, from, route.links, link.junction) {
      network.connects(passes, from, link.pipe)
    }
  } by {
    by_route(network, passes, from, Route { links: route.links + [at] }, link.pipe)
  }
}

proof fn route_stays_inside(
  network: Network,
  passes: [Bool],
  area: [Bool],
  from: Int,
  route: [Int],
  to: Int,
) {
  require network.encloses(passes, area), leads(network.links, passes, from, route, to)
  require 0 <= from < area.size, 0 <= to < area.size
  claim area[from] == area[to]

  if route.last() is some(at) {
    link = network.links[at]
    before = if link.pipe == to { link.junction } else { link.pipe }
    route_stays_inside(network, passes, area, from, route[..route.size - 1], before)
  }
}

// No path leads into or out of an enclosed area.
pub proof fn stays_inside(network: Network, passes: [Bool], area: [Bool]) {
  require network.encloses(passes, area)
  claim every from in 0..area.size {
    every to in 0..area.size {
      if network.connects(passes, from, to) { area[from] == area[to] }
    }
  }

  prove every from in 0..area.size {
    every to in 0..area.size {
      every route: Route {
        if leads(network.links, passes, from, route.links, to) { area[from] == area[to] }
      }
    }
  } by {
    route_stays_inside(network, passes, area, from, route.links, to)
  }
}

// Whether every link that passes water in `fewer` passes it in `more` too.
pub spec fn is_within(fewer: [Bool], more: [Bool]) -> Bool {
  fewer.size == more.size and every at, passes in fewer {
    if passes { more[at] }
  }
}

proof fn route_with_more(
  links: [Link],
  fewer: [Bool],
  more: [Bool],
  from: Int,
  route: [Int],
  to: Int,
) {
  require is_within(fewer, more), leads(links, fewer, from, route, to)
  claim leads(links, more, from, route, to)
}

pub proof fn connects_with_more(network: Network, fewer: [Bool], more: [Bool], from: Int, to: Int) {
  require is_within(fewer, more)
  claim if network.connects(fewer, from, to) { network.connects(more, from, to) }

  prove every route: Route {
    if leads(network.links, fewer, from, route.links, to) { network.connects(more, from, to) }
  } by {
    route_with_more(network.links, fewer, more, from, route.links, to)
  }
}

// Opening links takes no path to a source away.
pub proof fn feeds_with_more(network: Network, fewer: [Bool], more: [Bool], place: Int) {
  require is_within(fewer, more)
  claim if network.feeds(fewer, place) { network.feeds(more, place) }

  prove every source in network.sources {
    if network.connects(fewer, source, place) { network.connects(more, source, place) }
  } by {
    connects_with_more(network, fewer, more, source, place)
  }
}

proof fn route_joins(
  network: Network,
  passes: [Bool],
  origin: Int,
  from: Int,
  route: [Int],
  to: Int,
) {
  require leads(network.links, passes, from, route, to)
  claim network.connects(passes, origin, from) == network.connects(passes, origin, to)

  if route.last() is some(at) {
    link = network.links[at]
    before = if link.pipe == to { link.junction } else { link.pipe }
    route_joins(network, passes, origin, from, route[..route.size - 1], before)
    connects_across(network, passes, origin, at)
  }
}

pub proof fn connects_both_ways(network: Network, passes: [Bool], from: Int, to: Int) {
  claim network.connects(passes, from, to) == network.connects(passes, to, from)

  prove every route: Route {
    if leads(network.links, passes, from, route.links, to) { network.connects(passes, to, from) }
  } by {
    route_joins(network, passes, to, from, route.links, to)
  }

  prove every route: Route {
    if leads(network.links, passes, to, route.links, from) { network.connects(passes, from, to) }
  } by {
    route_joins(network, passes, from, to, route.links, from)
  }
}

// If two places have a path between them, both are fed or neither is.
pub proof fn feeds_alike(network: Network, passes: [Bool], from: Int, to: Int) {
  claim if network.connects(passes, from, to) {
    network.feeds(passes, from) == network.feeds(passes, to)
  }

  prove every source in network.sources {
    every route: Route {
      if leads(network.links, passes, from, route.links, to) {
        network.connects(passes, source, from) == network.connects(passes, source, to)
      }
    }
  } by {
    route_joins(network, passes, source, from, route.links, to)
  }
}

// Water gets to a place if it gets to one end of an open link, and the other end leads there.
pub proof fn feeds_through(
  network: Network,
  flow: [Bool],
  outer: [Bool],
  inner: [Bool],
  at: Int,
  place: Int,
) {
  require is_within(outer, flow), is_within(inner, flow)
  require 0 <= at < network.links.size, at < flow.size, flow[at]
  require network.feeds(outer, network.links[at].pipe)
    or network.feeds(outer, network.links[at].junction)
  require network.connects(inner, place, network.links[at].pipe)
    or network.connects(inner, place, network.links[at].junction)
  claim network.feeds(flow, place)

  link = network.links[at]
  connects_with_more(network, inner, flow, place, link.pipe)
  connects_across(network, flow, place, at)
  feeds_alike(network, flow, place, link.pipe)
}

// A place is fed if the area around it has a source, and not otherwise.
pub proof fn fed_from_area(network: Network, passes: [Bool], place: Int, area: [Bool]) {
  require network.encloses(passes, area), 0 <= place < area.size, area[place]
  require every other in 0..area.size { area[other] == network.connects(passes, place, other) }
  claim network.feeds(passes, place) == any source in network.sources { area[source] }

  stays_inside(network, passes, area)
  prove every source in network.sources {
    if area[source] { network.feeds(passes, place) }
  } by {
    feeds_alike(network, passes, place, source)
  }
}

// The two ends of a link that passes water are both fed, or neither is.
pub proof fn feeds_across(network: Network, passes: [Bool], at: Int) {
  require 0 <= at < network.links.size, at < passes.size, passes[at]
  claim network.feeds(passes, network.links[at].pipe)
    == network.feeds(passes, network.links[at].junction)

  connects_across(network, passes, network.links[at].pipe, at)
}

// A change that touches no link of an area brings no water into it, if any link that leads out of
// the area has water already.
pub proof fn feeds_by_area(
  network: Network,
  area: [Bool],
  before: [Bool],
  after: [Bool],
  place: Int,
) {
  require before.size == network.links.size,
    after.size == before.size,
    area.size == network.place_count
  require 0 <= place < area.size, area[place]
  require every at, link in network.links {
    if before[at] and link.leaves(area) {
      network.feeds(before, link.pipe) or network.feeds(before, link.junction)
    }
  }

  require every at, link in network.links {
    if area[link.pipe] or area[link.junction] { after[at] == before[at] }
  }

  claim if network.feeds(after, place) { network.feeds(before, place) }

  reachable = range_list(0, area.size).map(other => not area[other] or network.feeds(before, other))
  prove every at, link in network.links {
    if before[at] {
      network.feeds(before, link.pipe) == network.feeds(before, link.junction)
    }
  } by {
    feeds_across(network, before, at)
  }

  prove every source in network.sources { reachable[source] }

  stays_inside(network, after, reachable)
}

// A path from a place only needs the links that pass water around that place.
pub proof fn connects_by_same_links(network: Network, passes: [Bool], others: [Bool], from: Int) {
  require passes.size == network.links.size, others.size == passes.size
  require 0 <= from < network.place_count
  require every at, link in network.links {
    if passes[at]
        and network.connects(passes, from, link.pipe)
        and network.connects(passes, from, link.junction) {
      others[at]
    }
  }

  claim every to in 0..network.place_count {
    if network.connects(passes, from, to) { network.connects(others, from, to) }
  }

  both = range_list(0, network.place_count)
    .map(to => network.connects(passes, from, to) and network.connects(others, from, to))
  prove every at, link in network.links {
    if passes[at] { both[link.pipe] == both[link.junction] }
  } by {
    // Each link has a path to both ends or to neither, in both lists.
    connects_across(network, passes, from, at)
    if others[at] { connects_across(network, others, from, at) }
  }

  connects_to_itself(network, passes, from)
  connects_to_itself(network, others, from)
  stays_inside(network, passes, both)
}

// If a place is dry at worst, no water goes through a link that borders it.
pub proof fn dry_at_border(
  network: Network,
  inner: [Bool],
  flow: [Bool],
  worst: [Bool],
  place: Int,
  at: Int,
) {
  require is_within(inner, worst), is_within(flow, worst), worst.size == network.links.size
  require network.borders(inner, place, at), not network.feeds(worst, place)
  claim not flow[at] or not network.feeds(flow, network.links[at].pipe)

  if flow[at] and network.feeds(flow, network.links[at].pipe) {
    feeds_through(network, worst, flow, inner, at, place)
  }
}

// Shutting links that carry no water takes no path to a source away.
pub proof fn feeds_without_dry_links(network: Network, before: [Bool], after: [Bool], place: Int) {
  require before.size == network.links.size,
    after.size == before.size,
    0 <= place < network.place_count
  require every at, link in network.links {
    if before[at] and not after[at] { not network.feeds(before, link.pipe) }
  }

  claim if network.feeds(before, place) { network.feeds(after, place) }

  // The places that are fed both times have the sources, and no link that's open before leads out.
  kept = range_list(0, network.place_count)
    .map(other => network.feeds(before, other) and network.feeds(after, other))
  prove every at, link in network.links {
    if before[at] { kept[link.pipe] == kept[link.junction] }
  } by {
    // Each link has water at both ends or at neither, before and after.
    feeds_across(network, before, at)
    if after[at] { feeds_across(network, after, at) }
  }

  prove every source in network.sources { kept[source] }

  stays_inside(network, before, kept)
}

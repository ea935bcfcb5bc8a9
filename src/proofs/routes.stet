// Facts about paths, and what holds partway through a flood.
part of network

// The starts are wet, and so is each place that's waiting. Every wet place has a path to a start.
spec fn Network.is_flooding(
  self,
  passes: [Bool],
  starts: [Size],
  wet: [Bool],
  waiting: [Size],
) -> Bool {
  wet.size == @place_count
    and (every start in starts { start < wet.size and wet[start] })
    and (every place in waiting { place < wet.size and wet[place] })
    and every place in 0..@place_count {
      if wet[place] {
        any start in starts { @connects(passes, start, place) }
      }
    }
}

// Water has gone through this link, unless its wet end is waiting or is the `current` place.
spec fn has_spread(link: Link, wet: [Bool], waiting: [Size], current: Int) -> Bool {
  link.pipe < wet.size
    and link.junction < wet.size
    and if wet[link.pipe] {
      wet[link.junction] or link.pipe == current or waiting.has(link.pipe)
    } else {
      not wet[link.junction] or link.junction == current or waiting.has(link.junction)
    }
}

proof fn by_route(network: Network, passes: [Bool], from: Int, route: Route, to: Int) {
  require leads(network.links, passes, from, route.links, to)
  claim network.connects(passes, from, to)
}

proof fn connects_to_itself(network: Network, passes: [Bool], place: Int) {
  claim network.connects(passes, place, place)

  by_route(network, passes, place, Route { links: [] }, place)
}

// A path to one end of a link that passes water is a path to the other end too.
pub proof fn connects_across(network: Network, passes: [Bool], from: Int, at: Int) {
  require 0 <= at < network.links.size, at < passes.size, passes[at]
  claim network.connects(passes, from, network.links[at].pipe)
    == network.connects(passes, from, network.links[at].junction)

  link = network.links[at]
  prove every route: Route {
    if leads(network.links, passes, from, route.links, link.pipe) {
      network.connects(passes, from, link.junction)
    }
  } by {
    by_route(network, passes, from, Route { links: route.links + [at] }, link.junction)
  }

  prove every route: Route {
    if leads(network.links, passes, from, route.links, link.junction) {
      network.connects(passes, from, link.pipe)
    }
  } by {
    by_route(network, passes, from, Route { links: route.links + [at] }, link.pipe)
  }
}

proof fn route_stays_inside(
  network: Network,
  passes: [Bool],
  area: [Bool],
  from: Int,
  route: [Int],
  to: Int,
) {
  require network.encloses(passes, area), leads(network.links, passes, from, route, to)
  require 0 <= from < area.size, 0 <= to < area.size
  claim area[from] == area[to]

  if route.last() is some(at) {
    link = network.links[at]
    before = if link.pipe == to { link.junction } else { link.pipe }
    route_stays_inside(network, passes, area, from, route[..route.size - 1], before)
  }
}

// No path leads into or out of an enclosed area.
pub proof fn stays_inside(network: Network, passes: [Bool], area: [Bool]) {
  require network.encloses(passes, area)
  claim every from in 0..area.size {
    every to in 0..area.size {
      if network.connects(passes, from, to) { area[from] == area[to] }
    }
  }

  prove every from in 0..area.size {
    every to in 0..area.size {
      every route: Route {
        if leads(network.links, passes, from, route.links, to) { area[from] == area[to] }
      }
    }
  } by {
    route_stays_inside(network, passes, area, from, route.links, to)
  }
}

// The water network as a graph, and where water can get to in it.
//
// A place is a pipe, a junction or a source. A link joins one end of a pipe to a junction or a
// source, and is where a valve can be. Both are numbered from 0. A list called `passes` says for
// each link whether water goes through it, in either direction.
part deciding, proofs/routes

pub data Link { pipe: Size, junction: Size }

// Whether just one of the link's ends is in the area.
pub fn Link.leaves(self, area: [Bool]) -> Bool { area[@pipe] != area[@junction] }

fn Link.across_from(self, place: Size) -> Size {
  if @pipe == place { @junction } else { @pipe }
}

pub type Network {
  pub readonly place_count: Size,
  pub readonly links: List<Link>,
  pub readonly sources: List<Size>,
  links_at: List<List<Size>>,  // The links that touch each place.
}
  claim every link in @links { link.pipe < @place_count and link.junction < @place_count }
  claim every source in @sources { source < @place_count }
  claim @links_at.size == @place_count
  claim indexes(@links_at, @links, @links.size)

// Whether `links_at` has each of the first `count` links at both of its ends, and no other link.
spec fn indexes(links_at: [List<Size>], links: [Link], count: Int) -> Bool {
  (every place, listed in links_at {
    every at in listed { at < count and at < links.size and touches(links[at], place) }
  })
    and every at, link in links {
      if at < count {
        link.pipe < links_at.size
          and links_at[link.pipe].has(at)
          and link.junction < links_at.size
          and links_at[link.junction].has(at)
      }
    }
}

pub fn Network.new(place_count: Size, take links: List<Link>, take sources: List<Size>) -> Network {
  require links.all(link => link.pipe < place_count and link.junction < place_count)
  require sources.all(source => source < place_count)
  claim result.place_count == place_count
  claim result.links == old links and result.sources == old sources

  var links_at = List.filled(place_count, List<Size>())
  for at, link in links {
    links_at[link.pipe].push(at)
    links_at[link.junction].push(at)
  }

  Network { place_count, links, sources, links_at }
}

pub spec fn touches(link: Link, place: Int) -> Bool { link.pipe == place or link.junction == place }

// The links that water goes through on its way, in order.
pub spec data Route { links: List<Int> }

// Whether water that starts at `from` can go through these links in turn, and so end up at `to`.
pub spec fn leads(links: [Link], passes: [Bool], from: Int, route: [Int], to: Int) -> Bool {
  at = route.last() else return from == to
  if not (0 <= at < links.size and at < passes.size and passes[at]) { return false }
  before = if links[at].pipe == to { links[at].junction } else { links[at].pipe }
  touches(links[at], to) and leads(links, passes, from, route[..route.size - 1], before)
}

pub spec fn Network.connects(self, passes: [Bool], from: Int, to: Int) -> Bool {
  opaque
  any route: Route { leads(@links, passes, from, route.links, to) }
}

// Whether the place has a path to either end of the link.
pub spec fn Network.borders(self, passes: [Bool], place: Int, link: Int) -> Bool {
  0 <= link < @links.size
    and (@connects(passes, place, @links[link].pipe)
      or @connects(passes, place, @links[link].junction))
}

// What the links pass once those in `shut` have been shut.
pub spec fn without(passes: [Bool], shut: [Size]) -> [Bool] {
  range_list(0, passes.size).map(link => passes[link] and every other in shut { other != link })
}

// Whether the place has a path to a source.
pub spec fn Network.feeds(self, passes: [Bool], place: Int) -> Bool {
  any source in @sources { @connects(passes, source, place) }
}

// Whether no link that passes water has just one of its ends in the area.
pub spec fn Network.encloses(self, passes: [Bool], area: [Bool]) -> Bool {
  passes.size == @links.size and area.size == @place_count and every at, link in @links {
    if passes[at] { area[link.pipe] == area[link.junction] }
  }
}

// What the links pass if no path may enter the area.
pub fn Network.avoiding(self, passes: [Bool], area: [Bool]) -> List<Bool> {
  require passes.size == @links.size, area.size == @place_count
  claim result.size == @links.size and every at, link in @links {
    result[at] == (passes[at] and not area[link.pipe] and not area[link.junction])
  }

  List.filled_by(
    @links.size,
    at => passes[at] and not area[@links[at].pipe] and not area[@links[at].junction],
  )
}

// Marks the places that have a path to a source.
pub fn Network.fed(self, passes: [Bool]) -> List<Bool> {
  require passes.size == @links.size
  claim @encloses(passes, result)
  claim every place in 0..@place_count { result[place] == @feeds(passes, place) }

  @flood(passes, @sources)
}

// Marks the places that have a path to this one.
pub fn Network.area_around(self, passes: [Bool], start: Size) -> List<Bool> {
  require passes.size == @links.size, start < @place_count
  claim @encloses(passes, result) and result[start]
  claim every place in 0..@place_count { result[place] == @connects(passes, start, place) }

  @flood(passes, [start])
}

// Marks the places that have a path to any of the starts.
pub fn Network.flood(self, passes: [Bool], starts: [Size]) -> List<Bool> {
  require passes.size == @links.size, starts.all(start => start < @place_count)
  claim @encloses(passes, result)
  claim every start in starts { result[start] }
  claim every place in 0..@place_count {
    result[place] == any start in starts { @connects(passes, start, place) }
  }

  var wet = List.filled(@place_count, false), waiting = copy starts
  for start in starts { wet[start] = true }

  while not waiting.is_empty() {
    // Only places with a path are wet, and water has spread from all but those that are waiting.
    invariant @is_flooding(passes, starts, wet, waiting)
    invariant every at, link in @links {
      if passes[at] { has_spread(link, wet, waiting, -1) }
    }

    place = waiting.pop() else panic("the list isn't empty")
    for done, through in @links_at[place] {
      invariant @is_flooding(passes, starts, wet, waiting) and wet[place]
      invariant every at, link in @links {
        if passes[at] { has_spread(link, wet, waiting, place) }
      }

      invariant every at in @links_at[place][..done] {
        if passes[at] { wet[@links[at].pipe] and wet[@links[at].junction] }
      }

      next = @links[through].across_from(place)
      if passes[through] and not wet[next] {
        prove every start in starts {
          if @connects(passes, start, place) { @connects(passes, start, next) }
        } by {
          connects_across(self, passes, start, through)
        }

        wet[next] = true
        waiting.push(next)
      }
    }
  }

  prove every start in starts {
    every place in 0..@place_count {
      if @connects(passes, start, place) { wet[place] }
    }
  } by {
    stays_inside(self, passes, wet)
  }

  wet
}

// Chooses links to open among `ranked`, to feed each of the wanted places that they can. It does
// without the last if the rest feed as many, then without the next to last, and so on.
//
// Trying that link by link would take a flood for each. But what it leaves is the paths to the
// wanted places in the minimum spanning tree, with the ranks as costs, and one search finds those.
pub fn Network.links_to_open(self, passes: [Bool], ranked: [Size], wanted: [Size]) -> List<Size> {
  require passes.size == @links.size
  require ranked.all(at => at < @links.size), wanted.all(place => place < @place_count)
  claim every at in result { ranked.has(at) }

  var costs: List<Int?> = passes.map(is_open => if is_open { 0 } else { none })
  for rank, at in ranked {
    if not passes[at] { costs[at] = rank + 1 }
  }

  inlets = @cheapest_inlets(costs)

  var is_used = List.filled(@links.size, false)
  for start in wanted {
    var place = start
    while inlets[place] is some(at) and not is_used[at] {
      is_used[at] = true
      place = @links[at].across_from(place)
    }
  }

  ranked.filter(at => is_used[at] and not passes[at])
}

// Spreads water from the sources, always through the cheapest link that's at hand, and never
// through one that has no cost. Returns the link by which it enters each place, if any.
fn Network.cheapest_inlets(self, costs: [Int?]) -> List<Size?> {
  var inlets = List<Size?>.filled(@place_count, none), wet = List.filled(@place_count, false)
  var steps = Heap<Step>()
  for place in @sources {
    steps.push(Step { cost: -1, inlet: none, place }, is_cheaper)
  }

  while steps.pop(is_cheaper) is some(step) {
    if wet[step.place] { continue }

    wet[step.place] = true
    inlets[step.place] = step.inlet
    for at in @links_at[step.place] {
      place = @links[at].across_from(step.place)
      if not wet[place] and costs[at] is some(cost) {
        steps.push(Step { cost, inlet: at, place }, is_cheaper)
      }
    }
  }

  inlets
}

// A way for water to enter a place. A source needs no inlet.
data Step { cost: Int, inlet: Size?, place: Size }

fn is_cheaper(first: Step, second: Step) -> Bool { first.cost < second.cost }

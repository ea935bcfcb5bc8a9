// Decides which open boundary valves can be shut again without leaving anyone dry.
import ./network { is_within }
import ./waterworks { Waterworks }

// What the links pass when all valves are in their normal positions.
spec fn normal_links(works: Waterworks) -> [Bool] {
  range_list(0, works.valves.size).map(at => not works.is_boundary(at))
}

// What they pass with every boundary valve shut, every unconfirmed one shut and every waiting
// shutoff made.
spec fn safe_links(works: Waterworks, waiting: [Size]) -> [Bool] {
  range_list(0, works.valves.size)
    .map(at => works.passing(:surely, waiting)[at] and not works.is_boundary(at))
}

spec fn is_safe(works: Waterworks, waiting: [Size], place: Int) -> Bool {
  works.network.feeds(safe_links(works, waiting), place)
}

// The links that have no shut valve, and no safe place at either end.
spec fn unsafe_links(works: Waterworks, waiting: [Size]) -> [Bool] {
  range_list(0, works.valves.size).map(
    at => works.passing(:possibly, [])[at]
      and not is_safe(works, waiting, works.network.links[at].pipe)
      and not is_safe(works, waiting, works.network.links[at].junction)
  )
}

// Whether the link leads to a pipe at risk without passing a shut valve or a safe place.
spec fn leads_to_risk(works: Waterworks, waiting: [Size], at: Size) -> Bool {
  any link in works.network.links {
    not is_safe(works, waiting, link.pipe)
      and works.network.feeds(normal_links(works), link.pipe)
      and works.network.borders(unsafe_links(works, waiting), link.pipe, at)
  }
}

// Whether the link has a boundary valve that's reliably open, and that no pipe may depend on.
pub spec fn is_spare(works: Waterworks, waiting: [Size], link: Size) -> Bool {
  works.is_boundary(link)
    and works.is_reliably(link, :open)
    and not leads_to_risk(works, waiting, link)
}

// Whether shutting any of these valves takes water from no pipe that normally has it, however the
// unconfirmed valves stand and however far the crews have got with the waiting ones.
pub spec fn dries_no_pipe(works: Waterworks, waiting: [Size], valves: [Size]) -> Bool {
  every before: List<Bool> {
    every after: List<Bool> {
      if could_shut_some(works, waiting, valves, before, after) {
        every link in works.network.links {
          if works.network.feeds(normal_links(works), link.pipe)
              and works.network.feeds(before, link.pipe) {
            works.network.feeds(after, link.pipe)
          }
        }
      }
    }
  }
}

spec fn could_shut_some(
  works: Waterworks,
  waiting: [Size],
  valves: [Size],
  before: [Bool],
  after: [Bool],
) -> Bool {
  is_within(works.passing(:surely, waiting), before)
    and is_within(before, works.passing(:possibly, []))
    and after.size == before.size
    and every link, passes in before { after[link] == passes or (passes and valves.has(link)) }
}

// `waiting` has the valves on all of the jobs' shutoff lists, and `reserved` those that an active
// job has reserved.
pub fn ready_valves(works: Waterworks, waiting: [Size], reserved: Set<Size>) -> List<Size> {
  require waiting.all(link => link < works.valves.size)
  claim every link: Size {
    result.has(link) == (is_spare(works, waiting, link) and not reserved.has(link))
  }

  claim dries_no_pipe(works, waiting, result)

  links = works.network.links
  normal = List.filled_by(links.size, at => not works.is_boundary(at))
  surely = works.passes(:surely, waiting)
  least = List.filled_by(links.size, at => surely[at] and normal[at])
  safe = works.network.fed(least)
  normally_fed = works.network.fed(normal)
  at_risk = links.map(link => link.pipe).filter(pipe => normally_fed[pipe] and not safe[pipe])
  through = works.network.avoiding(works.passes(:possibly, []), safe)
  needed = works.network.flood(through, at_risk)
  ready = works.links_where(at => {
    works.is_boundary(at)
      and works.is_reliably(at, :open)
      and not reserved.has(at)
      and not needed[links[at].pipe]
      and not needed[links[at].junction]
  })

  prove normal == normal_links(works)
  prove least == safe_links(works, waiting)
  prove through == unsafe_links(works, waiting)
  prove every link in links {
    if normally_fed[link.pipe] and not safe[link.pipe] { at_risk.has(link.pipe) }
  }

  prove every pipe in at_risk {
    any link in links { link.pipe == pipe and normally_fed[pipe] and not safe[pipe] }
  }

  prove every at in 0..links.size {
    leads_to_risk(works, waiting, at) == (needed[links[at].pipe] or needed[links[at].junction])
  }

  prove every before: List<Bool> {
    every after: List<Bool> {
      if could_shut_some(works, waiting, ready, before, after) {
        every link in links {
          if normally_fed[link.pipe] and works.network.feeds(before, link.pipe) {
            works.network.feeds(after, link.pipe)
          }
        }
      }
    }
  } by {
    // Water can only enter the needed places from a safe one, and those stay fed.
    prove is_within(least, after)
    prove every place in 0..safe.size {
      if safe[place] { works.network.feeds(after, place) }
    } by {
      network.feeds_with_more(works.network, least, after, place)
    }

    prove every link in links {
      if needed[link.pipe] and works.network.feeds(before, link.pipe) {
        works.network.feeds(after, link.pipe)
      }
    } by {
      network.stays_inside(works.network, through, safe)
      network.feeds_by_area(works.network, needed, after, before, link.pipe)
    }
  }

  ready
}

// Decides which shut valves can be opened again without letting water into a job.
import ./network
import ./shutoff
import ./waterworks { Waterworks }

pub data Advice {
  held: List<List<Size>>,  // For each job, the shut valves that could let water into it.
  ready: List<Size>,
}

// Whether `later` is `now` with some of these valves opened, and nothing else changed.
pub spec fn opens_some(valves: [Size], now: [Bool], later: [Bool]) -> Bool {
  later.size == now.size
    and every link, passes in now { later[link] == passes or (later[link] and valves.has(link)) }
}

// Whether the links could be as in `flow`, either now or once the pipe's own shutoff is made.
pub spec fn could_surround(works: Waterworks, pipe: Size, flow: [Bool]) -> Bool {
  works.could_be(flow, [])
    or (shutoff.valves_to_shut(works, pipe) is some(shut) and works.could_be(flow, shut))
}

// `jobs` has each active job's pipe, and `reserved` has the valves that were shut for those jobs.
pub fn advise(works: Waterworks, jobs: [Size], reserved: Set<Size>) -> Advice {
  require jobs.all(pipe => pipe < works.network.place_count)
  claim result.held.size == jobs.size
  claim every at, pipe in jobs { result.held[at] == valves_held_by(works, pipe) }
  claim every link: Size {
    result.ready.has(link)
      == (works.is_reliably(link, :shut)
        and works.valves[link]?.is_normally_open == true
        and not reserved.has(link)
        and not result.held.any(valves => valves.has(link)))
  }

  // Whichever of them are opened, no job that would have been dry gets water.
  claim every pipe in jobs {
    every now: List<Bool> {
      every later: List<Bool> {
        if could_surround(works, pipe, now) and opens_some(result.ready, now, later) {
          works.network.feeds(now, pipe) or not works.network.feeds(later, pipe)
        }
      }
    }
  }

  held = jobs.map(pipe => valves_held_by(works, pipe))
  var unavailable = copy reserved
  for done, valves in held {
    invariant every link: Size {
      unavailable.has(link)
        == (reserved.has(link) or held[..done].any(earlier => earlier.has(link)))
    }

    unavailable.extend(valves)
  }

  ready = works.links_where(link => {
    works.is_reliably(link, :shut)
      and works.valves[link]?.is_normally_open == true
      and not unavailable.has(link)
  })

  Advice { held, ready }
}

// Returns the shut valves that touch any place from which water could get to the pipe. Opening one
// either lets water in, or feeds nobody. So the rest can be opened in any order.
pub fn valves_held_by(works: Waterworks, pipe: Size) -> List<Size> {
  require pipe < works.network.place_count
  claim every now: List<Bool> {
    every later: List<Bool> {
      if could_surround(works, pipe, now) and spares(works, result, now, later) {
        works.network.feeds(now, pipe) or not works.network.feeds(later, pipe)
      }
    }
  }

  // If water is known to be running into the job, only its shutoff has to be kept sound. Otherwise
  // the job may be dry as it stands, behind a doubtful valve, so no valve counts until it's shut.
  is_surely_fed = works.network.fed(works.passes(:surely, []))[pipe]
  planned = shutoff.valves_to_shut(works, pipe)
  counted: List<Size> = if is_surely_fed and planned is some(shut) { shut } else { [] }
  area = works.network.area_around(works.passes(:at_worst, counted), pipe)
  links = works.network.links
  held = works.links_where(
    at => works.is_reliably(at, :shut) and (area[links[at].pipe] or area[links[at].junction])
  )

  prove every now: List<Bool> {
    every later: List<Bool> {
      if could_surround(works, pipe, now) and spares(works, held, now, later) {
        works.network.feeds(now, pipe) or not works.network.feeds(later, pipe)
      }
    }
  } by {
    if is_surely_fed and works.could_be(now, []) {
      network.feeds_with_more(works.network, works.passing(:surely, []), now, pipe)
    } else {
      network.feeds_by_area(works.network, area, now, later, pipe)
    }
  }

  held
}

// Whether `later` differs from `now` only at reliably shut valves that aren't among `held`.
spec fn spares(works: Waterworks, held: [Size], now: [Bool], later: [Bool]) -> Bool {
  later.size == now.size and every link, passes in now {
    later[link] == passes or (works.is_reliably(link, :shut) and not held.has(link))
  }
}

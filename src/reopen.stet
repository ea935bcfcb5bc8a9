// Decides which shut valves can be opened again without letting water into a job.
import ./network
import ./shutoff
import ./waterworks { Valve, Waterworks }

pub data Advice {
  held: List<List<Size>>,  // For each job, the shut valves that could let water into it.
  ready: List<Size>,
}

// Whether `later` is `now` with some of these valves opened, and nothing else changed.
pub spec fn opens_some(valves: [Size], now: [Bool], later: [Bool]) -> Bool {
  later.size == now.size
    and every link, passes in now { later[link] == passes or (later[link] and valves.has(link)) }
}

// Whether the valve is on the shutoff list of any of these jobs.
spec fn is_waiting(works: Waterworks, jobs: [Size], link: Size) -> Bool {
  any pipe in jobs {
    pipe < works.network.place_count
      and shutoff.valves_to_shut(works, pipe) is some(shut)
      and shut.has(link)
  }
}

// Whether the links could be as in `flow` at some moment while crews work through these jobs'
// shutoff lists, in any order. A valve that's stuck or unconfirmed may do anything.
pub spec fn could_become(works: Waterworks, jobs: [Size], flow: [Bool]) -> Bool {
  flow.size == works.valves.size and every link, slot in works.valves {
    match slot {
      none => flow[link]
      some(Valve { position: :open, is_stuck: false, .. }) =>
        flow[link] or is_waiting(works, jobs, link)
      some(Valve { position: :shut, is_stuck: false, .. }) => not flow[link]
      some(_) => true
    }
  }
}

// Whether the link has a valve that's reliably shut, and that touches the dry area around the pipe.
// The pipe's shutoff only counts toward that area while water is known to be running into it.
pub spec fn is_held_by(works: Waterworks, pipe: Size, link: Size) -> Bool {
  is_running = works.network.feeds(works.passing(:surely, []), pipe)
  works.is_reliably(link, :shut)
    and if is_running and shutoff.valves_to_shut(works, pipe) is some(shut) {
      works.network.borders(works.passing(:at_worst, shut), pipe, link)
    } else {
      works.network.borders(works.passing(:at_worst, []), pipe, link)
    }
}

// `jobs` has each active job's pipe, and `reserved` has the valves that were shut for those jobs.
pub fn advise(works: Waterworks, jobs: [Size], reserved: Set<Size>) -> Advice {
  require jobs.all(pipe => pipe < works.network.place_count)
  claim result.held.size == jobs.size
  claim every at, pipe in jobs { result.held[at] == valves_held_by(works, jobs, pipe) }
  claim every at, pipe in jobs {
    every link: Size { result.held[at].has(link) == is_held_by(works, pipe, link) }
  }

  claim every link: Size {
    result.ready.has(link)
      == (works.is_reliably(link, :shut)
        and works.valves[link]?.is_normally_open == true
        and not reserved.has(link)
        and not result.held.any(valves => valves.has(link)))
  }

  // Whichever of them are opened, no job that would have been dry gets water.
  claim every pipe in jobs {
    every now: List<Bool> {
      every later: List<Bool> {
        if could_become(works, jobs, now) and opens_some(result.ready, now, later) {
          works.network.feeds(now, pipe) or not works.network.feeds(later, pipe)
        }
      }
    }
  }

  held = jobs.map(pipe => valves_held_by(works, jobs, pipe))
  var unavailable = copy reserved
  for done, valves in held {
    invariant every link: Size {
      unavailable.has(link)
        == (reserved.has(link) or held[..done].any(earlier => earlier.has(link)))
    }

    unavailable.extend(valves)
  }

  ready = works.links_where(link => {
    works.is_reliably(link, :shut)
      and works.valves[link]?.is_normally_open == true
      and not unavailable.has(link)
  })

  Advice { held, ready }
}

// Returns the shut valves that touch any place from which water could get to the pipe. Opening one
// either lets water in, or feeds nobody. So the rest can be opened in any order.
pub fn valves_held_by(works: Waterworks, jobs: [Size], pipe: Size) -> List<Size> {
  require pipe < works.network.place_count
  claim every link: Size { result.has(link) == is_held_by(works, pipe, link) }
  claim every now: List<Bool> {
    every later: List<Bool> {
      if could_become(works, jobs, now) and spares(works, result, now, later) {
        works.network.feeds(now, pipe) or not works.network.feeds(later, pipe)
      }
    }
  }

  // If water is known to be running into the job, only its shutoff has to be kept sound. Otherwise
  // the job may be dry as it stands, behind a doubtful valve, so no valve counts until it's shut.
  is_surely_fed = works.network.fed(works.passes(:surely, []))[pipe]
  planned = shutoff.valves_to_shut(works, pipe)
  counted: List<Size> = if is_surely_fed and planned is some(shut) { shut } else { [] }
  area = works.network.area_around(works.passes(:at_worst, counted), pipe)
  links = works.network.links
  held = works.links_where(
    at => works.is_reliably(at, :shut) and (area[links[at].pipe] or area[links[at].junction])
  )

  prove every now: List<Bool> {
    every later: List<Bool> {
      if could_become(works, jobs, now) and spares(works, held, now, later) {
        works.network.feeds(now, pipe) or not works.network.feeds(later, pipe)
      }
    }
  } by {
    if is_surely_fed and works.could_be(now, []) {
      network.feeds_with_more(works.network, works.passing(:surely, []), now, pipe)
    } else {
      network.feeds_by_area(works.network, area, now, later, pipe)
    }
  }

  held
}

// Whether `later` differs from `now` only at reliably shut valves that aren't among `held`.
spec fn spares(works: Waterworks, held: [Size], now: [Bool], later: [Bool]) -> Bool {
  later.size == now.size and every link, passes in now {
    later[link] == passes or (works.is_reliably(link, :shut) and not held.has(link))
  }
}

// Nobody goes without water for the sake of a valve that an isolated job holds, unless opening it
// would give water a possible way into that job.
pub proof fn nothing_is_held_needlessly(
  works: Waterworks,
  pipe: Size,
  link: Size,
  now: [Bool],
  place: Size,
) {
  require pipe < works.network.place_count, place < works.network.place_count
  require shutoff.isolates(works, [], pipe), works.could_be(now, [])
  claim if is_held_by(works, pipe, link)
      and works.network.feeds(now.with_item_at(link, true), place)
      and not works.network.feeds(now, place) {
    works.network.feeds(works.passing(:at_worst, []).with_item_at(link, true), pipe)
  }

  worst = works.passing(:at_worst, [])
  network.feeds_with_more(works.network, works.passing(:surely, []), worst, pipe)
  if is_held_by(works, pipe, link)
      and not works.network.feeds(worst.with_item_at(link, true), pipe) {
    later = now.with_item_at(link, true)
    network.dry_at_border(works.network, worst, later, worst.with_item_at(link, true), pipe, link)
    network.feeds_without_dry_links(works.network, later, now, place)
  }
}

// A valve that one crew is told to keep shut is held, so another isn't told to reopen it.
pub proof fn kept_valves_are_held(works: Waterworks, pipe: Size, link: Size) {
  require pipe < works.network.place_count
  claim if shutoff.valves_to_shut(works, pipe) is some(shut)
      and shutoff.is_on_boundary(works, pipe, shut, link) {
    is_held_by(works, pipe, link)
  }

  // The job's area before its shutoff takes in the area after it.
  if shutoff.valves_to_shut(works, pipe) is some(shut) and link < works.valves.size {
    (sealed, worst) = (works.passing(:at_worst, shut), works.passing(:at_worst, []))
    network.connects_with_more(works.network, sealed, worst, pipe, works.network.links[link].pipe)
  }
}

// Decides which shut or unconfirmed valves can be opened again without letting water into a job.
// situation.stet says how reserved, held, kept and kept back differ.
part proofs/reopen

import ./network
import ./shutoff
import ./waterworks { Valve, Waterworks }

pub data Advice {
  held: List<List<Size>>,  // For each job, the shut valves that could let water into it.
  ready: List<Size>,       // Each is reliably shut, or else unconfirmed.
}

// Whether `after` is `before` with some of these valves opened, and nothing else changed.
pub spec fn opens_some(valves: [Size], before: [Bool], after: [Bool]) -> Bool {
  after.size == before.size
    and every link, passes in before { after[link] == passes or (after[link] and valves.has(link)) }
}

// Whether the links could be as in `flow` at some moment while crews shut the waiting valves, in
// any order. A valve that's stuck or unconfirmed may do anything.
pub spec fn could_become(works: Waterworks, waiting: [Size], flow: [Bool]) -> Bool {
  flow.size == works.valves.size and every link, slot in works.valves {
    match slot {
      none => flow[link]
      some(Valve { position: :open, is_stuck: false, .. }) => flow[link] or waiting.has(link)
      some(Valve { position: :shut, is_stuck: false, .. }) => not flow[link]
      some(_) => true
    }
  }
}

// Whether the pipe gets no water if it would have been dry, whichever of these valves are opened.
spec fn keeps_dry(works: Waterworks, waiting: [Size], valves: [Size], pipe: Size) -> Bool {
  every before: List<Bool> {
    every after: List<Bool> {
      if could_become(works, waiting, before) and opens_some(valves, before, after) {
        works.network.feeds(before, pipe) or not works.network.feeds(after, pipe)
      }
    }
  }
}

// Whether the place keeps its water even if all of the waiting and the doubtful valves are shut.
spec fn stays_fed(works: Waterworks, waiting: [Size], place: Int) -> Bool {
  works.network.feeds(works.passing(:reliably, waiting), place)
}

// Whether water could go through the link, and both of its ends could go dry.
spec fn could_drain(works: Waterworks, waiting: [Size], at: Size) -> Bool {
  works.passing(:at_worst, [])[at]
    and not stays_fed(works, waiting, works.network.links[at].pipe)
    and not stays_fed(works, waiting, works.network.links[at].junction)
}

// The links that the area around a job spreads through. If water is known to be running into the
// job and it can be isolated, the area stops at the places that stay fed.
spec fn area_links(works: Waterworks, waiting: [Size], pipe: Size) -> [Bool] {
  is_running = works.network.feeds(works.passing(:surely, []), pipe)
  if is_running and works.can_isolate(pipe) {
    range_list(0, works.valves.size).map(at => could_drain(works, waiting, at))
  } else {
    works.passing(:at_worst, [])
  }
}

// Whether the link has a valve that's reliably shut, and that touches the area around the pipe.
pub spec fn is_held_by(works: Waterworks, waiting: [Size], pipe: Size, link: Size) -> Bool {
  works.is_reliably(link, :shut)
    and works.network.borders(area_links(works, waiting, pipe), pipe, link)
}

// Whether the link has a path to the pipe that passes no reliably shut valve.
pub spec fn may_lead_to(works: Waterworks, pipe: Size, link: Size) -> Bool {
  works.network.borders(works.passing(:at_worst, []), pipe, link)
}

// `jobs` has each active job's pipe, `waiting` the valves on all of their shutoff lists, and
// `reserved` the valves that they've reserved.
pub fn advise(works: Waterworks, jobs: [Size], waiting: [Size], reserved: Set<Size>) -> Advice {
  require jobs.all(pipe => pipe < works.network.place_count)
  require waiting.all(link => link < works.valves.size)
  claim result.held.size == jobs.size
  claim every at, pipe in jobs {
    every link: Size {
      result.held[at].has(link) == is_held_by(works, waiting, pipe, link)
    }
  }

  claim every link: Size {
    if can_be_left_open(works, link) and not reserved.has(link) {
      result.ready.has(link) or any pipe in jobs { may_keep_back(works, waiting, pipe, link) }
    } else {
      result.ready.has(link)
        == (works.is_reliably(link, :shut)
          and works.valves[link]?.is_normally_open == true
          and not reserved.has(link)
          and not result.held.any(valves => valves.has(link)))
    }
  }

  // Whichever of them are opened, no job that would have been dry gets water.
  claim every pipe in jobs { keeps_dry(works, waiting, result.ready, pipe) }
  claim every pipe in jobs {
    every link in result.ready { not leads_to_unisolatable(works, pipe, link) }
  }

  fed = works.network.fed(works.passes(:reliably, waiting))
  held = jobs.map(pipe => valves_held_by(works, waiting, fed, pipe))
  var unavailable = copy reserved
  for done, valves in held {
    invariant every link: Size {
      unavailable.has(link)
        == (reserved.has(link) or held[..done].any(earlier => earlier.has(link)))
    }

    unavailable.extend(valves)
  }

  shut = works.links_where(link => {
    works.is_reliably(link, :shut)
      and works.valves[link]?.is_normally_open == true
      and not unavailable.has(link)
  })

  unconfirmed = ready_unconfirmed(works, jobs, waiting, reserved)
  prove every pipe in jobs { keeps_dry(works, waiting, shut, pipe) } by {
    unheld_valves_keep_dry(works, waiting, shut, pipe)
  }

  prove every pipe in jobs { keeps_dry(works, waiting, shut + unconfirmed, pipe) } by {
    both_keep_dry(works, waiting, shut, unconfirmed, pipe)
  }

  Advice { held, ready: shut + unconfirmed }
}

// Returns the shut valves that touch any place from which water could get to the pipe while it's
// dry. The rest can be opened in any order. `fed` marks the places that stay fed.
fn valves_held_by(works: Waterworks, waiting: [Size], fed: [Bool], pipe: Size) -> List<Size> {
  require pipe < works.network.place_count, fed.size == works.network.place_count
  proved require every place in 0..fed.size { fed[place] == stays_fed(works, waiting, place) }
  claim every link: Size { result.has(link) == is_held_by(works, waiting, pipe, link) }

  // A break that's running can go dry by any of the waiting shutoffs, or partway through one, but
  // only along with places that don't stay fed. Any other job holds all that has a path to it.
  is_running = works.network.fed(works.passes(:surely, []))[pipe]
  is_bounded = is_running and works.isolatable_places()[pipe]
  links = works.network.links
  worst = works.passes(:at_worst, [])
  through = List.filled_by(
    links.size,
    at => worst[at] and not (is_bounded and (fed[links[at].pipe] or fed[links[at].junction])),
  )
  area = works.network.area_around(through, pipe)
  works.links_where(
    at => works.is_reliably(at, :shut) and (area[links[at].pipe] or area[links[at].junction])
  )
}

// Whether a crew could settle the link's valve by leaving it open: it's unconfirmed, it's normally
// open and it isn't stuck.
fn can_be_left_open(works: Waterworks, link: Size) -> Bool {
  link < works.valves.size
    and works.valves[link]
      == Valve { is_normally_open: true, position: :unconfirmed, is_stuck: false }
}

// Whether the pipe can't be isolated, and the link may lead to it.
spec fn leads_to_unisolatable(works: Waterworks, pipe: Size, link: Size) -> Bool {
  not works.can_isolate(pipe) and may_lead_to(works, pipe, link)
}

// Whether the pipe may be dry at some moment, and yet has a possible way to get water.
spec fn may_be_wet_or_dry(works: Waterworks, waiting: [Size], pipe: Size) -> Bool {
  not stays_fed(works, waiting, pipe) and works.network.feeds(works.passing(:at_worst, []), pipe)
}

// Whether a job on the pipe could be a reason to keep this unconfirmed valve back.
pub spec fn may_keep_back(works: Waterworks, waiting: [Size], pipe: Size, link: Size) -> Bool {
  if works.can_isolate(pipe) {
    may_be_wet_or_dry(works, waiting, pipe)
  } else {
    may_lead_to(works, pipe, link)
  }
}

// An unconfirmed valve may really be shut, so a job can keep it back. There's one rule for the jobs
// that can be isolated, and another for those that can't.
fn ready_unconfirmed(
  works: Waterworks,
  jobs: [Size],
  waiting: [Size],
  reserved: Set<Size>,
) -> List<Size> {
  claim every link in result { can_be_left_open(works, link) and not reserved.has(link) }
  claim every link: Size {
    if can_be_left_open(works, link) and not reserved.has(link) {
      result.has(link) or any pipe in jobs { may_keep_back(works, waiting, pipe, link) }
    }
  }

  claim every pipe in jobs { keeps_dry(works, waiting, result, pipe) }
  claim every pipe in jobs {
    every link in result { not leads_to_unisolatable(works, pipe, link) }
  }

  found = works.links_where(link => can_be_left_open(works, link) and not reserved.has(link))
  if found.is_empty() { return found }

  isolatable = works.isolatable_places()
  apart = without_paths_to(works, jobs.filter(pipe => not isolatable[pipe]), found)
  ready = without_deciders_of(works, jobs.filter(pipe => isolatable[pipe]), waiting, apart)
  prove every pipe in jobs {
    if not isolatable[pipe] { keeps_dry(works, waiting, ready, pipe) }
  } by {
    pathless_valves_bring_no_water(works, waiting, ready, pipe)
  }

  ready
}

// Leaves out each valve that has a possible path to one of these jobs, which can't be isolated.
// Any more water would do harm there, even if the job is sure to be wet anyway.
fn without_paths_to(works: Waterworks, jobs: [Size], valves: [Size]) -> List<Size> {
  proved require every pipe in jobs { pipe < works.network.place_count }
  proved require every link in valves { can_be_left_open(works, link) }
  claim every link: Size {
    result.has(link)
      == (valves.has(link) and every pipe in jobs { not may_lead_to(works, pipe, link) })
  }

  leads_to_job = works.network.flood(works.passes(:at_worst, []), jobs)
  valves.filter(link => not leads_to_job[works.network.links[link].pipe])
}

// Leaves out each valve that could decide whether one of these jobs is dry. Touching a job's area
// isn't enough, since that already takes the valve to be open.
fn without_deciders_of(
  works: Waterworks,
  jobs: [Size],
  waiting: [Size],
  valves: [Size],
) -> List<Size> {
  proved require every pipe in jobs { pipe < works.network.place_count }
  proved require every link in valves { can_be_left_open(works, link) }
  claim every link in result { valves.has(link) }
  claim every link in valves {
    result.has(link) or any pipe in jobs { may_be_wet_or_dry(works, waiting, pipe) }
  }

  claim every pipe in jobs { keeps_dry(works, waiting, result, pipe) }

  least = works.passes(:reliably, waiting)
  most = works.passes(:at_worst, [])
  always_wet = works.network.fed(least)
  ever_wet = works.network.fed(most)
  undecided = jobs.filter(pipe => ever_wet[pipe] and not always_wet[pipe])
  harmless = if undecided.is_empty() {
    copy valves
  } else {
    deciding = works.network.deciding_links(least, most, undecided)
    valves.filter(link => not deciding[link])
  }

  prove every pipe in jobs {
    every before: List<Bool> {
      every after: List<Bool> {
        if could_become(works, waiting, before) and opens_some(harmless, before, after) {
          works.network.feeds(before, pipe) or not works.network.feeds(after, pipe)
        }
      }
    }
  } by {
    network.feeds_with_more(works.network, least, before, pipe)
    network.feeds_with_more(works.network, after, most, pipe)
  }

  harmless
}

// Nobody goes without water for the sake of a valve that an isolated job holds, unless opening it
// would give water a possible way into that job.
pub proof fn nothing_is_held_needlessly(
  works: Waterworks,
  waiting: [Size],
  pipe: Size,
  link: Size,
  before: [Bool],
  place: Size,
) {
  require pipe < works.network.place_count, place < works.network.place_count
  require shutoff.isolates(works, [], pipe), works.could_be(before, [])
  claim if is_held_by(works, waiting, pipe, link)
      and works.network.feeds(before.with_item_at(link, true), place)
      and not works.network.feeds(before, place) {
    works.network.feeds(works.passing(:at_worst, []).with_item_at(link, true), pipe)
  }

  worst = works.passing(:at_worst, [])
  network.feeds_with_more(works.network, works.passing(:surely, []), worst, pipe)
  if is_held_by(works, waiting, pipe, link)
      and not works.network.feeds(worst.with_item_at(link, true), pipe) {
    after = before.with_item_at(link, true)
    network.dry_at_border(works.network, worst, after, worst.with_item_at(link, true), pipe, link)
    network.feeds_without_dry_links(works.network, after, before, place)
  }
}

// A valve that one crew is told to keep shut is held, so another isn't told to reopen it.
pub proof fn kept_valves_are_held(works: Waterworks, waiting: [Size], pipe: Size, link: Size) {
  require pipe < works.network.place_count
  claim if shutoff.valves_to_shut(works, pipe) is some(shut)
      and (every at in shut { waiting.has(at) })
      and shutoff.is_on_boundary(works, pipe, shut, link) {
    is_held_by(works, waiting, pipe, link)
  }

  // The job's area takes in all that its own shutoff would dry.
  if shutoff.valves_to_shut(works, pipe) is some(shut)
      and (every at in shut { waiting.has(at) })
      and link < works.valves.size {
    sealed = works.passing(:at_worst, shut)
    least = works.passing(:reliably, waiting)
    prove network.is_within(least, sealed)
    prove every place in 0..works.network.place_count {
      if works.network.connects(sealed, pipe, place) { not stays_fed(works, waiting, place) }
    } by {
      network.feeds_alike(works.network, sealed, pipe, place)
      network.feeds_with_more(works.network, least, sealed, place)
    }

    network.connects_by_same_links(works.network, sealed, area_links(works, waiting, pipe), pipe)
  }
}

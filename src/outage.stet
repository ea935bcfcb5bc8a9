// Works out which streets a shutoff would leave without water.
import ./network { is_within }
import ./pipe_map { Street }
import ./waterworks { Waterworks }

// What a shutoff does to a street.
pub type Effect =
  | unaffected
  | out         // It has a path to a source now, and would have none.
  | partly_out  // Some of its pipes would newly go dry, but it would still have a path.
  | in_doubt    // Whether it keeps its water depends on an unconfirmed valve.

// Whether any of the street's pipes has a path to a source once the valves in `shut` are shut.
pub spec fn has_path(works: Waterworks, shut: [Size], street: Street) -> Bool {
  any pipe in street.pipes { works.network.feeds(works.passing(:possibly, shut), pipe) }
}

// Whether any of the street's pipes is fed when the links are as in `before`, and not in `after`.
pub spec fn loses_a_pipe(works: Waterworks, before: [Bool], after: [Bool], street: Street) -> Bool {
  any pipe in street.pipes {
    works.network.feeds(before, pipe) and not works.network.feeds(after, pipe)
  }
}

// Whether the links could be as in `before` now, and as in `after` once `shut` is shut. Each
// unconfirmed valve may be open or shut.
pub spec fn could_change(works: Waterworks, shut: [Size], before: [Bool], after: [Bool]) -> Bool {
  is_within(works.passing(:surely, []), before)
    and is_within(before, works.passing(:possibly, []))
    and after.size == before.size
    and every link, passes in before { after[link] == (passes and not shut.has(link)) }
}

// Whether the place would still have a path to a source if every unconfirmed valve were shut.
pub spec fn is_sure_of_water(works: Waterworks, shut: [Size], place: Int) -> Bool {
  works.network.feeds(works.passing(:surely, shut), place)
}

// The links that may be open now, between two places that wouldn't be sure of water.
pub spec fn unsure_links(works: Waterworks, shut: [Size]) -> [Bool] {
  range_list(0, works.valves.size).map(
    at => works.passing(:possibly, [])[at]
      and not is_sure_of_water(works, shut, works.network.links[at].pipe)
      and not is_sure_of_water(works, shut, works.network.links[at].junction)
  )
}

// Whether the place leads to one of these valves without meeting a place that's sure of water.
pub spec fn is_at_risk(works: Waterworks, shut: [Size], place: Int) -> Bool {
  not is_sure_of_water(works, shut, place) and any link in shut {
    works.network.borders(unsure_links(works, shut), place, link)
  }
}

// Whether shutting these valves has this effect on the street.
pub spec fn has_effect(works: Waterworks, shut: [Size], street: Street, effect: Effect) -> Bool {
  before = works.passing(:possibly, [])
  is_losing = loses_a_pipe(works, before, works.passing(:possibly, shut), street)
  is_doubted = any pipe in street.pipes {
    works.network.feeds(before, pipe) and is_at_risk(works, shut, pipe)
  }

  match effect {
    :out => has_path(works, [], street) and not has_path(works, shut, street)
    :partly_out => is_losing and has_path(works, shut, street)
    :in_doubt => is_doubted and not is_losing
    :unaffected => not is_doubted and not is_losing
  }
}

// Returns the effect on each street of shutting these valves.
pub fn effects(works: Waterworks, streets: [Street], shut: [Size]) -> List<Effect> {
  require shut.all(link => link < works.valves.size)
  require streets.all(street => street.pipes.all(pipe => pipe < works.network.place_count))
  claim result.size == streets.size
  claim every at, street in streets {
    (result[at] == :out) == (has_path(works, [], street) and not has_path(works, shut, street))
  }

  claim every at, street in streets {
    (result[at] is :out | :partly_out)
      == loses_a_pipe(works, works.passing(:possibly, []), works.passing(:possibly, shut), street)
  }

  claim every at, street in streets {
    every effect: Effect {
      (result[at] == effect) == has_effect(works, shut, street, effect)
    }
  }

  // A street is only in doubt if one of its pipes would depend on an unconfirmed valve.
  claim every at, street in streets {
    if result[at] == :in_doubt {
      any pipe in street.pipes {
        works.network.feeds(works.passing(:possibly, shut), pipe)
          and not is_sure_of_water(works, shut, pipe)
      }
    }
  }

  // No street loses water without a warning, however the unconfirmed valves really stand.
  claim every before: List<Bool> {
    every after: List<Bool> {
      every at, street in streets {
        if could_change(works, shut, before, after) and loses_a_pipe(works, before, after, street) {
          result[at] != :unaffected
        }
      }
    }
  }

  fed_before = works.network.fed(works.passes(:possibly, []))
  fed_after = works.network.fed(works.passes(:possibly, shut))
  at_risk = places_at_risk(works, shut)
  prove every before: List<Bool> {
    every pipe in 0..fed_before.size {
      if is_within(before, works.passing(:possibly, [])) and works.network.feeds(before, pipe) {
        fed_before[pipe]
      }
    }
  } by {
    network.feeds_with_more(works.network, before, works.passing(:possibly, []), pipe)
  }

  streets.map(street => {
    if street.pipes.any(pipe => fed_before[pipe] and not fed_after[pipe]) {
      if street.pipes.any(pipe => fed_after[pipe]) { Effect.partly_out } else { Effect.out }
    } else if street.pipes.any(pipe => fed_before[pipe] and at_risk[pipe]) {
      Effect.in_doubt
    } else {
      Effect.unaffected
    }
  })
}

// Marks the places that lead to one of these valves without meeting a place that's sure to stay
// fed.
fn places_at_risk(works: Waterworks, shut: [Size]) -> List<Bool> {
  proved require every link in shut { link < works.valves.size }
  claim result.size == works.network.place_count
  claim every place in 0..result.size { result[place] == is_at_risk(works, shut, place) }
  claim every before: List<Bool> {
    every after: List<Bool> {
      every place in 0..result.size {
        if could_change(works, shut, before, after) and works.network.feeds(before, place) {
          result[place] or works.network.feeds(after, place)
        }
      }
    }
  }

  links = works.network.links
  is_safe = works.network.fed(works.passes(:surely, shut))
  possibly = works.passes(:possibly, [])
  unsafe_links = List.filled_by(
    links.size,
    at => possibly[at] and not is_safe[links[at].pipe] and not is_safe[links[at].junction],
  )
  ends = shut.map(at => links[at].pipe) + shut.map(at => links[at].junction)
  at_risk = works.network.flood(unsafe_links, ends.filter(place => not is_safe[place]))

  prove every at in shut { ends.has(links[at].pipe) and ends.has(links[at].junction) }
  prove every place in ends { is_safe[place] or at_risk[place] }
  prove unsafe_links == unsure_links(works, shut)
  proof network.stays_inside(works.network, unsafe_links, is_safe)
  prove every place in 0..at_risk.size {
    every end in ends {
      works.network.connects(unsafe_links, end, place)
        == works.network.connects(unsafe_links, place, end)
    }
  } by {
    network.connects_both_ways(works.network, unsafe_links, end, place)
  }

  prove every end in ends {
    any at in shut { network.touches(links[at], end) }
  }

  prove every place in 0..at_risk.size {
    if at_risk[place] { is_at_risk(works, shut, place) }
  }

  prove every place in 0..at_risk.size {
    if is_at_risk(works, shut, place) { at_risk[place] }
  }

  prove every before: List<Bool> {
    every after: List<Bool> {
      if could_change(works, shut, before, after) {
        every place in 0..at_risk.size {
          if works.network.feeds(before, place) {
            at_risk[place] or works.network.feeds(after, place)
          }
        }
      }
    }
  } by {
    // What's at risk and what stays fed have the sources between them, and no link leads out.
    spec kept =
      range_list(0, at_risk.size).map(other => at_risk[other] or works.network.feeds(after, other))
    prove every other in 0..at_risk.size {
      if is_safe[other] { works.network.feeds(after, other) }
    } by {
      network.feeds_with_more(works.network, works.passing(:surely, shut), after, other)
    }

    prove every at, link in links {
      if after[at] {
        works.network.feeds(after, link.pipe) == works.network.feeds(after, link.junction)
      }
    } by {
      network.feeds_across(works.network, after, at)
    }

    prove every source in works.network.sources { kept[source] } by {
      network.connects_to_itself(works.network, after, source)
    }

    network.stays_inside(works.network, before, kept)
  }

  at_risk
}

// Finds the links that could decide whether a place has water, when some may be open or shut.
part of network

// The links in `least` pass water, those that aren't in `most` don't, and the rest may do either.
// Marks each link whose opening could bring water to one of the places while it's dry.
//
// Places that `least` joins are wet or dry together, so they're merged into one. A link can then
// decide just if it's on a route from the source to one of the places that visits nowhere twice.
pub fn Network.deciding_links(self, least: [Bool], most: [Bool], places: [Size]) -> List<Bool> {
  require least.size == @links.size, most.size == @links.size
  require places.all(place => place < @place_count)
  claim result.size == @links.size
  claim every before: List<Bool> {
    every after: List<Bool> {
      if is_within(least, before) and is_within(after, most) and opens_none(result, before, after) {
        every place in places { @feeds(before, place) or not @feeds(after, place) }
      }
    }
  }

  source = @place_count
  merged = @merged_places(least)
  links = @links.map(link => Link { pipe: merged[link.pipe], junction: merged[link.junction] })
  wanted = places.map(place => merged[place])
  gates = Network.new(@place_count + 1, links, [source]).gates(most, source, wanted)

  // The search isn't proved, so its answer is checked.
  if not are_gates(gates, links, most, source, wanted) { panic("a side branch has only one gate") }

  deciding = List.filled_by(
    links.size,
    at => most[at] and gates[links[at].pipe] != gates[links[at].junction],
  )
  prove every before: List<Bool> {
    every after: List<Bool> {
      if is_within(least, before)
          and is_within(after, most)
          and opens_none(deciding, before, after) {
        every place in places { @feeds(before, place) or not @feeds(after, place) }
      }
    }
  } by {
    // Water can only get to a place if its gate had water already.
    spec reachable = range_list(0, @place_count)
      .map(place => gates[merged[place]] is some(gate) and (gate == source or @feeds(before, gate)))
    prove every place in 0..@place_count {
      @feeds(before, place) == (merged[place] == source or @feeds(before, merged[place]))
    } by {
      connects_with_more(self, least, before, merged[place], place)
      feeds_alike(self, before, merged[place], place)
    }

    prove every at, link in @links {
      if after[at] { reachable[link.pipe] == reachable[link.junction] }
    } by {
      if before[at] { feeds_across(self, before, at) }
    }

    prove every start in @sources { reachable[start] } by { connects_to_itself(self, least, start) }

    stays_inside(self, after, reachable)
  }

  deciding
}

// Whether none of the marked links is shut in `before` and open in `after`.
spec fn opens_none(marked: [Bool], before: [Bool], after: [Bool]) -> Bool {
  before.size == marked.size
    and after.size == marked.size
    and every at, is_marked in marked { before[at] or not after[at] or not is_marked }
}

// What each place is merged into. Those that are fed become a new place, numbered `place_count`.
fn Network.merged_places(self, passes: [Bool]) -> List<Size> {
  claim result.size == @place_count
  claim every place, merged in result {
    if @feeds(passes, place) {
      merged == @place_count
    } else {
      merged < @place_count and @connects(passes, merged, place)
    }
  }

  fed = @fed(passes)
  groups = @groups(passes)
  List.filled_by(@place_count, place => if fed[place] { @place_count } else { groups[place] })
}

// Whether the source is its own gate, so is each wanted place that has one, and a link only leads
// from one gate's places to another's at the gates themselves.
fn are_gates(gates: [Size?], links: [Link], passes: [Bool], source: Size, wanted: [Size]) -> Bool {
  for at, link in links {
    is_within_branch = gates[link.pipe] == gates[link.junction]
    joins_gates = gates[link.pipe] == link.pipe and gates[link.junction] == link.junction
    if passes[at] and not is_within_branch and not joins_gates { return false }
  }

  gates[source] == source and wanted.all(place => gates[place] is none or gates[place] == place)
}

// For each place, the first place that it has a path to.
fn Network.groups(self, passes: [Bool]) -> List<Size> {
  claim @are_groups(passes, result)

  var groups = List.filled_by(@place_count, place => Size(place))
  for first in 0..@place_count {
    if groups[first] != first { continue }

    var waiting: List<Size> = [first]
    while waiting.pop() is some(place) {
      invariant every other in waiting { @connects(passes, first, other) }

      for at in @links_at[place] {
        next = @links[at].across_from(place)
        if passes[at] and groups[next] != first {
          proof connects_across(self, passes, first, at)
          groups[next] = first
          waiting.push(next)
        }
      }
    }
  }

  groups
}

spec fn Network.are_groups(self, passes: [Bool], groups: [Size]) -> Bool {
  groups.size == @place_count
    and every place, first in groups { first < @place_count and @connects(passes, first, place) }
}

// A place is its own gate if it's on a route from the source to a wanted place that visits nowhere
// twice. Any other is on a side branch, and its gate is the one place where that branch joins those
// routes. A place that has no path to the source has none.
fn Network.gates(self, passes: [Bool], source: Size, wanted: [Size]) -> List<Size?> {
  // Search depth first, and number the places as they're reached.
  var visits = List<Visit>(), numbers = List<Int?>.filled(@place_count, none)
  var waiting: List<Visit> = [Visit { place: source, from: source }]
  while waiting.pop() is some(visit) {
    if numbers[visit.place] is not none { continue }

    numbers[visit.place] = visits.size
    visits.push(visit)
    for at in @links_at[visit.place] {
      if passes[at] {
        waiting.push(Visit { place: @links[at].across_from(visit.place), from: visit.place })
      }
    }
  }

  // Find the lowest number that's next to each place, or to any that was reached through it. A
  // wanted place counts as a way out, which is lower than all of them.
  var lowest = List.filled(@place_count, visits.size)
  for place in wanted { lowest[place] = -1 }
  for visit in reverse visits {
    for at in @links_at[visit.place] {
      if passes[at] and numbers[@links[at].across_from(visit.place)] is some(number) {
        lowest[visit.place] = min(lowest[visit.place], number)
      }
    }

    lowest[visit.from] = min(lowest[visit.from], lowest[visit.place])
  }

  // A side branch starts where nothing further on leads back past the place that it came from.
  var gates = List<Size?>.filled(@place_count, none)
  gates[source] = source
  for visit in visits[1..] {
    leads_on = numbers[visit.from] is some(number) and lowest[visit.place] < number
    is_on_route = leads_on and gates[visit.from] == visit.from
    gates[visit.place] = if is_on_route { visit.place } else { gates[visit.from] }
  }

  gates
}

data Visit { place: Size, from: Size }

// Finds the links that could decide whether a place has water, when some may be open or shut.
part of network

// The links in `least` pass water, those that aren't in `most` don't, and the rest may do either.
// Marks each link whose opening could bring water to one of the places while it's dry.
//
// Places that `least` joins are wet or dry together, so they're merged into one. A link can then
// decide just if it's on a route from the source to one of the places that visits nowhere twice.
pub fn Network.deciding_links(self, least: [Bool], most: [Bool], places: [Size]) -> List<Bool> {
  require least.size == @links.size, most.size == @links.size
  require places.all(place => place < @place_count)

  source = @place_count
  fed = @fed(least)
  groups = @groups(least)
  merged_places =
    List.filled_by(@place_count, place => if fed[place] { source } else { groups[place] })
  links = @links.map(link => Link {
    pipe: merged_places[link.pipe],
    junction: merged_places[link.junction],
  })

  wanted = places.map(place => merged_places[place])
  gates = Network.new(@place_count + 1, links, [source]).gates(most, source, wanted)
  List.filled_by(links.size, at => most[at] and gates[links[at].pipe] != gates[links[at].junction])
}

// For each place, the first place that it has a path to.
fn Network.groups(self, passes: [Bool]) -> List<Size> {
  var groups = List.filled_by(@place_count, place => Size(place))
  for first in 0..@place_count {
    if groups[first] != first { continue }

    var waiting: List<Size> = [first]
    while waiting.pop() is some(place) {
      for at in @links_at[place] {
        next = @links[at].across_from(place)
        if passes[at] and groups[next] != first {
          groups[next] = first
          waiting.push(next)
        }
      }
    }
  }

  groups
}

// A place is its own gate if it's on a route from the source to a wanted place that visits nowhere
// twice. Any other is on a side branch, and its gate is the one place where that branch joins those
// routes. A place that has no path to the source has none.
fn Network.gates(self, passes: [Bool], source: Size, wanted: [Size]) -> List<Size?> {
  // Search depth first, and number the places as they're reached.
  var visits = List<Visit>(), numbers = List<Int?>.filled(@place_count, none)
  var waiting: List<Visit> = [Visit { place: source, from: source }]
  while waiting.pop() is some(visit) {
    if numbers[visit.place] is not none { continue }

    numbers[visit.place] = visits.size
    visits.push(visit)
    for at in @links_at[visit.place] {
      if passes[at] {
        waiting.push(Visit { place: @links[at].across_from(visit.place), from: visit.place })
      }
    }
  }

  // Find the lowest number that's next to each place, or to any that was reached through it. A
  // wanted place counts as a way out, which is lower than all of them.
  var lowest = List.filled(@place_count, visits.size)
  for place in wanted { lowest[place] = -1 }
  for visit in reverse visits {
    for at in @links_at[visit.place] {
      if passes[at] and numbers[@links[at].across_from(visit.place)] is some(number) {
        lowest[visit.place] = min(lowest[visit.place], number)
      }
    }

    lowest[visit.from] = min(lowest[visit.from], lowest[visit.place])
  }

  // A side branch starts where nothing further on leads back past the place that it came from.
  var gates = List<Size?>.filled(@place_count, none)
  gates[source] = source
  for visit in visits[1..] {
    leads_on = numbers[visit.from] is some(number) and lowest[visit.place] < number
    is_on_route = leads_on and gates[visit.from] == visit.from
    gates[visit.place] = if is_on_route { visit.place } else { gates[visit.from] }
  }

  gates
}

data Visit { place: Size, from: Size }

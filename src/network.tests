import random

type Place = Int where 0 <= it <= 5

test "water goes both ways along a link, and stops at one that doesn't pass it" {
  links = [
    Link { pipe: 1, junction: 0 },
    Link { pipe: 1, junction: 2 },
    Link { pipe: 3, junction: 2 },
  ]
  network = Network.new(5, links, [0])
  expect network.fed([true, true, true]) == [true, true, true, true, false]
  expect network.fed([true, false, true]) == [true, true, false, false, false]
  expect network.area_around([true, false, true], 3) == [false, false, true, true, false]
}

test "a flood matches spreading water until nothing changes" (
  joints: List<(Place, Place, Bool)>,
  sources: List<Place>,
) {
  var wet = List.filled_by(6, place => sources.has(place))
  for _ in 0..6 {
    for (a, b, passes) in joints {
      if passes and (wet[a] or wet[b]) {
        wet[a] = true
        wet[b] = true
      }
    }
  }

  links = joints.map(((pipe, junction, _)) => Link { pipe, junction })
  network = Network.new(6, links, sources.map(source => Size(source)))
  expect network.fed(joints.map(joint => joint.2)) == wet
}

test "the links to open aren't always the fewest" {
  links = [
    Link { pipe: 1, junction: 0 },
    Link { pipe: 1, junction: 2 },
    Link { pipe: 2, junction: 0 },
  ]
  network = Network.new(4, links, [0])
  shut = [false, false, false]
  expect network.links_to_open(shut, [0, 1, 2], [2, 3]) == [0, 1]
  expect network.links_to_open(shut, [0, 2, 1], [2, 3]) == [2]
  expect network.links_to_open(shut, [0, 1, 2], [3]) == []
}

test "the links to open are those left by doing without each in turn, from the last" (seed: Int) {
  var rng = random.new(seed)
  links = List.filled_by(rng.below(30), _ => Link { pipe: rng.below(12), junction: rng.below(12) })
  network = Network.new(12, links, [0, rng.below(3)])
  passes = links.map(_ => rng.chance(0.2))
  wanted = List.filled_by(rng.below(5), _ => Size(rng.below(12)))
  var ranked = List.filled_by(links.size, at => Size(at)).filter(_ => rng.chance(0.8))
  rng.shuffle(edit ranked)

  most = network.fed(List.filled_by(links.size, at => passes[at] or ranked.has(at)))
  var kept = copy ranked
  for spare in ranked.reversed() {
    rest = kept.filter(at => at != spare)
    wet = network.fed(List.filled_by(links.size, at => passes[at] or rest.has(at)))
    if wanted.all(place => wet[place] == most[place]) { kept = rest }
  }

  expect network.links_to_open(passes, ranked, wanted) == kept
}

test "a link decides if it's on the way to the place, and not if it's on a loop off to the side" {
  links = [(0, 1), (1, 2), (1, 3), (3, 4), (4, 1), (2, 5)].map(((pipe, junction)) => Link {
    pipe,
    junction,
  })

  network = Network.new(6, links, [0])
  all = List.filled(6, true)
  expect network.deciding_links(List.filled(6, false), all, [2])
    == [true, true, false, false, false, false]
  expect network.deciding_links([true, false, false, false, false, false], all, [3])
    == [false, false, true, true, true, false]
  expect network.deciding_links([true, true, false, false, false, false], all, [2])
    .all(it => not it)
}

test "the deciding links are those found by trying every way that the links could be" (seed: Int) {
  var rng = random.new(seed)
  links = List.filled_by(rng.below(12), _ => Link { pipe: rng.below(8), junction: rng.below(8) })
  network = Network.new(8, links, [0, rng.below(2)])
  most = links.map(_ => rng.chance(0.9))
  least = most.map(passes => passes and rng.chance(0.25))
  places = List.filled_by(rng.below(4), _ => Size(rng.below(8)))

  // Each bit of a choice says whether one link is open, if it's free to be.
  floods = List.filled_by(
    1 << links.size,
    choice => network.fed(
      List.filled_by(links.size, at => least[at] or (most[at] and (choice >> at) % 2 == 1))
    ),
  )
  var deciding = List.filled(links.size, false)
  for choice, wet in floods {
    for at in 0..links.size {
      if places.any(place => floods[choice | (1 << at)][place] and not wet[place]) {
        deciding[at] = true
      }
    }
  }

  expect network.deciding_links(least, most, places) == deciding
}

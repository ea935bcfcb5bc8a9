type Place = Int where 0 <= it <= 5

test "water goes both ways along a link, and stops at one that doesn't pass it" {
  links = [
    Link { pipe: 1, junction: 0 },
    Link { pipe: 1, junction: 2 },
    Link { pipe: 3, junction: 2 },
  ]
  network = Network.new(5, links, [0])
  expect network.fed([true, true, true]) == [true, true, true, true, false]
  expect network.fed([true, false, true]) == [true, true, false, false, false]
  expect network.area_around([true, false, true], 3) == [false, false, true, true, false]
}

test "a flood matches spreading water until nothing changes" (
  joints: List<(Place, Place, Bool)>,
  sources: List<Place>,
) {
  var wet = List.filled_by(6, place => sources.has(place))
  for _ in 0..6 {
    for (a, b, passes) in joints {
      if passes and (wet[a] or wet[b]) {
        wet[a] = true
        wet[b] = true
      }
    }
  }

  links = joints.map(((pipe, junction, _)) => Link { pipe, junction })
  network = Network.new(6, links, sources.map(source => Size(source)))
  expect network.fed(joints.map(joint => joint.2)) == wet
}

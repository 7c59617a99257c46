fn street(from: Junction, to: Junction) -> Street {
  Street { from, to, kind: :avenue, empty_minutes: 0 }
}

// A square with one diagonal. The second street is listed backward.
const square = [street(0, 1), street(2, 1), street(2, 3), street(3, 0), street(0, 2)]
const times: List<Size> = [2, 3, 4, 5, 7]

fn fastest_across(closed: [Size]) -> Way? {
  Satnav { streets: square, closed, minutes: times }.fastest(0, 2)
}

test "the fastest route needn't be the one with the fewest streets" {
  expect fastest_across([]) == Way { route: [0, 1], minutes: 5 }
}

test "closed streets are avoided, until there's no way left" {
  expect fastest_across([1]) == Way { route: [4], minutes: 7 }
  expect fastest_across([1, 4]) == Way { route: [3, 2], minutes: 9 }
  expect fastest_across([1, 4, 3]) is none
}

test "the longest and slowest route that there can be doesn't overflow" {
  chain = List.filled_by(max_junctions - 1, from => street(from, from + 1))
  slowest = List.filled(chain.size, Size.largest())
  way = Satnav { streets: chain, closed: [], minutes: slowest }.fastest(0, max_junctions - 1)
  expect way?.minutes == chain.size * Size.largest()
}

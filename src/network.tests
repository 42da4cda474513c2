test "the pivots of a complete graph multiply to its number of spanning trees" {
  network = Network(4, [(0, 1), (0, 2), (0, 3), (1, 2), (1, 3), (2, 3)])
  totals = network.eliminate(1.0, List.filled(4, 0.0)).totals
  expect (totals[0] * totals[1] * totals[2]).is_near(16.0, 1e-12)
  expect totals[3] == 0.0
}

test "a leak that's far smaller than the conductances isn't lost" {
  network = Network(3, [(0, 1), (1, 2), (2, 0)])
  totals = network.eliminate(1e40, [1.0, 2.0, 4.0]).totals
  expect totals[2].is_near(7.0, 1e-12)
}

test "groups are found" {
  network = Network(6, [(0, 1), (2, 3), (3, 4), (3, 4)])
  expect network.group_count() == 3
  expect network.groups() == [1, 1, 4, 4, 4, 5]
}

test "a hub is removed after its neighbors, though it has fewer" {
  resistors: List<(Size, Size)> = [(0, 1), (0, 2), (0, 3), (1, 2), (1, 2), (1, 2)]
  expect Network(4, resistors).order == [3, 0, 1, 2]
  expect Network(4, resistors, hub_count: 1).order == [1, 2, 0, 3]
}

type Place = Int where 0 <= it < 8

test "the potentials drive exactly the given currents" (wires: List<(Place, Place, i8)>) {
  var resistors = List<(Size, Size)>(), currents = List.filled(8, 0.0)
  for (a, b, current) in wires {
    if a == b { continue }
    resistors.push((a, b))
    currents[a] += F64(current)
    currents[b] -= F64(current)
  }

  potentials = Network(8, resistors).potentials(currents)
  for (a, b) in resistors {
    currents[a] -= potentials[a] - potentials[b]
    currents[b] += potentials[a] - potentials[b]
  }

  expect currents.all(left => left.abs() < 1e-9)
}

test "every node is removed once, and a hub after all that it has resistors to" (
  wires: List<(Place, Place)>,
) {
  resistors: List<(Size, Size)> =
    wires.filter(((a, b)) => a != b and a < 5).map(((a, b)) => (Size(a), Size(b)))
  order = Network(8, resistors, hub_count: 3).order
  expect order.sorted() == [0, 1, 2, 3, 4, 5, 6, 7]
  for (a, b) in resistors {
    if b >= 5 { expect order.split_where(node => node == a)[1].has(b) }
  }
}

// Sparse Gaussian elimination on a graph, pictured as a network of equal resistors.
//
// Removing a node joins its neighbors by new resistors. That only ever adds, multiplies and divides
// positive numbers, so unlike a general Cholesky factorization it loses no digits, however far
// apart the conductances are. The fit relies on this as a variance approaches zero.

// What depends only on the graph: the order of removal, and the links that each node has when its
// turn comes. Links are numbered, and a node's links are consecutive.
pub type Network {
  pub readonly order: List<Size>,
  pub readonly nodes: List<Node>,
  pub readonly links: List<Link>,
}

pub data Node { first_link: Size, end_link: Size, incoming: List<Size> }

// `to` is removed after `from`. A link that a removal made has no resistors of its own.
pub data Link { from: Size, to: Size, resistors: Size }

// `totals` has each node's whole conductance when it's removed, which is its pivot, and `shares`
// has the fraction of that which goes through each link.
pub data Elimination<T> { totals: List<T>, shares: List<T> }

// The last `hub_count` nodes are hubs. No resistor joins two of them, and each is removed only
// after the nodes that its resistors lead to.
pub fn Network.new(node_count: Size, resistors: [(Size, Size)], hub_count: Size = 0) -> Network {
  // Each node's links, as the number of resistors to each neighbor.
  var neighbors = List.filled(node_count, Map<Size, Size>())
  for (a, b) in resistors {
    neighbors[a].get_or_insert(b, 0) += 1
    neighbors[b].get_or_insert(a, 0) += 1
  }

  order = remove_all(edit neighbors, node_count - hub_count)
  var turn = List.filled(node_count, 0)
  for at, node in order { turn[node] = at }

  var nodes = List.filled(node_count, Node { first_link: 0, end_link: 0, incoming: [] })
  var links = List<Link>()
  for from in order {
    nodes[from].first_link = links.size
    for entry in neighbors[from].entry_list().sorted_by(each => turn[each.key]) {
      nodes[entry.key].incoming.push(links.size)
      links.push(Link { from, to: entry.key, resistors: entry.value })
    }

    nodes[from].end_link = links.size
  }

  Network { order, nodes, links }
}

// Returns the order of removal, and leaves each node with the links that it had in its turn.
//
// A removal takes time by the square of the node's links, so the next is always one with the
// fewest. That has to count the links that earlier removals made and took away, or a few nodes can
// end up joining all the rest to each other.
fn remove_all(edit neighbors: [Map<Size, Size>], first_hub: Int) -> List<Size> {
  var waiting_for = List.filled(neighbors.size, 0), queue = Heap<(Size, Size)>()
  for node, links in neighbors {
    if node >= first_hub { waiting_for[node] = links.size }
    if waiting_for[node] == 0 { queue.push((links.size, node), (a, b) => a < b) }
  }

  var order = List<Size>(), is_removed = List.filled(neighbors.size, false)
  while queue.pop((a, b) => a < b) is some((link_count, node)) {
    // A node is queued again whenever its links change, which leaves its earlier entries stale.
    if is_removed[node] or link_count != neighbors[node].size { continue }
    is_removed[node] = true
    order.push(node)

    around = neighbors[node].keys()
    for one in around {
      edit links = neighbors[one]
      resistors = links.swap_remove(node) else panic("a link has two ends")
      for other in around {
        if other != one { _ = links.get_or_insert(other, 0) }
      }

      if one >= first_hub and resistors > 0 { waiting_for[one] -= 1 }
      if waiting_for[one] == 0 { queue.push((links.size, one), (a, b) => a < b) }
    }
  }

  order
}

// Counts the connected groups. Only the last node of each has no links left.
pub fn Network.group_count(self) -> Size { @nodes.count(node => node.first_link == node.end_link) }

// Returns each node's group, which is named by its last node.
pub fn Network.groups(self) -> List<Size> {
  var groups = List.filled_by(@nodes.size, node => Size(node))
  for link in reverse @links { groups[link.from] = groups[link.to] }
  groups
}

// Each resistor has the given conductance, and `leaks` has each node's conductance to ground.
pub fn Network.eliminate<T: Float>(self, conductance: T, take leaks: List<T>) -> Elimination<T> {
  zero: T = 0.0
  var totals = List.filled(@nodes.size, zero), shares = List.filled(@links.size, zero)
  var conductance_to = List.filled(@nodes.size, zero)
  for from in @order {
    node = @nodes[from]
    for link in @links[node.first_link..node.end_link] {
      conductance_to[link.to] = conductance * F64(link.resistors)
    }

    for link in node.incoming {
      removed = @links[link].from
      leaks[from] += shares[link] * leaks[removed]
      to_removed = shares[link] * totals[removed]
      for other in link + 1..@nodes[removed].end_link {
        conductance_to[@links[other].to] += to_removed * shares[other]
      }
    }

    var total = leaks[from]
    for link in @links[node.first_link..node.end_link] { total += conductance_to[link.to] }
    for link in node.first_link..node.end_link {
      shares[link] = conductance_to[@links[link].to] / total
    }

    totals[from] = total
  }

  Elimination { totals, shares }
}

// Returns the potentials that result when `currents` flow into the nodes of a network of unit
// resistors, with no ground. Each group's currents must add up to 0, and its last node is put at 0.
pub fn Network.potentials(self, take currents: List<F64>) -> List<F64> {
  Elimination { totals, shares } = @eliminate(1.0, List.filled(@nodes.size, 0.0))
  for at, link in @links { currents[link.to] += shares[at] * currents[link.from] }

  var potentials = List.filled(@nodes.size, 0.0)
  for from in reverse @order {
    node = @nodes[from]
    if node.first_link == node.end_link { continue }
    potentials[from] = currents[from] / totals[from]
    for link in node.first_link..node.end_link {
      potentials[from] += shares[link] * potentials[@links[link].to]
    }
  }

  potentials
}

// Returns the levels whose differences across the network's resistors best match `values`.
pub fn Network.least_squares(self, resistors: [(Size, Size)], values: [F64]) -> List<F64> {
  // The second pass fits what the first one's rounding left behind.
  var levels = List.filled(@nodes.size, 0.0)
  for _ in 0..2 {
    var currents = List.filled(levels.size, 0.0)
    for at, residual in residuals(values, resistors, levels) {
      currents[resistors[at].0] += residual
      currents[resistors[at].1] -= residual
    }

    for node, change in @potentials(currents) { levels[node] += change }
  }

  levels
}

pub fn residuals(values: [F64], ends: [(Size, Size)], levels: [F64]) -> List<F64> {
  List.filled_by(values.size, at => values[at] - (levels[ends[at].0] - levels[ends[at].1]))
}

// Removes the nodes of the likelihood's network one by one, and adds up the power and pivots.
import ./additive { AdditiveFit }
import ./electrical { Branch }
import ./kahan { Total }
import ./network { Network }

// Stands in for a variance of zero, which would be an infinite conductance. The scores have only 16
// digits, so no result can tell the difference.
const almost_zero = 1e-60

pub data Conductances<T> { routine: T, judge: T, score: T }

pub fn conductances_of<T: Smooth>(split: [T; 3]) -> Conductances<T> {
  [routine, judge, noise] = split
  Conductances {
    routine: 1.0 / (routine + almost_zero),
    judge: 1.0 / (judge + almost_zero),
    score: 1.0 / (noise + almost_zero),
  }
}

// The two sums don't have the scores' own resistances and leftover in them yet. `means` has the one
// branch that the whole network amounts to, between each event's mean and zero.
pub data Reduction<T: Smooth> { power: Total<T>, log_determinant: Total<T>, means: List<Branch<T>> }

// The means of several events take extra time, so they're left out unless `needs_means` is true.
pub fn reduce<T: Smooth>(
  fit: AdditiveFit,
  conductances: Conductances<T>,
  needs_means: Bool,
) -> Reduction<T> {
  network = fit.with_events else return reduce_single_event(fit, conductances)
  reduce_several_events(fit, network, conductances, needs_means)
}

// Removes every routine and judge of a single event, which leaves one branch from its mean to zero.
// No link between two of them ever has a battery, so this is much faster than
// `reduce_several_events`.
fn reduce_single_event<T: Smooth>(fit: AdditiveFit, conductances: Conductances<T>) -> Reduction<T> {
  leaks = List.filled_by(fit.levels.size, node => if fit.numbering.role(node) is :routine {
    conductances.routine
  } else {
    conductances.judge
  })

  network = fit.network
  elimination = network.eliminate(conductances.score, leaks)

  absent = Branch<T> { conductance: 0.0, voltage: 0.0 }
  var to_mean = List.filled(leaks.size, absent), to_zero = List.filled(leaks.size, absent)
  for node, level in fit.levels {
    branch = Branch<T> { conductance: leaks[node], voltage: absent.voltage + level }
    if fit.numbering.role(node) is :routine {
      to_mean[node] = branch
    } else {
      to_zero[node] = branch
    }
  }

  var mean_to_zero = copy absent, power = Total<T> {}, log_determinant = Total<T> {}
  for from in network.order {
    (mean_branch, zero_branch, total) = (to_mean[from], to_zero[from], elimination.totals[from])
    for link in network.nodes[from].first_link..network.nodes[from].end_link {
      (to, share) = (network.links[link].to, elimination.shares[link])
      power.add(to_mean[to].add_parallel(mean_branch.conductance * share, mean_branch.voltage))
      power.add(to_zero[to].add_parallel(zero_branch.conductance * share, zero_branch.voltage))
    }

    in_series = mean_branch.conductance * (zero_branch.conductance / total)
    power.add(mean_to_zero.add_parallel(in_series, mean_branch.voltage - zero_branch.voltage))
    log_determinant.add((total / leaks[from]).ln())
  }

  log_determinant.add(mean_to_zero.conductance.ln())
  Reduction { power, log_determinant, means: [mean_to_zero] }
}

// With several events, each mean is a node that's removed in its turn, so that many events take
// little more time than a few. Its turn comes after its routines'. Otherwise a routine variance of
// 0 would leave loops of infinite conductance among them, where rounding would use infinite power.
fn reduce_several_events<T: Smooth>(
  fit: AdditiveFit,
  network: Network,
  conductances: Conductances<T>,
  needs_means: Bool,
) -> Reduction<T> {
  var removals = Removals.new<T>(network), power = Total<T> {}, log_determinant = Total<T> {}
  for node in network.order {
    removals.set_own_branches(fit, network, conductances, node)
    removals.inherit_branches(network, node, edit power)
    pivot = removals.finish(network, node)

    // A routine or a judge brings its own resistance to the determinant too.
    factor = match fit.numbering.role(node) {
      :routine => pivot / conductances.routine
      :judge => pivot / conductances.judge
      :event => pivot
    }

    log_determinant.add(factor.ln())
  }

  means = if needs_means { removals.means(fit, network) } else { [] }
  Reduction { power, log_determinant, means }
}

// The branches that each node had when its turn came.
data Removals<T: Smooth> {
  along_link: List<Branch<T>>,
  to_zero: List<Branch<T>>,
  totals: List<T>,               // each node's whole conductance, which is its pivot
  to_neighbor: List<Branch<T>>,  // from the node whose turn it is, while they're being worked out
}

fn Removals.new<T: Smooth>(network: Network) -> Removals<T> {
  absent = Branch<T> { conductance: 0.0, voltage: 0.0 }
  Removals {
    along_link: List.filled(network.links.size, absent),
    to_zero: List.filled(network.nodes.size, absent),
    totals: List.filled(network.nodes.size, absent.conductance),
    to_neighbor: List.filled(network.nodes.size, absent),
  }
}

// Starts a node's turn with the branches that the model gives it. Those for scores have no battery.
// A routine's to its event's mean and a judge's to zero have the node's level as their voltage.
fn Removals.set_own_branches<T: Smooth>(
  edit self,
  fit: AdditiveFit,
  network: Network,
  conductances: Conductances<T>,
  node: Size,
) {
  zero: T = 0.0
  for link in network.links[network.nodes[node].first_link..network.nodes[node].end_link] {
    is_to_own_event = link.resistors > 0 and fit.numbering.role(link.to) is :event
    @to_neighbor[link.to] = if is_to_own_event {
      Branch { conductance: conductances.routine, voltage: zero + fit.levels[node] }
    } else {
      Branch { conductance: conductances.score * F64(link.resistors), voltage: zero }
    }
  }

  if fit.numbering.role(node) is :judge {
    @to_zero[node] = Branch { conductance: conductances.judge, voltage: zero + fit.levels[node] }
  }
}

// A node that was removed joins each two of its neighbors. This adds the branches that earlier
// removals have left to this node, and the power that they use.
fn Removals.inherit_branches<T: Smooth>(
  edit self,
  network: Network,
  node: Size,
  edit power: Total<T>,
) {
  for link in network.nodes[node].incoming {
    removed = network.links[link].from
    (share, voltage) = (@along_link[link].conductance / @totals[removed], @along_link[link].voltage)
    var used = @to_zero[node].add_parallel_keeping_digits(
      @to_zero[removed].conductance * share,
      @to_zero[removed].voltage - voltage,
    )
    for other in link + 1..network.nodes[removed].end_link {
      branch = @along_link[other]
      used += @to_neighbor[network.links[other].to].add_parallel_keeping_digits(
        branch.conductance * share,
        branch.voltage - voltage,
      )
    }

    power.add(used)
  }
}

// Ends a node's turn, keeps its branches, and returns its pivot.
fn Removals.finish<T: Smooth>(edit self, network: Network, node: Size) -> T {
  var total = @to_zero[node].conductance
  for link in network.nodes[node].first_link..network.nodes[node].end_link {
    @along_link[link] = @to_neighbor[network.links[link].to]
    total += @along_link[link].conductance
  }

  @totals[node] = total
  total
}

// Once every node is removed, returns the branch between each event's mean and zero.
fn Removals.means<T: Smooth>(self, fit: AdditiveFit, network: Network) -> List<Branch<T>> {
  zero: T = 0.0
  potentials = @potentials(network)
  var currents = List.filled(potentials.size, zero)
  List.filled_by(fit.event_count(), event => {
    node = fit.numbering.of_event(event)
    resistance = @resistance_to_zero(network, node, edit currents)
    Branch { conductance: 1.0 / resistance, voltage: -potentials[node] }
  })
}

// Returns the potential that the batteries give each one.
fn Removals.potentials<T: Smooth>(self, network: Network) -> List<T> {
  zero: T = 0.0
  var potentials = List.filled(@totals.size, zero)
  for node in reverse network.order {
    var pull = @to_zero[node].conductance * @to_zero[node].voltage
    for link in network.nodes[node].first_link..network.nodes[node].end_link {
      branch = @along_link[link]
      pull += branch.conductance * (potentials[network.links[link].to] + branch.voltage)
    }

    potentials[node] = pull / @totals[node]
  }

  potentials
}

// A current into `start` reaches only the nodes on the path of first links from it. So that those
// are all that this costs, the caller lends it `currents`, which has a 0 for each node before and
// after.
fn Removals.resistance_to_zero<T: Smooth>(
  self,
  network: Network,
  start: Size,
  edit currents: [T],
) -> T {
  var from = start
  var resistance: T = 0.0
  currents[start] = 1.0
  loop {
    (node, current) = (network.nodes[from], replace(edit currents[from], 0.0))
    resistance += current * current / @totals[from]
    if node.first_link == node.end_link { return resistance }
    for link in node.first_link..node.end_link {
      currents[network.links[link].to] += current * @along_link[link].conductance / @totals[from]
    }

    from = network.links[node.first_link].to
  }
}

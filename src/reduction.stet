// Removes the nodes of the likelihood's network one by one, and adds up the power and pivots.
import ./additive { AdditiveFit }
import ./electrical { Branch }
import ./kahan { Total }
import ./network { Network }

// Stands in for a variance of zero, which would be an infinite conductance. The scores have only 16
// digits, so no result can tell the difference.
const almost_zero = 1e-60

pub data Conductances<T> { routine: T, judge: T, score: T }

pub fn conductances_of<T: Smooth>(split: [T; 3]) -> Conductances<T> {
  [routine, judge, noise] = split
  Conductances {
    routine: 1.0 / (routine + almost_zero),
    judge: 1.0 / (judge + almost_zero),
    score: 1.0 / (noise + almost_zero),
  }
}

// The two sums don't have the scores' own resistances and leftover in them yet. `means` has the one
// branch that the whole network amounts to, between each event's mean and zero.
pub data Reduction<T: Smooth> { power: Total<T>, log_determinant: Total<T>, means: List<Branch<T>> }

// The means of several events take extra time, so they're left out unless `needs_means` is true.
pub fn reduce<T: Smooth>(
  fit: AdditiveFit,
  conductances: Conductances<T>,
  needs_means: Bool,
) -> Reduction<T> {
  network = fit.with_events else return reduce_single_event(fit, conductances)
  reduce_several_events(fit, network, conductances, needs_means)
}

// Removes every routine and judge of a single event, which leaves one branch from its mean to zero.
// No link between two of them ever has a battery, so this is much faster than
// `reduce_several_events`.
fn reduce_single_event<T: Smooth>(fit: AdditiveFit, conductances: Conductances<T>) -> Reduction<T> {
  leaks = List.filled_by(fit.levels.size, node => if fit.numbering.role(node) is :routine {
    conductances.routine
  } else {
    conductances.judge
  })

  network = fit.network
  elimination = network.eliminate(conductances.score, leaks)

  absent = Branch<T> { conductance: 0.0, voltage: 0.0 }
  var to_mean = List.filled(leaks.size, absent), to_zero = List.filled(leaks.size, absent)
  for node, level in fit.levels {
    branch = Branch<T> { conductance: leaks[node], voltage: absent.voltage + level }
    if fit.numbering.role(node) is :routine {
      to_mean[node] = branch
    } else {
      to_zero[node] = branch
    }
  }

  var mean_to_zero = copy absent, power = Total<T> {}, log_determinant = Total<T> {}
  for from in network.order {
    (mean_branch, zero_branch, total) = (to_mean[from], to_zero[from], elimination.totals[from])
    for link in network.nodes[from].first_link..network.nodes[from].end_link {
      (to, share) = (network.links[link].to, elimination.shares[link])
      power.add(to_mean[to].add_parallel(mean_branch.conductance * share, mean_branch.voltage))
      power.add(to_zero[to].add_parallel(zero_branch.conductance * share, zero_branch.voltage))
    }

    in_series = mean_branch.conductance * (zero_branch.conductance / total)
    power.add(mean_to_zero.add_parallel(in_series, mean_branch.voltage - zero_branch.voltage))
    log_determinant.add((total / leaks[from]).ln())
  }

  log_determinant.add(mean_to_zero.conductance.ln())
  Reduction { power, log_determinant, means: [mean_to_zero] }
}

// Each node's whole conductance when it's removed, and its branches then, along links and to zero.
data Removals<T: Smooth> { totals: List<T>, branches: List<Branch<T>>, to_zero: List<Branch<T>> }

// With several events, each mean is a node that's removed in its turn, so that many events take
// little more time than a few. Its turn comes after its routines'. Otherwise a routine variance of
// 0 would leave loops of infinite conductance among them, where rounding would use infinite power.
fn reduce_several_events<T: Smooth>(
  fit: AdditiveFit,
  network: Network,
  conductances: Conductances<T>,
  needs_means: Bool,
) -> Reduction<T> {
  absent = Branch<T> { conductance: 0.0, voltage: 0.0 }
  var totals = List.filled(network.nodes.size, absent.conductance)
  var branches = List.filled(network.links.size, absent), to_zero = List.filled(totals.size, absent)
  var branch_to = List.filled(totals.size, absent)
  var power = Total<T> {}
  var log_determinant = Total<T> {}
  for from in network.order {
    node = network.nodes[from]
    for link in network.links[node.first_link..node.end_link] {
      branch_to[link.to] = if fit.numbering.role(link.to) is :event and link.resistors > 0 {
        Branch<T> { conductance: conductances.routine, voltage: absent.voltage + fit.levels[from] }
      } else {
        Branch<T> { ..absent, conductance: conductances.score * F64(link.resistors) }
      }
    }

    role = fit.numbering.role(from)
    if role is :judge {
      to_zero[from] = Branch<T> {
        conductance: conductances.judge,
        voltage: absent.voltage + fit.levels[from],
      }
    }

    // A node that was removed joins each two of its neighbors.
    for link in node.incoming {
      removed = network.links[link].from
      (share, voltage) = (branches[link].conductance / totals[removed], branches[link].voltage)
      var used = to_zero[from].add_parallel_keeping_digits(
        to_zero[removed].conductance * share,
        to_zero[removed].voltage - voltage,
      )
      for other in link + 1..network.nodes[removed].end_link {
        branch = branches[other]
        used += branch_to[network.links[other].to].add_parallel_keeping_digits(
          branch.conductance * share,
          branch.voltage - voltage,
        )
      }

      power.add(used)
    }

    var total = to_zero[from].conductance
    for link in node.first_link..node.end_link {
      branches[link] = branch_to[network.links[link].to]
      total += branches[link].conductance
    }

    totals[from] = total
    if role is :routine { total /= conductances.routine }
    if role is :judge { total /= conductances.judge }
    log_determinant.add(total.ln())
  }

  if not needs_means { return Reduction { power, log_determinant, means: [] } }
  means = means_to_zero(Removals { totals, branches, to_zero }, network, fit.numbering.of_event(0))
  Reduction { power, log_determinant, means }
}

// Returns the one branch that the whole network amounts to, between each event's mean and zero.
fn means_to_zero<T: Smooth>(
  removals: Removals<T>,
  network: Network,
  first_event: Size,
) -> List<Branch<T>> {
  Removals { totals, branches, to_zero } = removals
  zero: T = 0.0
  var potentials = List.filled(totals.size, zero)
  for from in reverse network.order {
    var pull = to_zero[from].conductance * to_zero[from].voltage
    for link in network.nodes[from].first_link..network.nodes[from].end_link {
      pull += branches[link].conductance
        * (potentials[network.links[link].to] + branches[link].voltage)
    }

    potentials[from] = pull / totals[from]
  }

  var currents = List.filled(totals.size, zero), found = List<Branch<T>>()
  for event in first_event..totals.size {
    // A current into the event reaches only the nodes on the path of first links from it.
    var from = event, resistance = zero
    currents[event] = 1.0
    loop {
      (node, current) = (network.nodes[from], replace(edit currents[from], 0.0))
      resistance += current * current / totals[from]
      if node.first_link == node.end_link { break }
      for link in node.first_link..node.end_link {
        currents[network.links[link].to] += current * branches[link].conductance / totals[from]
      }

      from = network.links[node.first_link].to
    }

    found.push(Branch { conductance: 1.0 / resistance, voltage: -potentials[event] })
  }

  found
}

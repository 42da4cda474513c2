// The restricted likelihood of a split of the variance, without any matrix of scores by scores.
//
// The model is a network of resistors, each with a variance as its resistance. Every score joins
// its routine to its judge, every routine is joined to its event's mean, and every judge is joined
// to zero. Nothing joins a mean to zero, since it's unknown, and that makes the likelihood a
// restricted one. Its log determinant is the sum of the logs of the resistances and of the pivots,
// and its quadratic form is the power that the network uses.
import math
import ./additive { AdditiveFit }
import ./electrical { Branch }
import ./network { Network }

pub type Source = routine | judge | noise

// The three variances in the order of `Source`, up to a common factor.
pub type Split = [F64; 3]

// Stands in for a variance of zero, which would be an infinite conductance. The scores have only 16
// digits, so no result can tell the difference.
const almost_zero = 1e-60

// `deviance` is -2 times the restricted log-likelihood when the split is multiplied by `factor`,
// which is the best common factor for it. Both are in the additive fit's standard units.
pub data Evaluation<T> { deviance: T, factor: T }

// An event's fitted mean and its standard error, in the units of the scores.
pub data Mean { value: F64, error: F64 }

// If the scores leave no residual though they could have, the likelihood grows without limit as the
// noise goes to 0. Then the noise is 0, and the only question is how to split the rest.
pub fn is_noiseless(fit: AdditiveFit) -> Bool {
  fit.residual_squares == 0.0 and fit.residual_freedom() > 0
}

// The number of independent differences between scores that the likelihood covers. The infinite
// part of a noiseless fit is left out, since it doesn't depend on the other two variances.
pub fn contrast_count(fit: AdditiveFit) -> Int {
  fit.score_count - fit.event_count() - if is_noiseless(fit) { fit.residual_freedom() } else { 0 }
}

// T is F64, or a dual number to get derivatives too.
pub fn evaluate<T: Smooth>(fit: AdditiveFit, split: [T; 3]) -> Evaluation<T> {
  conductances = conductances_of(split)
  var Sums { power, log_determinant } = if fit.with_events is some(network) {
    reduce_events(fit, network, conductances).sums
  } else {
    reduce_to_mean(fit, conductances).0
  }

  contrasts = F64(contrast_count(fit))
  power.add(conductances.score * fit.residual_squares)
  log_determinant.add(-conductances.score.ln() * (contrasts + F64(fit.event_count())))
  factor = power.sum / contrasts
  Evaluation {
    deviance: log_determinant.sum + ((factor * math.tau).ln() + 1.0) * contrasts,
    factor,
  }
}

// Returns each event's mean, when the split is multiplied by its best factor.
pub fn means(fit: AdditiveFit, split: Split) -> List<Mean> {
  conductances = conductances_of(split)
  branches = if fit.with_events is some(network) {
    means_to_zero(reduce_events(fit, network, conductances), network, fit.numbering.of_event(0))
  } else {
    [reduce_to_mean(fit, conductances).1]
  }

  factor = evaluate(fit, split).factor
  List.filled_by(branches.size, event => Mean {
    value: fit.baselines.levels[event] + (fit.center + fit.unit * branches[event].voltage),
    error: fit.unit * (factor / branches[event].conductance).sqrt(),
  })
}

data Conductances<T> { routine: T, judge: T, score: T }

fn conductances_of<T: Smooth>(split: [T; 3]) -> Conductances<T> {
  [routine, judge, noise] = split
  Conductances {
    routine: 1.0 / (routine + almost_zero),
    judge: 1.0 / (judge + almost_zero),
    score: 1.0 / (noise + almost_zero),
  }
}

// What removing the nodes adds up to. The scores' own resistances and leftover aren't in it yet.
data Sums<T: Smooth> { power: Total<T>, log_determinant: Total<T> }

// Removes every routine and judge of a single event, which leaves one branch from its mean to zero.
// No link between two of them ever has a battery, so this is much faster than `reduce_events`.
fn reduce_to_mean<T: Smooth>(
  fit: AdditiveFit,
  conductances: Conductances<T>,
) -> (Sums<T>, Branch<T>) {
  leaks = List.filled_by(fit.levels.size, node => if fit.numbering.role(node) is :routine {
    conductances.routine
  } else {
    conductances.judge
  })

  network = fit.network
  elimination = network.eliminate(conductances.score, leaks)

  absent = Branch<T> { conductance: 0.0, voltage: 0.0 }
  var to_mean = List.filled(leaks.size, absent), to_zero = List.filled(leaks.size, absent)
  for node, level in fit.levels {
    branch = Branch<T> { conductance: leaks[node], voltage: absent.voltage + level }
    if fit.numbering.role(node) is :routine {
      to_mean[node] = branch
    } else {
      to_zero[node] = branch
    }
  }

  var mean_to_zero = copy absent, power = Total<T> {}, log_determinant = Total<T> {}
  for from in network.order {
    (mean_branch, zero_branch, total) = (to_mean[from], to_zero[from], elimination.totals[from])
    for link in network.nodes[from].first_link..network.nodes[from].end_link {
      (to, share) = (network.links[link].to, elimination.shares[link])
      power.add(to_mean[to].add_parallel(mean_branch.conductance * share, mean_branch.voltage))
      power.add(to_zero[to].add_parallel(zero_branch.conductance * share, zero_branch.voltage))
    }

    in_series = mean_branch.conductance * (zero_branch.conductance / total)
    power.add(mean_to_zero.add_parallel(in_series, mean_branch.voltage - zero_branch.voltage))
    log_determinant.add((total / leaks[from]).ln())
  }

  log_determinant.add(mean_to_zero.conductance.ln())
  (Sums { power, log_determinant }, mean_to_zero)
}

// Each node's whole conductance when it's removed, and its branches then, along links and to zero.
data Reduction<T: Smooth> {
  sums: Sums<T>,
  totals: List<T>,
  branches: List<Branch<T>>,
  to_zero: List<Branch<T>>,
}

// With several events, each mean is a node that's removed in its turn, so that many events take
// little more time than a few. Its turn comes after its routines'. Otherwise a routine variance of
// 0 would leave loops of infinite conductance among them, where rounding would use infinite power.
fn reduce_events<T: Smooth>(
  fit: AdditiveFit,
  network: Network,
  conductances: Conductances<T>,
) -> Reduction<T> {
  absent = Branch<T> { conductance: 0.0, voltage: 0.0 }
  var totals = List.filled(network.nodes.size, absent.conductance)
  var branches = List.filled(network.links.size, absent), to_zero = List.filled(totals.size, absent)
  var branch_to = List.filled(totals.size, absent)
  var power = Total<T> {}
  var log_determinant = Total<T> {}
  for from in network.order {
    node = network.nodes[from]
    for link in network.links[node.first_link..node.end_link] {
      branch_to[link.to] = if fit.numbering.role(link.to) is :event and link.resistors > 0 {
        Branch<T> { conductance: conductances.routine, voltage: absent.voltage + fit.levels[from] }
      } else {
        Branch<T> { ..absent, conductance: conductances.score * F64(link.resistors) }
      }
    }

    role = fit.numbering.role(from)
    if role is :judge {
      to_zero[from] = Branch<T> {
        conductance: conductances.judge,
        voltage: absent.voltage + fit.levels[from],
      }
    }

    // A node that was removed joins each two of its neighbors.
    for link in node.incoming {
      removed = network.links[link].from
      (share, voltage) = (branches[link].conductance / totals[removed], branches[link].voltage)
      var used = to_zero[from].add_parallel_keeping_digits(
        to_zero[removed].conductance * share,
        to_zero[removed].voltage - voltage,
      )
      for other in link + 1..network.nodes[removed].end_link {
        branch = branches[other]
        used += branch_to[network.links[other].to].add_parallel_keeping_digits(
          branch.conductance * share,
          branch.voltage - voltage,
        )
      }

      power.add(used)
    }

    var total = to_zero[from].conductance
    for link in node.first_link..node.end_link {
      branches[link] = branch_to[network.links[link].to]
      total += branches[link].conductance
    }

    totals[from] = total
    if role is :routine { total /= conductances.routine }
    if role is :judge { total /= conductances.judge }
    log_determinant.add(total.ln())
  }

  Reduction { sums: Sums { power, log_determinant }, totals, branches, to_zero }
}

// Returns the one branch that the whole network amounts to, between each event's mean and zero.
fn means_to_zero(
  reduction: Reduction<F64>,
  network: Network,
  first_event: Size,
) -> List<Branch<F64>> {
  Reduction { totals, branches, to_zero, .. } = reduction
  var potentials = List.filled(totals.size, 0.0)
  for from in reverse network.order {
    var pull = to_zero[from].conductance * to_zero[from].voltage
    for link in network.nodes[from].first_link..network.nodes[from].end_link {
      pull += branches[link].conductance
        * (potentials[network.links[link].to] + branches[link].voltage)
    }

    potentials[from] = pull / totals[from]
  }

  var currents = List.filled(totals.size, 0.0), found = List<Branch<F64>>()
  for event in first_event..totals.size {
    // A current into the event reaches only the nodes on the path of first links from it.
    var from = event, resistance = 0.0
    currents[event] = 1.0
    loop {
      (node, current) = (network.nodes[from], replace(edit currents[from], 0.0))
      resistance += current * current / totals[from]
      if node.first_link == node.end_link { break }
      for link in node.first_link..node.end_link {
        currents[network.links[link].to] += current * branches[link].conductance / totals[from]
      }

      from = network.links[node.first_link].to
    }

    found.push(Branch { conductance: 1.0 / resistance, voltage: -potentials[event] })
  }

  found
}

// Kahan's compensated sum. A plain sum of a million terms would drown the fit's tolerance.
data Total<T: Smooth> { sum: T = 0.0, excess: T = 0.0 }

fn Total.add<T: Smooth>(edit self, term: T) {
  corrected = term - @excess
  sum = @sum + corrected
  @excess = (sum - @sum) - corrected
  @sum = sum
}

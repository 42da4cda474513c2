// Rounds three shares to whole percents that add to 100.

// Fractions of a point that are this close count as equal.
const tie_margin = 0.0001

pub type Share = F64 where 0.0 <= it <= 100.0

// Rounds each share down, and gives the points that are left to those that lost the most.
pub fn rounded(shares: [Share; 3]) -> [Int; 3] {
  // The shares come from a division, so they may miss 100 by a rounding error.
  require 99.999999 <= shares[0] + shares[1] + shares[2] <= 100.000001

  claim result[0] + result[1] + result[2] == 100

  // Each share moves by less than a point, so a share of 0 stays 0.
  claim every at in 0..3 { F64(result[at] - 1) < shares[at] < F64(result[at] + 1) }

  var percents = [whole_part(shares[0]), whole_part(shares[1]), whole_part(shares[2])]
  left = 100 - percents[0] - percents[1] - percents[2]
  for given in 0..left {
    invariant percents[0] + percents[1] + percents[2] == 100 - left + given
    invariant F64(percents[0] - 1) < shares[0] < F64(percents[0] + 1)
    invariant F64(percents[1] - 1) < shares[1] < F64(percents[1] + 1)
    invariant F64(percents[2] - 1) < shares[2] < F64(percents[2] + 1)

    // A share that has had its point has lost less than nothing, so it can't get another.
    next = first_largest([
      shares[0] - F64(percents[0]),
      shares[1] - F64(percents[1]),
      shares[2] - F64(percents[2]),
    ])
    percents[next] += 1
  }

  percents
}

fn whole_part(share: Share) -> Int { share.to_int(0, 100) else panic("a share is from 0 to 100") }

// The position of the first loss that counts as equal to the largest.
fn first_largest(losses: [F64; 3]) -> Int {
  largest = max(losses[0], max(losses[1], losses[2]))
  if largest - losses[0] <= tie_margin { return 0 }
  if largest - losses[1] <= tie_margin { 1 } else { 2 }
}

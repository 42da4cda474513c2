test "the points that are left go to the largest fractions" {
  expect rounded([75.56, 17.68, 6.76]) == [75, 18, 7]
  expect rounded([30.3, 62.45, 7.25]) == [30, 63, 7]
  expect rounded([99.98, 0.02, 0.0]) == [100, 0, 0]
}

test "whole shares are kept, even if a division left them just short" {
  expect rounded([0.0, 100.0, 0.0]) == [0, 100, 0]
  expect rounded([0.0, 39.99999999999999, 59.99999999999999]) == [0, 40, 60]
  expect rounded([19.99999999999999, 29.99999999999999, 49.99999999999999]) == [20, 30, 50]
}

test "equal fractions go to routines, then judges, then noise" {
  expect rounded([100.0 / 3.0; 3]) == [34, 33, 33]
  expect rounded([50.0 / 3.0, 50.0 / 3.0, 200.0 / 3.0]) == [17, 17, 66]
  expect rounded([0.0, 49.5, 50.5]) == [0, 50, 50]
}

test "fractions count as equal only within 0.0001 of a point" {
  expect rounded([10.49996, 20.50004, 69.0]) == [11, 20, 69]
  expect rounded([10.49994, 20.50006, 69.0]) == [10, 21, 69]
}

test "in a chain of near ties, a point never passes over a fraction that's plainly larger" {
  expect rounded([10.33325, 20.33333, 69.33342]) == [10, 21, 69]
  expect rounded([10.66658, 20.66667, 68.66675]) == [10, 21, 69]
}

// The summary's rounding in exact arithmetic, for shares in proportion to some whole weights.
fn rounded_exactly(weights: [Int]) -> List<Int> {
  total = weights.sum()
  lost = weights.map(weight => 100 * weight % total)
  left = lost.sum() / total
  List.filled_by(3, source => {
    ahead = [0, 1, 2].count(other => {
      is_equal = (lost[other] - lost[source]).abs() * 10_000 <= total
      if is_equal { other < source } else { lost[other] > lost[source] }
    })

    100 * weights[source] / total + Int(ahead < left)
  })
}

test "every split of small weights is rounded as exact arithmetic would round it" {
  for routine in 0..40 {
    for judge in 0..40 {
      for noise in 0..40 {
        weights = [routine, judge, noise]
        if weights.sum() == 0 { continue }
        shares = weights.map(weight => 100.0 * (F64(weight) / F64(weights.sum())))
        expect rounded([shares[0], shares[1], shares[2]])[..] == rounded_exactly(weights)
      }
    }
  }
}

// The mean and the variance of simple random samples.
import math

pub fn mean(values: [F64]) -> F64 { math.exact_sum(values) / F64(values.size) }

pub fn variance(values: [F64]) -> F64 { pooled_variance([copy values]) }

// The variance that some samples share, though each has its own mean.
pub fn pooled_variance(samples: [List<F64>]) -> F64 {
  require samples.any(values => values.size >= 2)

  var squares = 0.0
  for values in samples {
    center = mean(values)
    squares += math.sum_of(values, value => (value - center) * (value - center))
  }

  squares / F64(samples.sum(values => values.size - 1))
}

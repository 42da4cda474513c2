// Kahan's compensated sum. A plain sum of a million terms would drown the fit's tolerance.
pub data Total<T: Smooth> { sum: T = 0.0, excess: T = 0.0 }

pub fn Total.add<T: Smooth>(edit self, term: T) {
  corrected = term - @excess
  sum = @sum + corrected
  @excess = (sum - @sum) - corrected
  @sum = sum
}

test "each sample in a pooled variance gives up one degree of freedom for its mean" {
  expect variance([9.0, 8.0, 4.0]) == 7.0
  expect pooled_variance([[9.0, 8.0, 4.0], [3.0, 5.0], [100.0]]) == 16.0 / 3.0
}

test "a total keeps terms that are each too small to change it" {
  var total = Total<F64> { sum: 1.0 }
  for _ in 0..1000 { total.add(1e-17) }
  expect total.sum.is_near(1.0 + 1e-14, 3e-16)
}

test "sweeping an area's own size once spots the walker 63% of the time" {
  expect rate_for(1.0) == 632_120_559
}

test "no coverage is useless or certain" {
  expect rate_for(0.0) == 1
  expect rate_for(1e9) == certain - 1
}

test "an hour that finds half leaves half for the next" {
  curve = Curve(800, certain / 2, 3)
  expect curve.found == [0, 400, 600, 700]
  expect curve.gain(3) == 100
  expect weight_after(800, certain / 2, 3) == 100
}

test "the longest and best search still leaves some weight" {
  expect weight_after(max_weight, certain - 1, max_hours) == 1
}

test "whole numbers stay close to the textbook formula" (thousandths: u16, hours: Hours) {
  coverage = F64(Int(thousandths) % 2000 + 1) / 1000.0
  left = F64(weight_after(max_weight, rate_for(coverage), hours)) / F64(max_weight)
  expect left.is_near((-coverage * F64(hours)).exp(), 1e-6)
}

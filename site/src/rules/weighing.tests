import ./samples { weighed }

test "a curve runs straight between weighings, and stops at the last" {
  curve = weighed([(0, 1500), (7, 1463), (14, 1424)]).curve
  expect curve.size == 15 and [0, 7, 10, 14].map(day => curve[day]) == [0, 247, 358, 507]
  expect weighed([(0, 1500)]).curve == [0]
}

test "half a hundredth of a percent goes up, and it's the weight that's straight" {
  expect weighed([(0, 2000), (2, 1999)]).curve == [0, 3, 5]
  expect weighed([(0, 800), (1, 799)]).curve == [0, 13]

  // A line between the rounded losses, 0.00% and 0.07%, would give 0.04%.
  expect weighed([(0, 1500), (2, 1499)]).curve == [0, 3, 7]
}

test "an egg may put weight back on" {
  expect weighed([(0, 1000), (2, 500), (4, 1000)]).curve == [0, 2500, 5000, 2500, 0]
}

test "each star is lost just past its limit" {
  stars = [0, 10, 11, 30, 31, 70, 71, 130, 131].map(air => review_for(air).stars)
  expect stars == [5, 5, 4, 4, 3, 3, 2, 2, 1]
  expect review_for(0) == :flawless and review_for(1) != :flawless
}

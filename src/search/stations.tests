test "stations cover the court" {
  expect Stations.spaced(100).count == 81 and Stations.spaced(100).at(80) == 8000
  expect Stations.spaced(3000).count == 3 and Stations.spaced(3000).at(2) == 6000
}

fn at(bearing: Bearing, meters: Meters) -> Spot { Spot { bearing, meters } }

expect at(22, 40).text() == "40 m N"
expect at(23, 100).text() == "100 m NE"
expect at(337, 101).text() == "over 100 m NW"
expect at(338, 0).text() == "0 m N"

expect at(0, 30).meters_to(at(90, 40)) == 50
expect at(90, 120).meters_to(at(270, 120)) == 240

expect at(0, 115).moved(-15, 10) == at(345, 120)

test "spots on either side of north are near each other" { expect at(355, 50).is_near(at(5, 50)) }

test "distant calls are given more room than close ones" {
  expect at(0, 10).is_near(at(0, 33)) and not at(0, 10).is_near(at(0, 34))
  expect at(0, 60).is_near(at(0, 108)) and not at(0, 60).is_near(at(0, 109))
}

test "a spot is near itself" (spot: Spot) { expect spot.is_near(spot) }

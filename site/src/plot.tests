expect point_of(Spot { bearing: 0, meters: 100 }) == Point { x: 0.0, y: -180.0 }
expect point_of(Spot { bearing: 90, meters: 25 }) == Point { x: 90.0, y: 0.0 }
expect spot_at(Point { x: -210.0, y: 0.0 }) == Spot { bearing: 270, meters: 120 }
expect spot_at(Point { x: -0.5, y: -180.0 }) == Spot { bearing: 0, meters: 100 }
expect spot_at(Point { x: 200.0, y: 200.0 }) is none

test "a tap where a spot is drawn gives that spot" (spot: Spot) {
  found = spot_at(point_of(spot)) else panic("every spot is on the diagram")
  expect found.meters == spot.meters
  expect spot.meters == 0 or found.bearing == spot.bearing
}

test "a label moves out from under another marker" {
  labels = place_labels([Point { x: 0.0, y: 0.0 }, Point { x: 0.0, y: 22.0 }])
  expect labels == [Point { x: 0.0, y: -18.0 }, Point { x: 0.0, y: 40.0 }]
}

test "birds at one spot are drawn apart, with the first left where it is" (spot: Spot) {
  points = spread(List.filled(3, point_of(spot)))
  expect points[0] == point_of(spot)
  for (a, b) in [(0, 1), (0, 2), (1, 2)] { expect points[a].distance_to(points[b]) >= 22.0 }
}

// The geometry of the round diagram. The surveyor is at (0, 0), and north is up.
//
// A distance is drawn by its square root. That gives most of the room to the nearest birds, which
// are the ones that an ear can place well.
import ./spot { Bearing, Spot, plot_meters, rim_meters }

pub const half_width = 222.0
pub const plot_radius = 180.0

pub data Point { x: F64, y: F64 }

fn Point.plus(self, offset: Point) -> Point { Point { x: @x + offset.x, y: @y + offset.y } }

fn Point.distance_to(self, other: Point) -> F64 { (@x - other.x).hypot(@y - other.y) }

pub fn toward(bearing: Int, radius: F64) -> Point {
  angle = F64(bearing).to_radians()
  Point { x: (radius * angle.sin()).round_to(1), y: (-radius * angle.cos()).round_to(1) }
}

pub fn radius_of(meters: Int) -> F64 { plot_radius * (F64(meters) / F64(plot_meters)).sqrt() }

pub fn point_of(spot: Spot) -> Point { toward(spot.bearing, radius_of(spot.meters)) }

// A point among the compass letters counts as the rim, and one in a corner is off the diagram.
pub fn spot_at(point: Point) -> Spot? {
  radius = point.x.hypot(point.y)
  if radius > half_width { return none }
  degrees = try point.x.atan2(-point.y).to_degrees().round().to_int()
  meters = F64(plot_meters) * (radius / plot_radius).powi(2)
  Spot { bearing: degrees.floor_mod(360), meters: meters.round().to_int_clamped(0, rim_meters) }
}

const marker_spacing = 22.0

// Moves each marker just clear of those before it, so that two birds in one tree both show.
pub fn spread(markers: [Point]) -> List<Point> {
  var placed = List<Point>()
  for marker in markers { placed.push(free_point_near(marker, placed)) }
  placed
}

fn free_point_near(wanted: Point, taken: [Point]) -> Point {
  for distance in 0..=48 by 4 {
    for bearing in 0..360 by 30 {
      point = wanted.plus(toward(bearing, F64(distance)))
      is_inside = point.x.hypot(point.y) < radius_of(rim_meters) + 1.0
      if is_inside and taken.all(it => it.distance_to(point) >= marker_spacing) { return point }
    }
  }

  wanted
}

// Where a label may go, measured from its marker, in order of preference.
const label_offsets: List<Point> = [
  Point { x: 0.0, y: 18.0 },
  Point { x: 0.0, y: -18.0 },
  Point { x: 29.0, y: 0.0 },
  Point { x: -29.0, y: 0.0 },
]

// Finds a place for each marker's label that's clear of the markers and of the other labels. In a
// crowd there may be none, and the marker's number has to do.
pub fn place_labels(markers: [Point]) -> List<Point?> {
  var labels = List<Point?>()
  for marker in markers {
    places = label_offsets.map(offset => marker.plus(offset))
    labels.push(places.first_where(place => is_clear(place, markers, labels)))
  }

  labels
}

fn is_clear(place: Point, markers: [Point], labels: [Point?]) -> Bool {
  place.x.hypot(place.y) < radius_of(rim_meters) - 6.0
    and not markers.any(marker => is_within(place, marker, 26.0, 15.0))
    and not labels.any(label => label is some(other) and is_within(place, other, 34.0, 11.0))
}

fn is_within(a: Point, b: Point, across: F64, down: F64) -> Bool {
  (a.x - b.x).abs() < across and (a.y - b.y).abs() < down
}

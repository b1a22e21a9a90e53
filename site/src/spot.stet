// Where a call came from, as the surveyor judged it by ear.
import json { Json }

// Distances are judged out to here, and anything farther is just "over 100 m".
pub const plot_meters = 100
pub const rim_meters = 120

// Degrees clockwise from north.
pub type Bearing = Int where 0 <= it < 360
pub type Meters = Int where 0 <= it <= rim_meters

pub data Spot { bearing: Bearing, meters: Meters }
pub Spot is Json

const compass_points: List<Text> = ["N", "NE", "E", "SE", "S", "SW", "W", "NW"]

pub fn compass_point(bearing: Bearing) -> Text { compass_points[(bearing + 22) / 45 % 8] }

pub fn Spot.is_beyond_plot(self) -> Bool { @meters > plot_meters }

pub fn Spot.distance_text(self) -> Text {
  if @is_beyond_plot() { "over {plot_meters} m" } else { "{@meters} m" }
}

pub fn Spot.text(self) -> Text { "{@distance_text()} {compass_point(@bearing)}" }

pub fn Spot.moved(self, degrees: Int, meters: Int) -> Spot {
  Spot {
    bearing: (@bearing + degrees).floor_mod(360),
    meters: (@meters + meters).clamp(0, rim_meters),
  }
}

pub fn Spot.meters_to(self, other: Spot) -> Int {
  angle = F64(@bearing - other.bearing).to_radians()
  along = F64(@meters) * angle.cos() - F64(other.meters)
  across = F64(@meters) * angle.sin()
  along.hypot(across).round().to_int_clamped(0, 2 * rim_meters)
}

// Whether one bird could have called from both spots. A bird may move 15 m between calls, and the
// ear's error grows with distance, so two fifths of their mean distance is added to that.
pub fn Spot.is_near(self, other: Spot) -> Bool {
  @meters_to(other) <= 15 + (@meters + other.meters) / 5
}

// Pieces of SVG path data and transforms.
import ./geometry { Point }

pub fn pair(spot: Point) -> Text { "{spot.x.to_fixed(1)} {spot.y.to_fixed(1)}" }

pub fn line(points: [Point]) -> Text {
  if points.is_empty() { "" } else { "M" + points.map(pair).join("L") }
}

// A line of no length, which round caps turn into a dot.
pub fn dot(spot: Point) -> Text { "M{pair(spot)}h0" }

pub fn moved_to(spot: Point) -> Text { "translate({pair(spot)})" }

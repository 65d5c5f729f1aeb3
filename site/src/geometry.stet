// Distances are in the picture's units, with y pointing down.
import vectors

pub const width = 1100.0
pub const height = 660.0

// A position, a velocity or a force.
pub type Point = vectors.Vec2<F64>

pub fn point(x: F64, y: F64) -> Point { vectors.vec2(x, y) }

pub const zero: Point = point(0.0, 0.0)

pub fn distance(a: Point, b: Point) -> F64 { (b - a).length() }

// Angles go counterclockwise from the right, so 90 is straight up.
pub fn heading(degrees: F64) -> Point {
  point(degrees.to_radians().cos(), -degrees.to_radians().sin())
}

pub fn degrees_of(direction: Point) -> F64 { (-direction.y).atan2(direction.x).to_degrees() }

// The point between `from` and `to` that's nearest to `target`.
pub fn nearest_on(from: Point, to: Point, target: Point) -> Point {
  along = to - from
  if along.length_squared() == 0.0 { return from }
  from + along * ((target - from).dot(along) / along.length_squared()).clamp(0.0, 1.0)
}

// A rectangle, with its edges.
pub data Bounds { top_left: Point, bottom_right: Point }
  where top_left.x <= bottom_right.x and top_left.y <= bottom_right.y

pub fn Bounds.excludes(self, spot: Point) -> Bool {
  spot.x < @top_left.x
    or spot.x > @bottom_right.x
    or spot.y < @top_left.y
    or spot.y > @bottom_right.y
}

pub fn Bounds.nearest(self, spot: Point) -> Point {
  claim not @excludes(result)

  point(spot.x.clamp(@top_left.x, @bottom_right.x), spot.y.clamp(@top_left.y, @bottom_right.y))
}

// A web has no edges unless it's given some.
pub const everywhere = Bounds {
  top_left: point(-F64.infinity(), -F64.infinity()),
  bottom_right: point(F64.infinity(), F64.infinity()),
}

// A ring and its line reach a little less than this from their knot.
const margin = 10.0

// Where a ring shows whole. Its bottom edge is the floor.
pub const in_sight = Bounds {
  top_left: point(margin, margin),
  bottom_right: point(width - margin, height - margin),
}

// Whether something that reaches `radius` from `spot` would stick out of the picture. It has its
// own figures, so that a slip in `in_sight` would break the claims.
pub spec fn is_past_edge(spot: Point, radius: F64) -> Bool {
  spot.x < radius or spot.x > 1100.0 - radius or spot.y < radius or spot.y > 660.0 - radius
}

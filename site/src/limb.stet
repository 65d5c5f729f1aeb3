// A trunk, a bough or a twig. Silk sticks to all of them.
import ./geometry { Point, distance, nearest_on, point }

// It tapers from `base_radius` at its first point to `tip_radius` at its last.
pub data Limb { spine: List<Point>, base_radius: F64, tip_radius: F64 }

// The limb curves past `corners`, and only touches the first and the last.
pub fn Limb.new(base_radius: F64, corners: [(F64, F64)], tip_radius: F64 = 1.5) -> Limb {
  spine = corners.map(((x, y)) => point(x, y))
  Limb { spine: rounded(rounded(spine)), base_radius, tip_radius }
}

// Cuts off each corner, by Chaikin's method.
fn rounded(line: [Point]) -> List<Point> {
  var smooth: List<Point> = [line[0]]
  for i in 1..line.size - 1 {
    smooth.push(line[i].mix(line[i - 1], 0.25))
    smooth.push(line[i].mix(line[i + 1], 0.25))
  }

  smooth.push(line[line.size - 1])
  smooth
}

pub fn Limb.tip(self) -> Point { @spine[@spine.size - 1] }

pub fn Limb.radius_at(self, spot: Point) -> F64 {
  share = distance(@spine[0], spot) / distance(@spine[0], @tip())
  @base_radius + (@tip_radius - @base_radius) * share
}

pub fn Limb.is_within(self, reach: F64, spot: Point) -> Bool {
  for i in 1..@spine.size {
    core = nearest_on(@spine[i - 1], @spine[i], spot)
    if distance(core, spot) <= @radius_at(core) + reach { return true }
  }

  false
}

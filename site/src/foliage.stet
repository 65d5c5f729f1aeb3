// The outlines of the woods. They come from fixed seeds, so a clearing always looks the same.
import random
import ./clearing { Clearing }
import ./geometry { Point, heading, height, in_sight, point, width }
import ./limb { Limb }
import ./paths { pair }

pub fn outline(wood: Limb) -> Text {
  var left = List<Point>(), right = List<Point>()
  for i, spot in wood.spine {
    along = wood.spine[min(i + 1, wood.spine.size - 1)] - wood.spine[max(i - 1, 0)]
    side = along.normalize_or_zero().perpendicular() * wood.radius_at(spot)
    left.push(spot + side)
    right.push(spot - side)
  }

  paths.line(left + right.reversed()) + "Z"
}

// Leaves thin out away from the trunks, so that the twigs to aim at are bare.
pub fn leaves(place: Clearing, seed: Int, sprays_per_limb: Int) -> Text {
  var rng = random.new(seed), path = ""
  for wood in place.limbs() {
    for _ in 0..sprays_per_limb {
      at = rng.below(wood.spine.size - 1)
      stem = wood.spine[at].mix(wood.spine[at + 1], rng.float())
        + point(rng.normal() * 34.0, rng.normal() * 22.0 - 12.0)
      crown_width = 290.0 - stem.y * 0.16
      if min(stem.x, width - stem.x) > crown_width * (0.55 + 0.6 * rng.float()) { continue }
      path += spray(place, stem, edit rng)
    }
  }

  path
}

fn spray(place: Clearing, stem: Point, edit rng: random.Rng) -> Text {
  (turn, size) = (rng.float(), 0.7 + 0.6 * rng.float())
  blades = match place {
    :hazel => List.filled_by(3, i => leaf(stem, turn * 360.0 + F64(i) * 65.0, 27.0 * size, 0.6))
    :birch => List.filled_by(4, i => {
      hanging = stem + point(0.0, F64(i) * 11.0)
      leaf(hanging, turn * 30.0 - 145.0 + F64(i % 2) * 80.0, 16.0 * size, 0.6)
    })
    :pine => List.filled_by(9, i => leaf(stem, turn * 30.0 + F64(i) * 19.0, 34.0 * size, 0.09))
  }

  blades.join("")
}

fn leaf(stem: Point, degrees: F64, length: F64, plumpness: F64) -> Text {
  along = heading(degrees) * length
  (waist, side) = (stem + along * 0.4, along.perpendicular() * plumpness)
  "M{pair(stem)}Q{pair(waist + side)} {pair(stem + along)}Q{pair(waist - side)} {pair(stem)}"
}

// A row of distant treetops, whose crowns are about `size` wide.
pub fn skyline(place: Clearing, seed: Int, level: F64, size: F64) -> Text {
  var rng = random.new(seed), x = -20.0, path = "M-20 700V{level}"
  while x < width {
    crown = size * (0.6 + 0.8 * rng.float())
    x += crown
    foot = point(x, level + 20.0 * (x / 190.0 + F64(seed)).sin() + rng.normal() * size * 0.13)
    path += if place == :pine {
      "L{pair(foot - point(crown / 2.0, crown))}L{pair(foot)}"
    } else {
      "A{pair(point(crown, crown) * 0.6)} 0 0 1 {pair(foot)}"
    }
  }

  path + "V700Z"
}

// The mossy bank that silk lies on. Its top is level, as the floor is.
pub fn bank() -> Text { "M0 {in_sight.bottom_right.y}H{width}V{height}H0Z" }

// Tufts that grow along the bank, whose blades are about `size` long.
pub fn undergrowth(seed: Int, size: F64) -> Text {
  var rng = random.new(seed), x = 0.0, path = ""
  while x < width {
    root = point(x, in_sight.bottom_right.y + 3.0 + 5.0 * rng.float())
    for i in 0..5 {
      degrees = 30.0 + F64(i) * 25.0 + 20.0 * rng.float()
      path += leaf(root, degrees, size * (0.6 + 0.7 * rng.float()), 0.2)
    }

    x += size * (0.3 + 0.9 * rng.float())
  }

  path
}

// Short marks across the trunks.
pub fn bark(place: Clearing) -> Text {
  var rng = random.new(4), path = ""
  for trunk in place.limbs()[..2] {
    for _ in 0..70 {
      at = rng.below(trunk.spine.size - 1)
      core = trunk.spine[at].mix(trunk.spine[at + 1], rng.float())
      radius = trunk.radius_at(core)
      start = core + point((rng.float() * 1.2 - 0.9) * radius, 0.0)
      path += paths.line([start, start + point(radius * 0.6 * rng.float(), 1.0)])
    }
  }

  path
}

pub fn stars(seed: Int, count: Int) -> Text {
  var rng = random.new(seed), path = ""
  for _ in 0..count {
    path += paths.dot(point(rng.float() * width, rng.float() * 430.0))
  }

  path
}

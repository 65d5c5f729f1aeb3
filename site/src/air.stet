// Things that drift about for show. None of them affects the game.
import random
import ./event { Event }
import ./geometry { Point, height, point, width }

const lifetime_seconds = 2.0

pub type Shape = lost_thread(List<Point>) | scrap(List<Point>) | ripple | spark | morsel(Size)

pub data Wisp { key id: Int, shape: Shape, offset: Point, age: F64 = 0.0 }

pub fn Wisp.opacity(self) -> F64 { 1.0 - @age / lifetime_seconds }

// The motes are seeds that show which way the wind is blowing.
pub type Air {
  pub readonly motes: List<Point>,
  pub readonly wisps: List<Wisp> = [],
  next_id: Int = 0,
}

pub fn Air.new() -> Air {
  var rng = random.new(1)
  Air { motes: List.filled_by(36, _ => point(rng.float() * width, rng.float() * height)) }
}

pub fn Air.show(edit self, happening: Event) {
  match happening {
    :stuck(spot, _) => @add(:ripple, spot)
    :missed(_, line) => @add(:lost_thread(line), geometry.zero)
    :torn(snapped, fallen) => {
      for piece in snapped { @add(:spark, piece.from.mix(piece.to, 0.5)) }
      for piece in fallen { @add(:scrap([piece.from, piece.to]), geometry.zero) }
    }
    :reworked(_, spot, fallen) => {
      @add(:ripple, spot)
      for piece in fallen { @add(:scrap([piece.from, piece.to]), geometry.zero) }
    }
    :undone(spot) => {
      // Silk that's back in the web mustn't be seen falling too.
      @wisps.retain(wisp => wisp.shape is not :scrap(_))
      @add(:ripple, spot)
    }
    :eaten(species, spot) => @add(:morsel(species.supper), spot)
    else => return
  }
}

fn Air.add(edit self, take shape: Shape, offset: Point) {
  @wisps.push(Wisp { id: @next_id, shape, offset })
  @next_id += 1
}

pub fn Air.blow(edit self, wind: Point, seconds: F64) {
  for i, edit mote in @motes {
    moved = mote + wind * (seconds * (0.6 + 0.2 * F64(i % 5)))
    mote = point(moved.x.floor_mod(width), moved.y.floor_mod(height))
  }

  for edit wisp in @wisps {
    wisp.age += seconds
    wisp.offset += wisp.velocity(wind) * seconds
  }

  @wisps.retain(wisp => wisp.age < lifetime_seconds)
}

fn Wisp.velocity(self, wind: Point) -> Point {
  match @shape {
    :lost_thread(_) => wind + point(0.0, 30.0)
    :scrap(_) => wind + point(0.0, 260.0 * @age)
    :morsel(_) => point(0.0, -26.0)
    :ripple | :spark => geometry.zero
  }
}

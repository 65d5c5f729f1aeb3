import ./geometry { Point, point }

// `steady` is positive if the wind blows to the right. Gusts come from any side.
pub data Breeze { steady: F64, gusts: F64 }

// The waves have unrelated periods, so that the gusts don't seem to repeat.
pub fn Breeze.at(self, seconds: F64) -> Point {
  across = 0.6 * (0.55 * seconds).sin() + 0.4 * (1.3 * seconds).sin()
  down = 0.5 * (0.37 * seconds).sin() + 0.3 * (0.97 * seconds).sin()
  point(@steady + @gusts * across, @gusts * down)
}

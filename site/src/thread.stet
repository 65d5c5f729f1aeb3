// A thread in the air. Only its tip is sticky, and the rest trails behind.
import math { pi }
import ./geometry { Point, distance, heading, point }
import ./limb { Limb }
import ./spool { Lengths }
import ./web { Hold, Web }
import ./springs

pub const strands_per_length = 2
pub const one_length: F64 = springs.strand_length * F64(strands_per_length)

// The tip moves less than twice `sticking_reach` in a step, so it can't jump over a strand.
pub const step_seconds = 1.0 / 120.0
const sticking_reach = 5.0

// The tip isn't sticky this near to the spider, or it would never get clear of her footing.
const clearance = 30.0

const floating_seconds = 2.8
const sinking_speed = 55.0

pub data Aim { degrees: F64, lengths: Lengths }

// Aims straight at `target`, with just enough silk to reach it.
pub fn Aim.toward(origin: Point, target: Point) -> Aim {
  needed = (distance(origin, target) / one_length).ceil()
  Aim {
    degrees: geometry.degrees_of(target - origin),
    lengths: needed.to_int_clamped(1, spool.longest_cast),
  }
}

pub data Thread { lengths: Lengths, tip: Point, velocity: Point, age: F64 = 0.0 }

pub fn Thread.new(origin: Point, aim: Aim) -> Thread {
  // A longer thread is thrown harder, so that the air doesn't stop it before it's all paid out.
  speed = 80.0 + 1.15 * one_length * F64(aim.lengths)
  Thread { lengths: aim.lengths, tip: origin, velocity: heading(aim.degrees) * speed }
}

fn Thread.reach(self) -> F64 { one_length * F64(@lengths) }

pub fn Thread.has_missed(self) -> Bool { @age >= floating_seconds }

// Moves the tip on by one step. It gradually takes on the speed of the air.
pub fn Thread.drift(edit self, origin: Point, wind: Point) {
  @age += step_seconds
  @velocity += (wind + point(0.0, sinking_speed) - @velocity) * step_seconds
  @tip += @velocity * step_seconds

  // Once it's all paid out, it can only swing.
  if distance(origin, @tip) > @reach() {
    outward = (@tip - origin).normalize_or_zero()
    @tip = origin + outward * @reach()
    @velocity -= outward * max(0.0, @velocity.dot(outward))
  }
}

// What the tip is touching, if anything.
pub fn Thread.hold(self, origin: Point, limbs: [Limb], silk: Web) -> Hold? {
  if distance(origin, @tip) < clearance { return none }
  if limbs.any(wood => wood.is_within(sticking_reach, @tip)) { return :twig(@tip) }

  // The thread might not stretch to the strand's further end.
  :silk(silk.nearer_end(try silk.strand_near(@tip, sticking_reach), origin))
}

// Where the thread bends on its way to `end`. Slack silk billows, by little enough that no strand
// is stretched.
pub fn Thread.bends(self, origin: Point, end: Point) -> List<Point> {
  claim result.size + 1 == @lengths * strands_per_length

  count = @lengths * strands_per_length
  span = distance(origin, end)
  slack = max(0.0, @reach() * @reach() - span * span).sqrt()
  billow = (end - origin).normalize_or_zero().perpendicular() * min(slack / 8.0, span / 14.0)
  List.filled_by(count - 1, i => {
    share = F64(i + 1) / F64(count)
    origin.mix(end, share) + billow * ((pi * share).sin() * (7.0 * share - 5.0 * @age).sin())
  })
}

// Where the tip would be as each length ran out, if the wind stayed as it is and nothing was hit.
pub fn forecast(origin: Point, aim: Aim, wind: Point) -> List<Point> {
  var thread = Thread(origin, aim), marks = List<Point>()
  while marks.size < aim.lengths and not thread.has_missed() {
    thread.drift(origin, wind)
    next_mark = one_length * F64(marks.size + 1)
    if distance(origin, thread.tip) >= next_mark - 0.01 { marks.push(thread.tip) }
  }

  marks
}

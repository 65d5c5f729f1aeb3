// A thread in the air. Only its tip is sticky, and the rest trails behind.
import math { pi }
import ./geometry { Point, distance, heading, point }
import ./limb { Limb }
import ./spool { Lengths }
import ./strands { KnotId }
import ./web { Hold, Web }
import ./springs

pub const strands_per_length = 2
pub const one_length: F64 = springs.strand_length * F64(strands_per_length)

// The tip moves less than twice `sticking_reach` in a step, so it can't jump over a strand.
pub const step_seconds = 1.0 / 120.0
const sticking_reach = 5.0

// The tip isn't sticky this near to the spider, or it would never get clear of her footing.
const clearance = 30.0

// A cast may run alongside a thread that leaves the same junction. So until the tip has been this
// far from any silk, it only sticks to a strand that it meets at more than a glancing angle.
const open_air = 11.0
const glancing_degrees = 30.0

// Two rings that overlapped on wood would look joined, so the second thread shares the first's.
pub const ring_radius = 8.0

// A strand that she pulls tight is stretched by up to 2%, which tugs at whatever it has stuck to.
pub const tight_strand: F64 = springs.strand_length * 1.02

// To be tied to a knot that's just beyond its tip, a thread may stretch, but not until it snaps.
const most_stretch = 1.1

const floating_seconds = 2.8
const sinking_speed = 55.0

pub data Aim { degrees: F64, lengths: Lengths }

// Aims straight at `target`, with just enough silk to reach it.
pub fn Aim.toward(origin: Point, target: Point) -> Aim {
  needed = (distance(origin, target) / one_length).ceil()
  Aim {
    degrees: geometry.degrees_of(target - origin),
    lengths: needed.to_int_clamped(1, spool.longest_cast),
  }
}

pub data Thread {
  lengths: Lengths,
  tip: Point,
  velocity: Point,
  age: F64 = 0.0,
  is_in_the_open: Bool = false,
}

pub fn Thread.new(origin: Point, aim: Aim) -> Thread {
  // A longer thread is thrown harder, so that the air doesn't stop it before it's all paid out.
  speed = 80.0 + 1.15 * one_length * F64(aim.lengths)
  Thread { lengths: aim.lengths, tip: origin, velocity: heading(aim.degrees) * speed }
}

fn Thread.reach(self) -> F64 { one_length * F64(@lengths) }

fn Thread.can_span(self, origin: Point, end: Point) -> Bool {
  distance(origin, end) <= @reach() * most_stretch
}

pub fn Thread.has_missed(self) -> Bool { @age >= floating_seconds }

// A thread waits at its ring until the spider gets there, and meanwhile the ring may sway.
pub fn Thread.wait_at(edit self, origin: Point) {
  if @age == 0.0 { @tip = origin }
}

// Moves the tip on by one step. It gradually takes on the speed of the air.
pub fn Thread.drift(edit self, origin: Point, wind: Point) {
  @age += step_seconds
  @velocity += (wind + point(0.0, sinking_speed) - @velocity) * step_seconds
  @tip += @velocity * step_seconds

  // Once it's all paid out, it can only swing.
  if distance(origin, @tip) > @reach() {
    outward = (@tip - origin).normalize_or_zero()
    @tip = origin + outward * @reach()
    @velocity -= outward * max(0.0, @velocity.dot(outward))
  }
}

pub fn is_on_wood(limbs: [Limb], spot: Point) -> Bool {
  limbs.any(wood => wood.is_within(sticking_reach, spot))
}

// Whether `knot` has a ring that one at the tip would overlap, and the thread could be tied there.
// A ring is drawn 16 across, and a length of 40 can stretch by a tenth.
spec fn Thread.could_share(self, origin: Point, silk: Web, knot: KnotId) -> Bool {
  knot < silk.knots.size
    and silk.knots[knot].role != :bend
    and silk.has_silk_at(knot)
    and distance(@tip, silk.position(knot)) < 16.0
    and distance(origin, silk.position(knot)) <= 40.0 * F64(@lengths) * 1.1
}

// What the tip has stuck to, if anything.
pub fn Thread.feel_for_hold(edit self, origin: Point, limbs: [Limb], silk: Web) -> Hold? {
  claim @lengths == old @lengths
  claim if result is some(:new_anchor(spot)) { identical(spot, @tip) and is_on_wood(limbs, spot) }
  claim if result is some(:new_anchor(spot)) { not silk.bounds.excludes(spot) }
  claim if result is some(:old_knot(knot)) { silk.has_silk_at(knot) }

  // Threads that look joined on wood are joined: a new ring never overlaps one that the thread
  // could have been tied to.
  claim if result is some(:new_anchor(_)) {
    not any ring in 0..silk.knots.size { @could_share(origin, silk, ring) }
  }

  // Nor does it slip past such a ring. It's tied to the one that's nearest to its tip.
  claim if is_on_wood(limbs, @tip) and distance(origin, @tip) >= 30.0 {
    every ring in 0..silk.knots.size {
      if @could_share(origin, silk, ring) {
        result is some(:old_knot(tied))
          and @could_share(origin, silk, tied)
          and distance(@tip, silk.position(tied)) <= distance(@tip, silk.position(ring))
      }
    }
  }

  @is_in_the_open = @is_in_the_open or silk.strand_near(@tip, open_air) is none
  if distance(origin, @tip) < clearance { return none }
  if is_on_wood(limbs, @tip) {
    if @ring_at_tip(origin, silk) is some(ring) { return :old_knot(ring) }
    if not silk.bounds.excludes(@tip) { return :new_anchor(@tip) }
  }

  // On silk, the ring goes on a knot. That's in bounds even if the tip has dipped just past them.
  touched = try silk.strand_near_where(@tip, sticking_reach, strand => {
    @is_in_the_open or @is_crossing(silk.position(strand.from), silk.position(strand.to))
  })

  // The thread might not stretch to the strand's further end.
  knot = silk.nearer_end(touched, origin)
  if @can_span(origin, silk.position(knot)) { :old_knot(knot) } else { none }
}

// It needn't be reachable, since a ring that's cut off shows again once it's won back.
fn Thread.ring_at_tip(self, origin: Point, silk: Web) -> KnotId? {
  var nearest: KnotId? = none, least_gap = 2.0 * ring_radius
  for id, knot in silk.knots {
    invariant if nearest is some(ring) {
      @could_share(origin, silk, ring) and least_gap == distance(@tip, silk.position(ring))
    } else {
      least_gap == 16.0
    }

    invariant every ring in 0..id {
      if @could_share(origin, silk, ring) { least_gap <= distance(@tip, silk.position(ring)) }
    }

    gap = distance(@tip, knot.position)
    if gap < least_gap
        and not silk.is_bend(id)
        and silk.has_silk_at(id)
        and @can_span(origin, knot.position) {
      nearest = id
      least_gap = gap
    }
  }

  nearest
}

fn Thread.is_crossing(self, from: Point, to: Point) -> Bool {
  cosine = (to - from).normalize_or_zero().dot(@velocity.normalize_or_zero())
  cosine.abs() < glancing_degrees.to_radians().cos()
}

// The whole thread as it floats, from the spider to its tip.
pub fn Thread.line(self, origin: Point) -> List<Point> {
  [origin] + @billowing(origin, @tip, @lengths * strands_per_length) + [@tip]
}

// Where the thread bends once it has stuck at `end`. She winds half of the spare silk into the
// knot, or more if it would hang in a useless loop, and the rest sags.
pub fn Thread.bends(self, origin: Point, end: Point) -> List<Point> {
  claim result.size + 1 <= @lengths * strands_per_length

  paid = @lengths * strands_per_length
  needed = (distance(origin, end) / tight_strand).ceil().to_int_clamped(1, paid)
  @billowing(origin, end, needed + min(paid - needed, needed) / 2)
}

// The points between `count` strands. Slack silk billows, by too little to stretch any of them.
fn Thread.billowing(self, origin: Point, end: Point, count: Int) -> List<Point> {
  claim result.size + 1 == count

  (span, length) = (distance(origin, end), F64(count) * springs.strand_length)
  slack = max(0.0, length * length - span * span).sqrt()
  billow = (end - origin).normalize_or_zero().perpendicular() * min(slack / 8.0, span / 14.0)
  List.filled_by(count - 1, i => {
    share = F64(i + 1) / F64(count)
    origin.mix(end, share) + billow * ((pi * share).sin() * (7.0 * share - 5.0 * @age).sin())
  })
}

// `marks` has the tip's position as each length runs out, and last the place where it sticks.
pub data Forecast { marks: List<Point>, will_stick: Bool }

// How a cast would go, if the wind and the web stayed as they are.
pub fn forecast(origin: Point, aim: Aim, wind: Point, limbs: [Limb], silk: Web) -> Forecast {
  var thread = Thread(origin, aim), marks = List<Point>()
  while not thread.has_missed() {
    thread.drift(origin, wind)
    if thread.feel_for_hold(origin, limbs, silk) is not none {
      return Forecast { marks: marks + [thread.tip], will_stick: true }
    }

    next_mark = one_length * F64(marks.size + 1)
    if distance(origin, thread.tip) >= next_mark - 0.01 { marks.push(thread.tip) }
  }

  Forecast { marks, will_stick: false }
}

import ./geometry { Bounds, Point, distance, everywhere, point }
import ./springs { Load }
import ./strands { KnotId }
import ./web { Web, perch }

// A level thread from the perch to an anchor that's 400 away. Knot n is n strands along it.
pub fn bridge(strand_count: Size, bounds: Bounds = everywhere) -> Web {
  var web = Web(point(0.0, 0.0), bounds: bounds)
  bends = List.filled_by(strand_count - 1, i => point(400.0 * F64(i + 1) / F64(strand_count), 0.0))
  _ = web.spin(perch, bends, :new_anchor(point(400.0, 0.0)))
  web
}

// Adds a straight thread from a knot to a new anchor at `end`.
pub fn lay(edit web: Web, origin: KnotId, end: Point) {
  start = web.position(origin)
  count = (distance(start, end) / 20.0).ceil().to_int_clamped(1, 100)
  bends = List.filled_by(count - 1, i => start.mix(end, F64(i + 1) / F64(count)))
  _ = web.spin(origin, bends, :new_anchor(end))
}

// A web of one straight thread, with its perch at `start`.
pub fn one_thread(start: Point, end: Point) -> Web {
  var web = Web(start)
  lay(edit web, perch, end)
  web
}

pub fn tug(knot: KnotId, force: F64) -> Load { Load { knot, mass: 0.0, force: point(0.0, force) } }

// There's a floor `depth` below the perch, and the other edges are far away.
pub fn floor_at(depth: F64) -> Bounds {
  Bounds { top_left: point(-2000.0, -2000.0), bottom_right: point(2000.0, depth) }
}

// Adds a thread of `count` strands from one knot to another, which bows out by `bow` in the middle.
pub fn tie(edit web: Web, origin: KnotId, end: KnotId, count: Size, bow: Point = geometry.zero) {
  (from, to) = (web.position(origin), web.position(end))
  bends = List.filled_by(count - 1, i => {
    share = F64(i + 1) / F64(count)
    from.mix(to, share) + bow * (4.0 * share * (1.0 - share))
  })

  expect web.spin(origin, bends, :old_knot(end)).snapped.is_empty()
}

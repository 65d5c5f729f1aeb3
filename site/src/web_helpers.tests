import ./geometry { point }
import ./springs { Load }
import ./strands { KnotId }
import ./web { Web, perch }

// A level thread from the perch to a twig that's 400 away. Knot n is n strands along it.
pub fn bridge(strand_count: Size) -> Web {
  var web = Web(point(0.0, 0.0))
  bends = List.filled_by(strand_count - 1, i => point(400.0 * F64(i + 1) / F64(strand_count), 0.0))
  _ = web.spin(perch, bends, :twig(point(400.0, 0.0)))
  web
}

pub fn tug(knot: KnotId, force: F64) -> Load { Load { knot, mass: 0.0, force: point(0.0, force) } }

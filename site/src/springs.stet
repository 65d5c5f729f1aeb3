// How silk moves. Each strand is a short spring that can pull but can't push, and its weight is
// shared by the knots at its ends. A strand's mass is the unit of mass.
import ./geometry { Bounds, Point, distance, point }
import ./strands { KnotId, Strand }

pub const strand_length = 20.0

// Silk is stiff, so longer steps than this would make it shake itself apart.
pub const step_seconds = 1.0 / 360.0

pub const gravity = 150.0
const stiffness = 30_000.0
const damping = 40.0
const air_drag = 1.5
const floor_friction = 1.0

// A junction is a knot where a thread ends. The others only let a thread bend.
pub type Role = anchor | junction | bend

pub data Knot { position: Point, velocity: Point = geometry.zero, role: Role = :bend }

// A creature on the web. It pulls with `force`, besides its weight.
pub data Load { knot: KnotId, mass: F64, force: Point = geometry.zero }

pub fn tension(knots: [Knot], strand: Strand) -> F64 {
  tension_at(distance(knots[strand.from].position, knots[strand.to].position))
}

fn tension_at(span: F64) -> F64 { max(0.0, span - strand_length) * stiffness }

// Moves the knots on by one step.
pub fn step(edit knots: [Knot], strands: [Strand], loads: [Load], wind: Point, bounds: Bounds) {
  claim knots.size == old knots.size
  claim every id, was in old knots { knots[id].role == was.role }
  claim every id, was in old knots {
    if was.role == :anchor { identical(knots[id], was) }
  }

  claim every id, was in old knots {
    bounds.excludes(was.position) or not bounds.excludes(knots[id].position)
  }

  var masses = List.filled(knots.size, 0.0), forces = List.filled(knots.size, geometry.zero)
  for strand in strands {
    force = pull(knots[strand.from], knots[strand.to])
    forces[strand.from] += force
    forces[strand.to] -= force
    masses[strand.from] += 0.5
    masses[strand.to] += 0.5
  }

  // The wind only catches the silk, so this comes before the creatures' masses are added.
  for i in 0..knots.size { forces[i] += wind * (air_drag * masses[i]) }

  for load in loads {
    masses[load.knot] += load.mass
    forces[load.knot] += load.force
  }

  for i, edit knot in knots {
    // A knot has no mass once all of its strands have gone.
    if knot.role != :anchor and masses[i] > 0.0 {
      knot.accelerate(forces[i] / masses[i])
      knot.stop_at(bounds)
    }
  }
}

// The force with which a strand pulls `from` toward `to`.
fn pull(from: Knot, to: Knot) -> Point {
  span = distance(from.position, to.position)
  if span <= strand_length { return geometry.zero }
  along = (to.position - from.position) / span
  along * max(0.0, tension_at(span) + (to.velocity - from.velocity).dot(along) * damping)
}

fn Knot.accelerate(edit self, push: Point) {
  @velocity += (push + point(0.0, gravity) - @velocity * air_drag) * step_seconds
  @position += @velocity * step_seconds
}

// An edge doesn't hold a knot, which may slide along it or be lifted off, and doesn't bounce it.
fn Knot.stop_at(edit self, bounds: Bounds) {
  claim if not bounds.excludes(old @position) { identical(self, old self) }

  if not bounds.excludes(@position) { return }
  stop = bounds.nearest(@position)

  // The floor drags in proportion to how hard it's pressed, or silk would skate in every gust.
  if stop.y < @position.y {
    grip = floor_friction * @velocity.y.abs()
    @velocity.x -= @velocity.x.clamp(-grip, grip)
  }

  if stop.x != @position.x { @velocity.x = 0.0 }
  if stop.y != @position.y { @velocity.y = 0.0 }
  @position = stop
}

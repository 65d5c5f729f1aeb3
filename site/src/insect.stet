// Insects fly out of the distance toward the viewer, so each crosses the web's plane at one point.
import random
import ./geometry { Point, heading, point }
import ./springs { Load }
import ./strands { KnotId }

// Silk within `reach` of an insect catches it. It then pulls with `strength` until it's tired.
pub table Species | supper: Size | reach: F64 | mass: F64 | strength: F64 | stamina_seconds: F64 {
  moth            | 1            | 15.0       | 4.0       | 3_000.0       | 1.5
  luna            | 3            | 22.0       | 12.0      | 9_000.0       | 2.5
  beetle          | 5            | 17.0       | 70.0      | 44_000.0      | 3.5
}

// How long an insect is in sight before it crosses, and how long a swarm takes to pass.
pub const approach_seconds = 3.0
pub const swarm_seconds = 14.0

pub data Swarm { species: Species, count: Size, center: Point, radius: F64 }

pub fn Swarm.new(count: Size, species: Species, x: F64, y: F64, radius: F64) -> Swarm {
  Swarm { species, count, center: point(x, y), radius }
}

pub type Fate = coming | stuck(KnotId) | flown | dropped | eaten

pub data Insect {
  key id: Int,
  species: Species,
  fate: Fate = :coming,
  // Where it will cross, or where it left the web.
  spot: Point,
  // The time since its fate was settled, which is negative while it's still coming.
  seconds: F64,
}

// Each insect crosses somewhere in its swarm's circle, and they come at an even pace.
pub fn hatch(swarms: [Swarm], edit rng: random.Rng) -> List<Insect> {
  claim every bug in result { bug.fate == :coming }

  var insects = List<Insect>()
  for swarm in swarms {
    for i in 0..swarm.count {
      spot = swarm.center + heading(360.0 * rng.float()) * (swarm.radius * rng.float().sqrt())
      delay = approach_seconds + swarm_seconds * (F64(i) + rng.float()) / F64(swarm.count)
      insects.push(Insect { id: insects.size, species: swarm.species, spot, seconds: -delay })
    }
  }

  insects
}

pub fn Insect.knot(self) -> KnotId? {
  if @fate is :stuck(knot) { knot } else { none }
}

pub fn Insect.is_struggling(self) -> Bool {
  @fate is :stuck(_) and @seconds < @species.stamina_seconds
}

pub fn Insect.meet(edit self, fate: Fate, spot: Point) {
  self = Insect { ..self, fate, spot, seconds: 0.0 }
}

pub fn Insect.load(self) -> Load? {
  // It lunges a couple of times a second, in a new direction each time.
  effort = if @is_struggling() { @species.strength * (7.0 * @seconds).sin().abs() } else { 0.0 }
  force = heading(F64(@id) * 77.0 + @seconds * 260.0) * effort
  Load { knot: try @knot(), mass: @species.mass, force }
}

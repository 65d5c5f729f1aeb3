import ./geometry { Point, distance, point }
import ./springs { Load }
import ./strands { KnotId, route, start_is_connected }
import ./web { Web, perch }

const speed = 620.0
const mass = 10.0

pub type Spider {
  // The knot that she's on, or on her way to. It's where she casts from.
  pub readonly goal: KnotId = perch,
  pub readonly position: Point,
  pub readonly facing: Point = point(1.0, 0.0),
  // Whether she has been cut off, and is climbing her dragline back to the perch.
  pub readonly is_retreating: Bool = false,
  footing: KnotId = perch,
  // The knots that are still ahead of her, with the next one last.
  ahead: List<KnotId> = [],
}

pub fn Spider.new(silk: Web) -> Spider {
  claim silk.is_reachable(result.goal)

  proof start_is_connected(silk.strands, [perch], perch)
  Spider { position: silk.position(perch) }
}

pub fn Spider.has_arrived(self) -> Bool { @ahead.is_empty() }

pub fn Spider.load(self) -> Load { Load { knot: @footing, mass } }

// If the silk doesn't lead there, she goes back to the perch instead.
pub fn Spider.head_for(edit self, silk: Web, goal: KnotId) {
  claim silk.is_reachable(@goal)

  if silk.is_reachable(goal) and route(silk.strands, goal, @footing) is some(ahead) {
    @goal = goal
    @ahead = ahead
  } else {
    proof start_is_connected(silk.strands, [perch], perch)
    self = Spider { position: @position, facing: @facing, is_retreating: true, ahead: [perch] }
  }
}

pub fn Spider.run(edit self, silk: Web, seconds: F64) {
  claim @goal == old @goal

  var stride = speed * seconds
  while @ahead.last() is some(next) {
    way = silk.position(next) - @position
    @facing = way.normalize() else @facing
    if way.length() > stride {
      @position += @facing * stride
      return
    }

    stride -= way.length()
    @position += way
    @footing = next
    @is_retreating = false
    _ = @ahead.pop()
  }

  @position = silk.position(@footing)
}

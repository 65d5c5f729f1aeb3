import ./geometry { Point, distance, is_past_edge, point }
import ./springs { Load }
import ./strands { KnotId, Walk, route, start_is_connected, walk_is_one_piece, way_within_piece }
import ./web { Web, perch }

const speed = 620.0
const mass = 10.0

pub type Spider {
  // The knot that she's on, or on her way to. It's where she casts from.
  pub readonly goal: KnotId = perch,
  pub readonly position: Point,
  pub readonly facing: Point = point(1.0, 0.0),
  // Whether she has been cut off, and is climbing her dragline back to the perch.
  pub readonly is_retreating: Bool = false,
  // The knot that bears her weight.
  pub readonly footing: KnotId = perch,
  // The knots that are still ahead of her, with the next one last.
  ahead: List<KnotId> = [],
}
  // Her way ends at her goal.
  claim (@ahead.first() else @footing) == @goal

// Her footing and the way ahead are connected to the perch, and that way keeps to the strands.
pub spec fn Spider.keeps_to(self, silk: Web) -> Bool {
  next = @ahead.last() else @footing
  silk.is_reachable(@footing)
    and (every knot in @ahead { silk.is_reachable(knot) })
    and (next == @footing or any strand in silk.strands { strand.joins(next, @footing) })
    and every i in 1..@ahead.size {
      any strand in silk.strands { strand.joins(@ahead[i - 1], @ahead[i]) }
    }
}

pub fn Spider.new(silk: Web) -> Spider {
  claim silk.is_reachable(result.goal) and result.keeps_to(silk)

  proof start_is_connected(silk.strands, [perch], perch)
  Spider { position: silk.position(perch) }
}

pub fn Spider.has_arrived(self) -> Bool { @ahead.is_empty() }

pub fn Spider.load(self) -> Load { Load { knot: @footing, mass } }

// If the silk doesn't lead there, she goes back to the perch instead.
pub fn Spider.head_for(edit self, silk: Web, goal: KnotId) {
  claim silk.is_reachable(@goal) and @keeps_to(silk)
  claim if silk.is_reachable(goal) and silk.is_reachable(old @footing) {
    @goal == goal and @footing == old @footing and @is_retreating == old @is_retreating
  } else {
    @goal == perch and @footing == perch and @is_retreating
  }

  // She sets out from where she is.
  claim @ahead.last() == @footing and identical(@position, old @position)

  proof if silk.is_reachable(goal) { way_within_piece(silk.strands, perch, @footing, goal) }
  if silk.is_reachable(goal) and route(silk.strands, goal, @footing) is some(ahead) {
    prove every at, knot in ahead { silk.is_reachable(knot) } by {
      walk_is_one_piece(silk.strands, [perch], goal, @footing, Walk { knots: ahead }, at)
    }

    @goal = goal
    @ahead = ahead
  } else {
    proof start_is_connected(silk.strands, [perch], perch)
    self = Spider { position: @position, facing: @facing, is_retreating: true, ahead: [perch] }
  }
}

pub fn Spider.run(edit self, silk: Web, seconds: F64) {
  claim @goal == old @goal
  claim if old @keeps_to(silk) { @keeps_to(silk) }
  claim if @has_arrived() { identical(@position, silk.position(@goal)) }

  // She only moves toward a knot, so a web that's in sight keeps her in the picture.
  spec is_in_sight =
    identical(silk.bounds, geometry.in_sight) and not is_past_edge(old @position, 0.0)
  claim if is_in_sight and seconds >= 0.0 { not is_past_edge(@position, 0.0) }

  var stride = speed * seconds
  while @ahead.last() is some(next) {
    invariant if is_in_sight and seconds >= 0.0 {
      not is_past_edge(@position, 0.0) and not stride < 0.0
    }

    way = silk.position(next) - @position
    @facing = way.normalize() else @facing
    if way.length() > stride {
      share = stride / way.length()
      prove stride < 0.0 or not (share < 0.0 or share > 1.0)
      @position += way * share
      return
    }

    stride -= way.length()
    @position = silk.position(next)
    @footing = next
    @is_retreating = false
    _ = @ahead.pop()
  }

  @position = silk.position(@footing)
}

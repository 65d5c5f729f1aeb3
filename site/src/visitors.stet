// Where the insects are drawn, from their first hint in the afternoon until they've gone.
import ./commentary
import ./creatures
import ./geometry { Point, heading, point }
import ./insect { Insect, Swarm, approach_seconds }
import ./paths

const leaving_seconds = 1.2

// The circle that a swarm will cross in.
pub view Haunt(swarm: Swarm) {
  <g class="haunt {swarm.species.name}" transform={paths.moved_to(swarm.center)}>
    <circle r={swarm.radius}/>
    <g class="hint" transform="rotate(-70)">
      <creatures.Bug species={swarm.species} spread={1.0}/>
    </g>
  </g>
}

// It's apart from the circle, since it's drawn over the web and the circle is drawn under it.
pub view SwarmLabel(swarm: Swarm) {
  <text
    class="swarm-label {swarm.species.name}"
    x={swarm.center.x}
    y={swarm.center.y - swarm.radius - 7.0}
  >
    {commentary.counted(swarm.count, swarm.species)}
  </text>
}

data Pose { offset: Point = geometry.zero, degrees: F64, size: F64 = 1.0, opacity: F64 = 1.0 }

// An insect grows as it comes nearer, and is life size as it crosses the web. It has no pose while
// it's out of sight.
fn pose_of(bug: Insect) -> Pose? {
  time = bug.seconds
  bearing = 20.0 + F64(bug.id * 53 % 140)
  flutter = if bug.species == :beetle { 0.2 } else { 1.0 }
  offset = heading(bearing) * (time * 60.0)
    + point((time * 5.0).sin(), (time * 7.0).sin()) * (9.0 * flutter)
  degrees = -bearing + 18.0 * flutter * (time * 5.0).sin()
  fading = 1.0 - time / leaving_seconds

  match bug.fate {
    :coming if time > -approach_seconds => Pose {
      offset,
      degrees,
      size: 1.0 / (1.0 - time * 0.7),
      opacity: 1.0 + time / approach_seconds,
    }
    :stuck(_) if bug.is_struggling() => Pose { degrees: -bearing + 28.0 * (time * 17.0).sin() }
    :stuck(_) => Pose { degrees: -bearing }
    :flown if fading > 0.0 => Pose { offset, degrees, size: 1.0 + time * time, opacity: fading }
    :dropped if fading > 0.0 => Pose {
      offset: point(0.0, 220.0 * time * time),
      degrees,
      opacity: fading,
    }
    else => none
  }
}

pub view Visitor(bug: Insect, spot: Point) {
  live is_resting = bug.fate is :stuck(_) | :dropped and not bug.is_struggling()
  live spread = if @is_resting { 0.7 } else { 0.7 + 0.3 * (bug.seconds * 38.0).sin() }

  if pose_of(bug) is some(pose) {
    <g
      class="visitor {bug.species.name}"
      class.stuck={bug.fate is :stuck(_)}
      opacity={pose.opacity.to_fixed(2)}
      transform="{paths.moved_to(spot + pose.offset)} rotate({pose.degrees.to_fixed(0)}) scale({pose.size.to_fixed(2)})"
    >
      if bug.fate is :stuck(_) { <circle class="shimmer" r={bug.species.reach + 3.0}/> }
      <creatures.Bug species={bug.species} spread={@spread}/>
    </g>
  }
}

// The animals. Each is drawn at the origin, facing right, and then put in its place.
import ./geometry { degrees_of }
import ./paths
import ./spider { Spider }

const legs: List<Literal> = [
  "M3 0L13 -9L25 -7",
  "M3 0L9 -13L18 -18",
  "M2 0L-1 -12L-6 -18",
  "M1 0L-10 -11L-22 -11",
]

pub view Weaver(her: Spider, seconds: F64) {
  // Her legs scurry while she runs, and only stir while she waits.
  live swing = if her.has_arrived() {
    2.5 * (seconds * 2.0).sin()
  } else {
    15.0 * (seconds * 45.0).sin()
  }

  <g
    class="spider"
    transform="{paths.moved_to(her.position)} rotate({degrees_of(her.facing).to_fixed(0)})"
  >
    for side in [1, -1] {
      for i, leg in legs key i {
        turn = @swing * F64(side * (i % 2 * 2 - 1))
        <path class="leg" d={leg} transform="scale(1 {side}) rotate({turn.to_fixed(1)})"/>
      }
    }
    <ellipse class="abdomen" cx="-8" rx="10" ry="8"/>
    <path class="cross" d="M-15 0h11M-8 -4v8"/>
    <circle class="head" cx="5" r="5.2"/>
    <path class="eyes" d="M7.5 -2.2h0M7.5 2.2h0"/>
    <path class="pupils" d="M8.2 -2.2h0M8.2 2.2h0"/>
  </g>
}

// The animals. Each is drawn at the origin, facing right, and then put in its place.
import ./geometry { degrees_of }
import ./insect { Species }
import ./paths
import ./spider { Spider }

const legs: List<Literal> = [
  "M3 0L13 -9L25 -7",
  "M3 0L9 -13L18 -18",
  "M2 0L-1 -12L-6 -18",
  "M1 0L-10 -11L-22 -11",
]

pub view Weaver(her: Spider, seconds: F64) {
  // Her legs scurry while she runs, and only stir while she waits.
  live swing = if her.has_arrived() {
    2.5 * (seconds * 2.0).sin()
  } else {
    15.0 * (seconds * 45.0).sin()
  }

  <g
    class="spider"
    transform="{paths.moved_to(her.position)} rotate({degrees_of(her.facing).to_fixed(0)})"
  >
    <g class="figure">
      for side in [1, -1] {
        for i, leg in legs key i {
          turn = @swing * F64(side * (i % 2 * 2 - 1))
          <path class="leg" d={leg} transform="scale(1 {side}) rotate({turn.to_fixed(1)})"/>
        }
      }
      <ellipse class="abdomen" cx="-8" rx="10" ry="8"/>
      <path class="cross" d="M-15 0h11M-8 -4v8"/>
      <circle class="head" cx="5" r="5.2"/>
      <path class="eyes" d="M7.5 -2.2h0M7.5 2.2h0"/>
      <path class="pupils" d="M8.2 -2.2h0M8.2 2.2h0"/>
    </g>
  </g>
}

// `spread` is how far the wings are open, from 0 to 1.
pub view Bug(species: Species, spread: F64) {
  <g class={species.name}>
    for side in [1, -1] {
      <g transform="scale(1 {(spread * F64(side)).to_fixed(2)})"><Wing species={species}/></g>
    }
    if species == :beetle {
      <path
        class="feelers"
        d="M6 -6l6 -8M0 -8l-1 -8M-7 -7l-7 -7M6 6l6 8M0 8l-1 8M-7 7l-7 7M14 -3q7 -6 11 1M14 3q7 6 11 -1"
      />
      <ellipse class="shell" cx="10" rx="6" ry="6.5"/>
      <ellipse class="shell" cx="-3" rx="13" ry="10"/>
      <path class="gleam" d="M-15 0h23M-9 -5q5 -3 11 -1"/>
    } else {
      <path class="feelers" d="M6 0q4 -1 6 -5M6 0q4 1 6 5"/>
      <ellipse class="fur" rx="7.5" ry="2.6"/>
    }
  </g>
}

view Wing(species: Species) {
  match species {
    :moth => {
      <path class="wing" d="M4 0Q10 9 6 17Q-2 16 -2 10Q-12 12 -9 4Z"/>
      <circle class="eyespot" cx="3" cy="10" r="1.8"/>
    }
    :luna => {
      <path class="wing" d="M5 0Q14 12 9 25Q-2 22 -3 14Q-11 17 -14 10Q-22 8 -30 11Q-22 2 -6 1Z"/>
      <circle class="eyespot" cx="4" cy="14" r="2.4"/>
    }
    :beetle => <path class="wing" d="M5 2Q4 22 -13 29Q-17 16 0 2Z"/>
  }
}

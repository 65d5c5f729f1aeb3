// The bar under the picture, and the keys. Either can do all that the pointer does.
import icons { Icon }
import widgets/shortcuts { Command }
import ./aiming
import ./double_clicks { SingleClickButton }
import ./job { Chore }
import ./picked
import ./play
import ./spool { longest_cast }

pub type Order =
  | turn(Int)
  | pay_out(Int)
  | walk(Int)
  | cast
  | rework
  | next_span
  | job(Chore)
  | undo
  | wait_for_dusk

// A held key would cast again as soon as each thread had stuck, tighten a span again and again, or
// end the next day too.
pub fn Order.repeats(self) -> Bool { self is :turn(_) | :pay_out(_) | :walk(_) | :next_span }

pub const commands: List<Command<Order>> = [
  Command { id: :turn(2), label: "Turn counterclockwise", keys: "left" },
  Command { id: :turn(-2), label: "Turn clockwise", keys: "right" },
  Command { id: :pay_out(1), label: "More silk", keys: "up" },
  Command { id: :pay_out(-1), label: "Less silk", keys: "down" },
  Command { id: :walk(1), label: "Walk to the next ring", keys: "n" },
  Command { id: :walk(-1), label: "Walk to the previous ring", keys: "p" },
  Command { id: :cast, label: "Cast", keys: "c" },
  Command { id: :rework, label: "Turn reworking on or off", keys: "r" },
  Command { id: :next_span, label: "Pick the next span", keys: "s" },
  Command { id: :job(:take_up), label: "Take up the span", keys: "u" },
  Command { id: :job(:tighten), label: "Tighten the span", keys: "t" },
  Command { id: :undo, label: "Undo her last job", keys: "z" },
  Command { id: :wait_for_dusk, label: "Wait for dusk", keys: "shift+d" },
]

pub fn obey(order: Order) {
  match order {
    :turn(by) => aiming.set_degrees(aiming.degrees + by)
    :pay_out(more) => aiming.set_lengths(aiming.aim.lengths + more)
    :walk(places) => play.walk_on(places)
    :cast => aiming.cast()
    :rework => {
      aiming.call_off()
      play.toggle_reworking()
    }
    :next_span => play.pick_next()
    :job(chore) => play.start_job(chore)
    :undo => play.undo()
    :wait_for_dusk => play.wait_for_dusk()
  }
}

pub view Controls() {
  live is_reworking = play.current.is_reworking

  <fieldset aria-label="Controls" disabled={play.current.phase != :afternoon}>
    if @is_reworking { <Reworking/> } else { <Sliders/> }
    <div class="buttons">
      <SingleClickButton class="primary" disabled={@is_reworking} on.press={obey(:cast)}>
        "Cast"
      </SingleClickButton>
      <button on.click={obey(:walk(1))}><Icon name={icons.footprints}/>"Next ring"</button>
      <button aria-pressed={@is_reworking} on.click={obey(:rework)}>
        <Icon name={icons.scissors}/>"Rework"
      </button>
      <button on.click={obey(:wait_for_dusk)}><Icon name={icons.moon}/>"Wait for dusk"</button>
    </div>
  </fieldset>
}

view Reworking() {
  live has_no_pick = play.current.picked is none

  <div class="jobs">
    <picked.Summary/>
    <button on.click={obey(:next_span)}>"Next span"</button>
    <button disabled={@has_no_pick} on.click={obey(:job(:take_up))}>"Take up"</button>
    <button disabled={@has_no_pick} on.click={obey(:job(:tighten))}>"Tighten"</button>
    <button disabled={not play.current.has_job_to_undo()} on.click={obey(:undo)}>"Undo"</button>
  </div>
}

view Sliders() {
  live lengths: Int = aiming.aim.lengths

  // A slider that has the focus keeps the arrow keys to itself.
  <div class="sliders" on.keydown={if event.key.starts_with("Arrow") { event.stop_propagation() }}>
    <label>
      <span>"Aim " <b class="degrees">"{aiming.degrees}°"</b></span>
      <input
        type="range"
        aria-label="Aim"
        min="-180"
        max="180"
        value={aiming.degrees}
        on.input={aiming.set_degrees(value)}
      />
    </label>
    <label>
      <span>"Pay out " <b class="lengths">{@lengths.with_noun("length", "lengths")}</b></span>
      <input
        type="range"
        aria-label="Pay out"
        min="1"
        max={min(longest_cast, play.current.spool.left)}
        value={@lengths}
        on.input={aiming.set_lengths(value)}
      />
    </label>
  </div>
}

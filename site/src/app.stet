// A game in which a spider casts threads across a clearing, to catch her supper at dusk.
import icons { Icon }
import widgets/shortcuts
import widgets/tooltips
import ./aiming
import ./board { Board }
import ./chooser { Chooser }
import ./controls { Controls }
import ./double_clicks
import ./dusk { Dusk }
import ./game { Game }
import ./gauges { Gauges }
import ./help { Help }
import ./play
import ./report { Report }
import ./scenery { Scenery }
import ./sound
import ./thread { Thread }
import ./web { Web }

// Nothing goes round the methods whose claims say where a thread starts, what a job removes and
// what she may eat.
claim never uses Thread.drift except [Game.float_thread, thread.forecast]
claim never uses Web.spin except [Game.make_fast]
claim never uses Web.take_up except [Game.finish_job]
claim never uses Web.tighten except [Game.finish_job]
claim never uses Dusk.eat_at except [Game.hunt]

// The sun sinks as the spool empties.
live gloom = if play.current.phase == :afternoon {
  0.5 - 0.5 * F64(play.current.spool.left) / F64(play.current.spool.capacity)
} else {
  1.0
}

view Page() {
  var is_choosing = false
  var is_reading_help = false
  var listener = shortcuts.Listener()
  live place = play.current.clearing

  <main
    class="dark"
    on.pointerup={double_clicks.note_release(event)}
    on.keydown={
      if event.key == "Escape" { aiming.call_off() }
      order = @listener.press(event, controls.commands) else return
      if order.repeats() or not event.repeat { controls.obey(order) }
    }
  >
    <header>
      <hgroup>
        <h1>"Silk Across the Clearing"</h1>
        <p>"{@place.title} · {@place.weather}"</p>
      </hgroup>
      <Gauges/>
      <Tools on.choose={@is_choosing = true} on.help={@is_reading_help = true}/>
    </header>
    <div class="theater">
      <div class="stage">
        <Scenery place={@place} gloom={@gloom}/>
        <Board/>
      </div>
      if play.current.phase == :night { <Report on.move_on={@is_choosing = true}/> }
    </div>
    <p class="message" role="status">{play.message}</p>
    <Controls/>
    if @is_choosing { <Chooser on.close={@is_choosing = false}/> }
    if @is_reading_help { <Help on.close={@is_reading_help = false}/> }
    <tooltips.Tooltips/>
  </main>
}

view Tools(on.choose, on.help) {
  <div class="tools">
    <button class="ghost" aria-label="Clearings" on.click={on.choose()}>
      <Icon name={icons.trees}/><span class="wide-only">"Clearings"</span>
    </button>
    <button
      class="ghost icon"
      aria-label="Sound"
      data-tip="Sound"
      aria-pressed={sound.is_on}
      on.click={sound.toggle()}
    >
      <Icon name={if sound.is_on { icons.volume_2 } else { icons.volume_x }}/>
    </button>
    <button class="ghost icon" aria-label="How to play" data-tip="How to play" on.click={on.help()}>
      <Icon name={icons.circle_question_mark}/>
    </button>
  </div>
}

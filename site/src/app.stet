// A game in which a spider casts threads across a clearing, to catch her supper at dusk.
import widgets/shortcuts
import ./aiming
import ./board { Board }
import ./controls { Controls }
import ./gauges { Gauges }
import ./play
import ./scenery { Scenery }

view Page() {
  var listener = shortcuts.Listener()
  live place = play.current.clearing

  <main
    class="dark"
    on.keydown={
      if event.key == "Escape" { aiming.call_off() }
      if @listener.press(event, controls.commands) is some(order) { controls.obey(order) }
    }
  >
    <header>
      <hgroup>
        <h1>"Silk Across the Clearing"</h1>
        <p>"{@place.title} · {@place.weather}"</p>
      </hgroup>
      <Gauges/>
    </header>
    <div class="stage">
      <Scenery place={@place} gloom={0.0}/>
      <Board/>
    </div>
    <p class="message" role="status">{play.message}</p>
    <Controls/>
  </main>
}

import widgets/dialog
import ./clearing { Clearing }
import ./play
import ./records
import ./report { Stars }
import ./scenery { Scenery }

pub view Chooser(on.close) {
  <dialog.Dialog class="roomy" aria-label="Choose a clearing" on.close={on.close()}>
    <h2>"Choose a clearing"</h2>
    <p>"Each is a fresh stay of three evenings, so the web that you have now is left behind."</p>
    <div class="places">
      for place in Clearing.all {
        <Place
          place={place}
          on.choose={
            play.start(place)
            on.close()
          }
        />
      }
    </div>
    <footer><button autofocus on.click={on.close()}>"Stay here"</button></footer>
  </dialog.Dialog>
}

view Place(place: Clearing, on.choose) {
  live best = records.best_in(place)

  <button
    class="plain place"
    aria-label={place.title}
    aria-describedby="about-{place.name}"
    on.click={on.choose()}
  >
    <div class="stage"><Scenery place={place} gloom={0.1}/></div>
    <div class="about" id="about-{place.name}">
      <strong>{place.title}</strong>
      <small>{place.weather}</small>
      <div class="row">
        <Stars supper={@best else 0}/>
        <small class="best">
          if @best is some(supper) { "Best: {supper}" } else { "No record yet" }
        </small>
      </div>
    </div>
  </button>
}

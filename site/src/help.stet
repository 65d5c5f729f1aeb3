import widgets/dialog
import widgets/shortcuts
import ./controls
import ./creatures
import ./game { silk_per_bite, silk_per_night }
import ./insect { Species }

table field_note(species: Species) -> Str {
  :moth   => "A moth is light, and easy to hold."
  :luna   => "A luna moth keeps to the edges."
  :beetle => "A beetle is heavy, and fights."
}

pub view Help(on.close) {
  <dialog.Dialog class="roomy" aria-label="How to play" on.close={on.close()}>
    <h2 tabindex="-1" autofocus>"How to play"</h2>
    <div class="halves">
      <Steps/>
      <div>
        for species in Species.all {
          <p class="specimen">
            <svg viewBox="-32 -26 64 56" aria-hidden="true">
              <g transform="rotate(-90)"><creatures.Bug species={species} spread={1.0}/></g>
            </svg>
            <span>{field_note(species)} <b>"Supper: {species.supper}"</b></span>
          </p>
        }
        <div class="wide-only"><shortcuts.Sheet commands={controls.commands}/></div>
      </div>
    </div>
    <footer><button class="primary" on.click={on.close()}>"Back to the web"</button></footer>
  </dialog.Dialog>
}

view Steps() {
  <div>
    <p>
      <b>"Cast"</b>
      "Point and click, or drag and let go. The further you point, the more silk she pays out, and "
      "it's all spent even if she misses. The dotted line turns green if the cast would stick in "
      "the wind that's blowing now. To call it off, let go on the spider."
    </p>
    <p>
      <b>"Walk"</b>
      "Each thread leaves a ring where it sticks. Pick one to cast from there, or drag to one "
      "to cast at it. She can only get to rings and catches that are joined to her perch by silk, "
      "so give her a second way home."
    </p>
    <p>
      <b>"Mind the strain"</b>
      "Spare silk sags. A tight thread stays where you put it, but a really slack one is likelier "
      "to hold a beetle. Silk turns amber and then red before it snaps."
    </p>
    <p>
      <b>"Rework"</b>
      "Turn it on, and pick a span: the silk from a ring to the next, or to a loose end. “Take up” "
      "removes it, and any silk that would then fall or be cut off is marked in orange. “Tighten” "
      "takes up to two strands out of a slack span between rings. She walks there first, and every "
      "four strands put a length on the spool, if it fits."
    </p>
    <p>
      <b>"Undo"</b>
      "While reworking, “Undo” takes back her last job, once. The silk returns, and its lengths "
      "come off the spool. It's too late if she has spent those, another thread has stuck, or dusk "
      "has come."
    </p>
    <p>
      <b>"Eat"</b>
      "At dusk the insects fly through the dotted circles. Overnight she makes {silk_per_night} "
      "lengths of silk, and {silk_per_bite} more for each point of supper, up to a full spool. The "
      "web has to last three evenings."
    </p>
  </div>
}

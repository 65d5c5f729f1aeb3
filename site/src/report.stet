// The count at the end of an evening.
import icons { Icon }
import ./clearing { last_evening, star_suppers, stars_for }
import ./insect { Species }
import ./play

table verdict(stars: Size) -> Str {
  0    => "A hungry stay"
  1    => "Enough to get by"
  2    => "Well fed"
  else => "A feast to remember"
}

table row_title(species: Species) -> Str {
  :moth   => "Moths"
  :luna   => "Luna moths"
  :beetle => "Beetles"
}

pub view Report(on.move_on) {
  live game = play.current

  <section class="report" aria-label="The evening's count">
    <h2>"Evening {@game.evening} of {last_evening}"</h2>
    <Count/>
    if @game.is_over() {
      <Ending supper={@game.supper()}/>
      <button class="primary" autofocus on.click={play.start(@game.clearing)}>"Spin again"</button>
      <button on.click={on.move_on()}>"Another clearing"</button>
    } else {
      <p class="overnight">
        "Overnight she makes {@game.new_silk().with_noun("length", "lengths")} of silk."
      </p>
      <button class="primary" autofocus on.click={play.sleep_until_morning()}>"Next day"</button>
    }
  </section>
}

view Count() {
  live evening = play.current.dusk

  <dl class="catch">
    for species in Species.all {
      if @evening.visitors(species) == 0 { continue }
      <div>
        <dt>"{row_title(species)}, {@evening.eaten(species)} of {@evening.visitors(species)}"</dt>
        <dd>"{@evening.eaten(species) * species.supper}"</dd>
      </div>
    }
    <div class="total"><dt>"Supper tonight"</dt><dd>"{@evening.supper()}"</dd></div>
  </dl>
  <dl class="damage">
    <div><dt>"Strands snapped"</dt><dd>"{@evening.snapped}"</dd></div>
    <div><dt>"Strands fallen"</dt><dd>"{@evening.fallen}"</dd></div>
    <div><dt>"Catches out of reach"</dt><dd>"{@evening.still_stuck()}"</dd></div>
  </dl>
}

view Ending(supper: Size) {
  <div class="ending">
    <Stars supper={supper}/>
    <h3>{verdict(stars_for(supper))}</h3>
    <p>
      "Supper in all: {supper}."
      if star_suppers.first_where(needed => needed > supper) is some(needed) {
        " The next star is at {needed}."
      }
    </p>
  </div>
}

pub view Stars(supper: Size) {
  <span class="stars" role="img" aria-label="{stars_for(supper)} of {star_suppers.size} stars">
    for needed in star_suppers {
      <span class.earned={supper >= needed}><Icon name={icons.star}/></span>
    }
  </span>
}

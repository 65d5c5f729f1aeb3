// The game that's being played, and the clock that drives it.
import router
import ./air { Air }
import ./clearing { Clearing }
import ./commentary
import ./event { Event }
import ./game { Game, tick_seconds }
import ./geometry { Point }
import ./job { Chore }
import ./records
import ./sound
import ./span
import ./strands { KnotId }
import ./thread { Aim }

// A hidden tab gets no frames, and the game shouldn't leap ahead when it comes back.
const longest_frame_seconds = 0.1

pub var current = new_game(:hazel)
pub var sky = Air()
var line = commentary.opening

pub live message = @line.words(@current)

fn new_game(place: Clearing) -> Game { Game(place, Random.below(1_000_000)) }

pub fn start(place: Clearing) {
  @current = new_game(place)
  @sky = Air()
  @line = commentary.opening
}

pub fn cast(aim: Aim) { _ = @current.cast(aim) }

pub fn walk_to(knot: KnotId) { _ = @current.walk_to(knot) }

// Walks to the ring that's `places` further on in `reachable_rings`, and round again at the end.
pub fn walk_on(places: Int) {
  rings = @current.web.reachable_rings()
  here = rings.find(@current.spider.goal) else return
  walk_to(rings[(here + places).floor_mod(rings.size)])
}

pub fn toggle_reworking() { @current.toggle_reworking() }

pub fn pick_near(spot: Point, reach: F64) { @current.pick(span.nearest(@current.web, spot, reach)) }

pub fn pick_next() { @current.pick(span.next(@current.web, @current.picked)) }

pub fn start_job(chore: Chore) { announce(@current.start_job(chore)) }

pub fn undo() { announce(@current.undo()) }

pub fn wait_for_dusk() { announce(@current.wait_for_dusk()) }

pub fn sleep_until_morning() {
  @current.sleep()
  @line = commentary.morning(@current)
}

task guard_stay {
  run while @current.spool.spent > 0 and not @current.is_over()

  await router.ask_before_leaving("Leave the clearing? This web won't be kept.")
}

task keep_time {
  var last_frame = await Window.next_frame(), seconds_owed = 0.0
  loop {
    now = await Window.next_frame()
    seconds = min((now - last_frame) / 1000.0, longest_frame_seconds)
    last_frame = now
    @sky.blow(@current.wind(), seconds)
    seconds_owed += seconds
    while seconds_owed >= tick_seconds {
      seconds_owed -= tick_seconds
      announce(@current.tick())
    }
  }
}

fn announce(happenings: [Event]) {
  for happening in happenings {
    if happening is :night_fell and @current.is_over() {
      records.note(@current.clearing, @current.supper())
    }

    @sky.show(happening)
    sound.play(happening)
  }

  if commentary.line_after(happenings, @current) is some(latest) { @line = latest }
}

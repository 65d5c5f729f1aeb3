// The cast that's being lined up, and how the pointer turns into walks, casts and picks.
// The picture draws `hovered` or else `aim`, and a click acts on those just as they stand.
import ./geometry { Point, distance, point }
import ./play
import ./presses
import ./strands { KnotId }
import ./thread { Aim }
import ./spool

// How near to a ring or a span a press has to be. It's in screen pixels, so that a finger can do it
// on a phone.
const grab_pixels = 18.0

// A mouse may slip this far as it's clicked, and that isn't a drag.
const slip_pixels = 4.0

// A press becomes a drag once it's `leeway` from where it began. One that's on a ring, or is the
// second of a double click, isn't a cast until then.
data Press { pointer_id: Int, start: Point, leeway: F64, is_cast: Bool }

var wanted = Aim { degrees: 2.0, lengths: 14 }
var press: Press? = none

// Where in the window the pointer last was, while it's over the picture.
var last_seen: Point? = none

// The ring that a press would walk to, or that would call off the cast that's being dragged.
pub var hovered: KnotId? = none

// She can't aim further than the silk that she has left.
pub live aim = Aim { ..@wanted, lengths: @wanted.lengths.clamp(1, max(1, play.current.spool.left)) }

pub live degrees = @wanted.degrees.round().to_int_clamped(-180, 180)

// A turn past either end comes round from the other.
pub fn set_degrees(angle: Int) {
  @wanted.degrees = F64(if angle.abs() <= 180 { angle } else { (angle + 180).floor_mod(360) - 180 })
  call_off()
}

pub fn set_lengths(lengths: Int) {
  @wanted.lengths = lengths.clamp(1, spool.longest_cast)
  @hovered = none
}

pub fn cast() {
  play.cast(@aim)
  call_off()
}

pub fn pointer_down(event: PointerEvent) {
  if event.button != 0 or @press is not none { return }
  if play.current.is_reworking {
    play.pick_near(spot_of(event), reach_of(event))
    return
  }

  if not play.current.is_ready() { return }

  // A finger or a pen may not have been seen until it landed.
  is_mouse = not event.touch and not event.pen
  if not is_mouse { follow(event) }
  is_cast = @hovered is none and not presses.is_second(event)
  pixels = if not is_cast { grab_pixels } else if is_mouse { slip_pixels } else { 0.0 }
  leeway = pixels * scale_of(event)
  @press = Press { pointer_id: event.id, start: spot_of(event), leeway, is_cast }
  if @hovered is some(knot) { play.walk_to(knot) }
}

// A browser may report a move when the pointer has gone nowhere.
pub fn pointer_move(event: PointerEvent) {
  now = point(event.client_x, event.client_y)
  if @last_seen == now { return }
  @last_seen = now
  if not play.current.is_reworking { follow(event) }
}

fn follow(event: PointerEvent) {
  if @press is some(held) {
    if held.pointer_id != event.id or distance(spot_of(event), held.start) < held.leeway { return }
    @press = Press { ..held, leeway: 0.0, is_cast: true }
    @hovered = if is_over(event, play.current.origin()) { play.current.spider.goal } else { none }
  } else {
    @hovered = ring_under(event)
  }

  if @hovered is none { @wanted = Aim.toward(play.current.origin(), spot_of(event)) }
}

// Letting go on the spider's own ring, or outside the picture, spends nothing.
pub fn pointer_up(event: PointerEvent) {
  held = @press else return
  if held.pointer_id != event.id { return }
  is_inside = 0.0 <= event.x <= event.width and 0.0 <= event.y <= event.height
  if held.is_cast and @hovered is none and is_inside { play.cast(@aim) }

  // A lit ring stays lit, so that another click there doesn't cast.
  @press = none
}

pub fn pointer_leave() {
  @hovered = none
  @last_seen = none
}

pub fn call_off() {
  @press = none
  @hovered = none
}

// A button that's let go in another window is never reported.
task call_off_when_away {
  loop {
    await Window.wait_for(["blur"])
    @press = none
  }
}

// The picture's units in one of the screen's pixels.
fn scale_of(event: PointerEvent) -> F64 { geometry.width / event.width }

fn spot_of(event: PointerEvent) -> Point { point(event.x, event.y) * scale_of(event) }

fn reach_of(event: PointerEvent) -> F64 { grab_pixels * scale_of(event) }

fn is_over(event: PointerEvent, spot: Point) -> Bool {
  distance(spot_of(event), spot) <= reach_of(event)
}

fn ring_under(event: PointerEvent) -> KnotId? {
  silk = play.current.web
  nearest = try silk.reachable_rings().min_by(knot => distance(silk.position(knot), spot_of(event)))
  if is_over(event, silk.position(nearest)) { nearest } else { none }
}

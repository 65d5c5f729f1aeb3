// The cast that's being lined up, and how the pointer turns into walks, casts and picks.
// The picture draws `lit_ring` or else `aim`, and a click acts on those just as they stand.
import ./double_clicks
import ./geometry { Point, distance, point }
import ./play
import ./strands { KnotId }
import ./thread { Aim }
import ./spool

// How near to a ring or a span a press has to be. It's in screen pixels, so that a finger can do it
// on a phone.
const grab_pixels = 18.0

// A mouse may slip this far as it's clicked, and that isn't a drag.
const slip_pixels = 4.0

// What a press is so far. It becomes a drag once it has gone `pixels_to_drag` from where it began.
table Gesture | casts_on_release: Bool | pixels_to_drag: F64? {
  click       | true                   | slip_pixels
  on_ring     | false                  | grab_pixels
  second_half | false                  | grab_pixels
  drag        | true                   | none
}

// `scale` is the picture's units in a pixel, as the press began.
data Press { pointer_id: Int, gesture: Gesture, start: Point, scale: F64 }

var wanted = Aim { degrees: 2.0, lengths: 14 }
var press: Press? = none

// Where in the window the pointer last was, while it's over the picture.
var last_seen: Point? = none

// The ring that's lit in place of the dotted line. Pressing walks to it, and letting go doesn't
// cast. It stays lit if it sways away from a pointer that's at rest.
pub var lit_ring: KnotId? = none

// She can't aim further than the silk that she has left.
pub live aim = Aim { ..@wanted, lengths: @wanted.lengths.clamp(1, max(1, play.current.spool.left)) }

pub live degrees = @wanted.degrees.round().to_int_clamped(-180, 180)

// A turn past either end comes round from the other.
pub fn set_degrees(angle: Int) {
  @wanted.degrees = F64(if angle.abs() <= 180 { angle } else { (angle + 180).floor_mod(360) - 180 })
  call_off()
}

pub fn set_lengths(lengths: Int) {
  @wanted.lengths = lengths.clamp(1, spool.longest_cast)
  @lit_ring = none
}

pub fn cast() {
  play.cast(@aim)
  call_off()
}

pub fn pointer_down(event: PointerEvent) {
  if event.button != 0 or @press is not none { return }
  if play.current.is_reworking {
    play.pick_near(spot_of(event), reach_of(event))
    return
  }

  if not play.current.is_ready() { return }

  // A finger or a pen may not have been seen until it landed.
  if not is_mouse(event) { point_at(event) }
  @press = Press {
    pointer_id: event.id,
    gesture: gesture_of(event),
    start: spot_of(event),
    scale: scale_of(event),
  }

  if @lit_ring is some(ring) { play.walk_to(ring) }
}

// Only a mouse can click on what's already shown. A finger or a pen is dragging as soon as it
// lands.
fn gesture_of(event: PointerEvent) -> Gesture {
  if @lit_ring is not none { return :on_ring }
  if double_clicks.is_second_half(event) { return :second_half }
  if is_mouse(event) { :click } else { :drag }
}

// A browser may report a move when the pointer has gone nowhere.
pub fn pointer_move(event: PointerEvent) {
  now = point(event.client_x, event.client_y)
  if @last_seen == now { return }
  @last_seen = now
  if play.current.is_reworking { return }
  if @press is some(held) { drag(held, event) } else { point_at(event) }
}

// With nothing pressed, any ring under the pointer lights.
fn point_at(event: PointerEvent) { light_or_aim(ring_under(event), event) }

// In a drag only her own ring lights, to call the cast off. Any other is something to cast at.
fn drag(held: Press, event: PointerEvent) {
  if held.pointer_id != event.id { return }
  if held.gesture.pixels_to_drag is some(pixels)
      and distance(spot_of(event), held.start) < pixels * held.scale {
    return
  }

  @press = Press { ..held, gesture: :drag }
  is_on_her_ring = is_over(event, play.current.origin())
  light_or_aim(if is_on_her_ring { play.current.spider.goal } else { none }, event)
}

fn light_or_aim(ring: KnotId?, event: PointerEvent) {
  @lit_ring = ring
  if ring is none { @wanted = Aim.toward(play.current.origin(), spot_of(event)) }
}

// Letting go on the spider's own ring, or outside the picture, spends nothing.
pub fn pointer_up(event: PointerEvent) {
  held = @press else return
  if held.pointer_id != event.id { return }
  is_inside = 0.0 <= event.x <= event.width and 0.0 <= event.y <= event.height
  if held.gesture.casts_on_release and @lit_ring is none and is_inside { play.cast(@aim) }

  // A lit ring stays lit, so that another click there doesn't cast.
  @press = none
}

pub fn pointer_leave() {
  @lit_ring = none
  @last_seen = none
}

pub fn call_off() {
  @press = none
  @lit_ring = none
}

// A button that's let go in another window is never reported.
task call_off_when_away {
  loop {
    await Window.wait_for(["blur"])
    @press = none
  }
}

fn is_mouse(event: PointerEvent) -> Bool { not event.touch and not event.pen }

// The picture's units in one of the screen's pixels.
fn scale_of(event: PointerEvent) -> F64 { geometry.width / event.width }

fn spot_of(event: PointerEvent) -> Point { point(event.x, event.y) * scale_of(event) }

fn reach_of(event: PointerEvent) -> F64 { grab_pixels * scale_of(event) }

fn is_over(event: PointerEvent, spot: Point) -> Bool {
  distance(spot_of(event), spot) <= reach_of(event)
}

fn ring_under(event: PointerEvent) -> KnotId? {
  silk = play.current.web
  nearest = try silk.reachable_rings().min_by(knot => distance(silk.position(knot), spot_of(event)))
  if is_over(event, silk.position(nearest)) { nearest } else { none }
}

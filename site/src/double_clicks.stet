// Spots the second half of a double click or tap, which mustn't cast. Stet only drops one that
// lands on a control that the first half has uncovered, which leaves the picture and "Cast" to us.
// The page reports each release to `note_release`, the picture asks `is_second_half` of each press,
// and "Cast" is a `SingleClickButton`.
import ./geometry { Bounds, Point, distance, point }

const double_click_ms = 500.0

// A finger doesn't land twice on quite the same spot.
const double_click_pixels = 24.0

data Release { spot: Point, time_ms: F64 }

var last_release: Release? = none

// This has to hear of every release, wherever it is on the page.
pub fn note_release(event: PointerEvent) {
  @last_release = Release { spot: point(event.client_x, event.client_y), time_ms: event.time_stamp }
}

// The browser counts clicks too, but doesn't give its count as a pointer goes down.
pub fn is_second_half(event: PointerEvent) -> Bool {
  first = release_just_before(event) else return false
  distance(first, point(event.client_x, event.client_y)) < double_click_pixels
}

// A button that doesn't pass on the second half of a double click.
pub view SingleClickButton(children: view(), on.press, ...button) {
  var is_second_press = false

  // A click that comes from a key has no count.
  <button
    ...
    on.pointerdown={@is_second_press = is_second_on_button(event)}
    on.click={if event.click_count == 0 or not @is_second_press { on.press() }}
  >
    children()
  </button>
}

// A button does the same wherever it's pressed, so the two halves may be anywhere on it.
fn is_second_on_button(event: PointerEvent) -> Bool {
  first = release_just_before(event) else return false
  top_left = point(event.client_x - event.x, event.client_y - event.y)
  button = Bounds { top_left, bottom_right: top_left + point(event.width, event.height) }
  is_second_half(event) or not button.excludes(first)
}

fn release_just_before(event: PointerEvent) -> Point? {
  last = try @last_release
  if event.time_stamp - last.time_ms < double_click_ms { last.spot } else { none }
}

// Spots the second half of a double click or tap, which lands on whatever the first has uncovered.
// Stet keeps that from buttons, but not from the picture, which follows the pointer for itself.
import ./geometry { Point, distance, point }

const double_click_ms = 500.0

// A finger doesn't land twice on quite the same spot.
const double_click_pixels = 24.0

data Release { spot: Point, time_ms: F64 }

var last_release: Release? = none

// This has to hear of every release, wherever it is on the page.
pub fn note_release(event: PointerEvent) {
  @last_release = Release { spot: point(event.client_x, event.client_y), time_ms: event.time_stamp }
}

// The browser counts clicks too, but doesn't give its count as a pointer goes down.
pub fn is_second(event: PointerEvent) -> Bool {
  first = @last_release else return false
  event.time_stamp - first.time_ms < double_click_ms
    and distance(first.spot, point(event.client_x, event.client_y)) < double_click_pixels
}

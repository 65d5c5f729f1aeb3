// Steps and questions that the page's tests share. Positions are in the picture's units.
import test_tabs { BrowserTab, becomes_true, css, open_tab, wait }
import ./geometry { Point, point }

// Steps

pub fn open_game() -> BrowserTab {
  tab = open_tab("/")
  tab.set_frame_rate(10)
  tab
}

pub fn choose_clearing(tab: BrowserTab, title: Str) {
  tab.click("Clearings")
  tab.click(title)
}

pub fn point_to(tab: BrowserTab, x: F64, y: F64) { tab.point_at(css(".board"), x, y) }

// Clicks wherever the mouse is, without moving it.
pub fn click(tab: BrowserTab) {
  tab.pointer_down()
  tab.pointer_up()
}

pub fn click_at(tab: BrowserTab, x: F64, y: F64) {
  point_to(tab, x, y)
  click(tab)
}

pub fn set_sliders(tab: BrowserTab, degrees: Int, lengths: Int) {
  tab.type("Aim", "{degrees}")
  tab.type("Pay out", "{lengths}")
}

// Casts, and returns while the thread is still out.
pub fn launch(tab: BrowserTab, degrees: Int, lengths: Int) {
  set_sliders(tab, degrees, lengths)
  tab.click("Cast")
}

pub fn cast(tab: BrowserTab, degrees: Int, lengths: Int) {
  launch(tab, degrees, lengths)
  wait(4s)
}

// She crosses the clearing in less than this.
const walking_time = 1s

pub fn walk_to_next_ring(tab: BrowserTab) {
  tab.click("Next ring")
  wait(walking_time)
}

pub fn pick_first_span(tab: BrowserTab) {
  tab.click("Rework")
  tab.click("Next span")
}

// `job` is "Take up" or "Tighten".
pub fn do_job(tab: BrowserTab, job: Str) {
  tab.click(job)
  wait(walking_time)
}

pub fn wait_for_count(tab: BrowserTab) {
  expect becomes_true(40s, () => tab.count(css(".report")) == 1)
}

pub fn sit_out_dusk(tab: BrowserTab) {
  tab.click("Wait for dusk")
  wait_for_count(tab)
}

// Questions about any element

pub fn text_of(tab: BrowserTab, selector: Str) -> Text { tab.texts(css(selector)).join("|") }

pub fn numbers_in(tab: BrowserTab, selector: Str) -> List<Int> {
  tab.texts(css(selector))
    .join(" ")
    .replace(".", "")
    .words()
    .list()
    .filter_map(word => word.to_int())
}

// Reads a transform that begins "translate(X Y)".
pub fn position_of(tab: BrowserTab, selector: Str) -> Point {
  transform = tab.attribute(css(selector), "transform") else panic("it has no transform")
  numbers = transform.cut(')').0
    .replace("translate(", "")
    .split(' ')
    .list()
    .map(word => word.to_float() else panic("its transform has another form"))
  point(numbers[0], numbers[1])
}

// How many separate lines or dots a path has.
pub fn pieces_in(tab: BrowserTab, selector: Str) -> Int {
  outline = tab.attribute(css(selector), "d") else panic("it isn't a path")
  outline.bytes.count(byte => byte == 'M')
}

// Where each strand of a path begins and ends.
pub fn points_in(tab: BrowserTab, selector: Str) -> List<Point> {
  outline = tab.attribute(css(selector), "d") else panic("it isn't a path")
  numbers = outline.replace("M", " ").replace("L", " ").words().list().filter_map(n => n.to_float())
  List.filled_by(numbers.size / 2, i => point(numbers[2 * i], numbers[2 * i + 1]))
}

// Questions about the game

pub fn silk_left(tab: BrowserTab) -> Int {
  text_of(tab, ".silk-left").to_int() else panic("it shows a whole number, and nothing else")
}

// The degrees and the lengths that the sliders show.
pub fn aim_shown(tab: BrowserTab) -> (Int, Int) {
  degrees = text_of(tab, ".degrees").replace("°", "").to_int() else panic("it shows an angle")
  (degrees, numbers_in(tab, ".lengths")[0])
}

pub fn strands_shown(tab: BrowserTab) -> Int {
  ["easy", "taut", "straining", "cut_off"].sum(look => pieces_in(tab, ".silk.{look}"))
}

pub fn is_reworking(tab: BrowserTab) -> Bool { tab.attribute("Rework", "aria-pressed") == "true" }

// The rings are drawn in the order that "Next ring" goes round them, and the perch is at place 0.
pub fn ring_at(tab: BrowserTab, place: Int) -> Point {
  position_of(tab, ":nth-child({place + 1} of .ring)")
}

pub fn rings_of(tab: BrowserTab) -> List<Point> {
  List.filled_by(tab.count(css(".ring")), place => ring_at(tab, place))
}

// The other end of her only thread.
pub fn far_ring(tab: BrowserTab) -> Point {
  expect tab.count(css(".ring")) == 2
  ring_at(tab, 1)
}

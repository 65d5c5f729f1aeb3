// Steps and questions that the page's tests share. Positions are in the picture's units.
import test_tabs { BrowserTab, becomes_true, css, open_tab, wait }
import ./geometry { Point, point }

pub fn open_game() -> BrowserTab {
  tab = open_tab("/")
  tab.set_frame_rate(10)
  tab
}

pub fn point_to(tab: BrowserTab, x: F64, y: F64) { tab.point_at(css(".board"), x, y) }

pub fn click_at(tab: BrowserTab, x: F64, y: F64) {
  point_to(tab, x, y)
  tab.pointer_down()
  tab.pointer_up()
}

pub fn text_of(tab: BrowserTab, selector: Str) -> Text { tab.texts(css(selector)).join("|") }

// Reads a transform that begins "translate(X Y)".
pub fn position_of(tab: BrowserTab, selector: Str) -> Point {
  transform = tab.attribute(css(selector), "transform") else panic("it has no transform")
  numbers = transform.cut(')').0
    .replace("translate(", "")
    .split(' ')
    .list()
    .map(word => word.to_float() else panic("its transform has another form"))
  point(numbers[0], numbers[1])
}

// How many separate lines or dots a path has.
pub fn pieces_in(tab: BrowserTab, selector: Str) -> Int {
  outline = tab.attribute(css(selector), "d") else panic("it isn't a path")
  outline.bytes.count(byte => byte == 'M')
}

pub fn launch(tab: BrowserTab, degrees: Int, lengths: Int) {
  tab.type("Aim", "{degrees}")
  tab.type("Pay out", "{lengths}")
  tab.click("Cast")
}

pub fn cast(tab: BrowserTab, degrees: Int, lengths: Int) {
  launch(tab, degrees, lengths)
  wait(4s)
}

pub fn numbers_in(tab: BrowserTab, selector: Str) -> List<Int> {
  tab.texts(css(selector))
    .join(" ")
    .replace(".", "")
    .words()
    .list()
    .filter_map(word => word.to_int())
}

pub fn sit_out_dusk(tab: BrowserTab) {
  tab.click("Wait for dusk")
  expect becomes_true(40s, () => tab.count(css(".report")) == 1)
}

// Where each strand of a path begins and ends.
pub fn points_in(tab: BrowserTab, selector: Str) -> List<Point> {
  outline = tab.attribute(css(selector), "d") else panic("it isn't a path")
  numbers = outline.replace("M", " ").replace("L", " ").words().list().filter_map(n => n.to_float())
  List.filled_by(numbers.size / 2, i => point(numbers[2 * i], numbers[2 * i + 1]))
}

pub fn strands_shown(tab: BrowserTab) -> Int {
  ["easy", "taut", "straining", "cut_off"].sum(look => pieces_in(tab, ".silk.{look}"))
}

pub fn pick_first_span(tab: BrowserTab) {
  tab.click("Rework")
  tab.click("Next span")
}

// A second is enough for her to walk across the clearing.
pub fn do_job(tab: BrowserTab, job: Str) {
  tab.click(job)
  wait(1s)
}

// Helpers for the tests that look at the page. Places are in cells of the floor.
import json
import test_tabs { BrowserTab, TestColor, css, open_blank_tab, wait }
import ./rules/career { Career }
import ./rules/jobs { Job }
import ./rules/layout { Layout }

// ## Opening the page

// Opens the page as a test needs it, with `save` as the stored career. Every frame has to be run,
// so there are few of them. There's only a GPU, and so a picture, in a window of a given size.
pub fn open_page(
  save: Text? = none,
  frame_rate: Int = 4,
  window: (Int, Int)? = none,
  has_touch: Bool = false,
) -> BrowserTab {
  tab = open_blank_tab()
  if save is some(text) { tab.store(:local, "career", text) }
  if has_touch { tab.add_touch_screen() }
  if window is some((width, height)) {
    tab.add_gpu()
    tab.resize(width, height)

    // Drawing is slow without a real GPU, so it's off until a test wants to look.
    tab.set_gpu_drawing(false)
  }

  tab.set_frame_rate(frame_rate)
  tab.visit("/")
  tab
}

// The save of a player who left this layout in this job.
fn save_with(job: Job, built: Layout, done: [Job] = []) -> Text {
  var career = Career()
  for finished in done { career.finish(finished) }
  career.keep(job, built)
  json.encode(career)
}

// With its picture, which takes a moment to come. A phone has a touch screen of that size.
pub fn open_plant(save: Text? = none, phone: (Int, Int)? = none) -> BrowserTab {
  window = phone else (1280, 800)
  tab = open_page(save: save, frame_rate: 5, window: window, has_touch: phone is not none)
  wait(1s)
  tab
}

pub fn open_job(job: Job, built: Layout) -> BrowserTab { open_plant(save: save_with(job, built)) }

// With no picture, and with nothing run but its head start. A frame does come before the pause,
// which is enough to set a best on the open floor.
pub fn open_paused(job: Job, built: Layout, done: [Job] = []) -> BrowserTab {
  tab = open_page(save: save_with(job, built, done: done))
  tab.click("Pause")
  tab
}

pub const first_best = "Best: £714. Next target: £750 for silver."

// With no picture. The open floor's first layout has run for a moment, and so has a best.
pub fn first_visit() -> BrowserTab {
  tab = open_page()
  wait(1s)
  expect tab.value("Delivery") == "town_bins"
  expect expected_profit(tab) == "£714" and best_line(tab) == first_best
  tab
}

// ## Reading the page

// Such as "£714", or none if the card gives no figure.
pub fn expected_profit(tab: BrowserTab) -> Text? { only(tab, ".job .expected b") }

// The card's line on the best and the next medal.
pub fn best_line(tab: BrowserTab) -> Text {
  only(tab, ".job .best") else panic("there's no such line")
}

// The label of the speed that's chosen.
pub fn chosen_speed(tab: BrowserTab) -> Text? { only(tab, "header [aria-pressed=true]") }

fn only(tab: BrowserTab, selector: Str) -> Text? {
  found = tab.texts(css(selector))
  expect found.size <= 1
  found.first()
}

// The cells of a table that are under this heading.
fn column(tab: BrowserTab, table: Str, heading: Str) -> List<Text> {
  headings = tab.texts(css("{table} thead th"))
  place = headings.find(heading) else panic("no column is headed {heading}")
  tab.texts(css("{table} tbody :is(td, th)")).chunks(headings.size).map(row => row[place])
}

// Shows the ledger, and reads a column's counts, which are in the order of the job's materials.
pub fn ledger_column(tab: BrowserTab, heading: Str) -> List<Int> {
  tab.click("Ledger")
  column(tab, ".ledger", heading).map(count_in)
}

pub fn count_in(cell: Str) -> Int {
  cell.replace(",", "").to_int() else panic("{cell} is no count")
}

// Shows the books, and reads a column: each product, the sales, the two costs, and the profit.
pub fn books_column(tab: BrowserTab, heading: Str) -> List<Text> {
  tab.click("Books")
  column(tab, ".books", heading)
}

// ## Working the controls

// This uses the keys, so it needs no picture.
pub fn select(tab: BrowserTab, machine: Str) {
  tab.focus(css("canvas"))
  for _ in 0..=21 {
    if tab.texts(css("h3")) == [machine] { return }
    tab.press("n")
  }

  panic("the keys didn't reach {machine}")
}

pub fn send_the_rest(tab: BrowserTab, from: Str, to: Str) {
  select(tab, from)
  tab.type("Send the rest to", to)
}

pub fn send_the_picks(tab: BrowserTab, from: Str, to: Str) {
  select(tab, from)
  tab.type("Send what it picks to", to)
}

// ## The picture

pub fn look(tab: BrowserTab) {
  tab.set_gpu_drawing(true)
  wait(400ms)
  tab.set_gpu_drawing(false)
}

// The hall's walls, and the room that's left around them when it's all in view. These aren't taken
// from hall.stet and camera.stet, so that the tests notice if the picture moves.
const hall_left = -0.6
const hall_top = -1.0
const hall_width = 40.9
const hall_height = 26.0
const margin = 0.4

// Where a place is on the canvas, while the whole hall is in view, centered and as large as fits.
pub fn on_canvas(tab: BrowserTab, x: F64, y: F64) -> (F64, F64) {
  canvas = tab.bounding_box(css("canvas"))
  scale =
    min(canvas.width / (hall_width + 2.0 * margin), canvas.height / (hall_height + 2.0 * margin))
  (across, down) = (x - hall_left - hall_width / 2.0, y - hall_top - hall_height / 2.0)
  (canvas.width / 2.0 + across * scale, canvas.height / 2.0 + down * scale)
}

// The middle of each label that matches, to the nearest cell.
pub fn cells_of(tab: BrowserTab, labels: Str) -> List<(Int, Int)> {
  places_of(tab, labels).map(((x, y)) => (nearest(x), nearest(y)))
}

fn nearest(cells: F64) -> Int { cells.round().to_int_clamped(-99, 99) }

pub fn places_of(tab: BrowserTab, labels: Str) -> List<(F64, F64)> {
  canvas = tab.bounding_box(css("canvas"))
  (left, top) = on_canvas(tab, 0.0, 0.0)
  scale = on_canvas(tab, 1.0, 0.0).0 - left
  tab.bounding_boxes(labels).map(
    box => (
      (box.x + box.width / 2.0 - canvas.x - left) / scale,
      (box.y + box.height / 2.0 - canvas.y - top) / scale,
    )
  )
}

pub fn point(tab: BrowserTab, x: F64, y: F64) {
  (left, top) = on_canvas(tab, x, y)
  tab.point_at(css("canvas"), left, top)
}

pub fn touch(tab: BrowserTab, x: F64, y: F64) {
  point(tab, x, y)
  tab.pointer_down()
  tab.pointer_up()
}

pub fn drag(tab: BrowserTab, from: (F64, F64), to: (F64, F64)) {
  point(tab, from.0, from.1)
  tab.pointer_down()
  point(tab, (from.0 + to.0) / 2.0, (from.1 + to.1) / 2.0)
  point(tab, to.0, to.1)
  tab.pointer_up()
}

pub type Hue = black | gray | white | red | yellow | green | blue | violet

fn hue_of(color: TestColor) -> Hue {
  (r, g, b) = (color.r, color.g, color.b)
  (least, most) = (min(r, min(g, b)), max(r, max(g, b)))
  if most < 80 { return :black }
  if most - least < 60 {
    return if least > 170 { :white } else { :gray }
  }

  if most == r {
    return if g - b > r - g { :yellow } else { :red }
  }

  if most == g { return :green }
  if r > g { :violet } else { :blue }
}

pub fn hue_at(tab: BrowserTab, x: F64, y: F64) -> Hue {
  (left, top) = on_canvas(tab, x, y)
  hue_of(tab.color_at(css("canvas"), left, top))
}

// The hues at evenly spaced places on a line.
pub fn hues_along(tab: BrowserTab, from: (F64, F64), to: (F64, F64), count: Int = 20) -> List<Hue> {
  List.filled_by(count, k => {
    t = F64(k) / F64(count - 1)
    hue_at(tab, from.0 + (to.0 - from.0) * t, from.1 + (to.1 - from.1) * t)
  })
}

// Helpers for the tests that look at the page. Places are in cells of the floor.
import json
import test_tabs { BrowserTab, TestColor, css, open_blank_tab, wait }
import ./rules/career { Career }
import ./rules/jobs { Job }
import ./rules/layout { Layout }

// Drawing is slow without a real GPU, so it's off until a test wants to look.
pub fn open_plant() -> BrowserTab { start(open_blank_tab()) }

// Opens the page for a player who left this layout in this job.
pub fn open_job(job: Job, built: Layout) -> BrowserTab {
  var career = Career()
  career.keep(job, built)
  tab = open_blank_tab()
  tab.store(:local, "career", json.encode(career))
  start(tab)
}

// Opens a job with no picture, and with nothing run but its head start.
pub fn open_paused(job: Job, built: Layout, done: [Job] = []) -> BrowserTab {
  var career = Career()
  for finished in done { career.finish(finished) }
  career.keep(job, built)
  career.turn_to(if job == :roundabout { :tins } else { :roundabout })
  tab = open_blank_tab()
  tab.store(:local, "career", json.encode(career))
  tab.set_frame_rate(4)
  tab.visit("/")
  tab.click("Pause")
  tab.type("Job", job.name)
  tab
}

pub fn open_phone(width: Int, height: Int) -> BrowserTab {
  tab = open_blank_tab()
  tab.add_touch_screen()
  start(tab, width: width, height: height)
}

fn start(tab: BrowserTab, width: Int = 1280, height: Int = 800) -> BrowserTab {
  tab.add_gpu()
  tab.resize(width, height)
  tab.set_frame_rate(5)
  tab.set_gpu_drawing(false)
  tab.visit("/")
  wait(1s)
  tab
}

// This uses the keys, so it needs no picture.
pub fn select(tab: BrowserTab, machine: Str) {
  tab.focus(css("canvas"))
  for _ in 0..=21 {
    if tab.texts(css("h3")) == [machine] { return }
    tab.press("n")
  }

  panic("the keys didn't reach {machine}")
}

pub fn send_the_rest(tab: BrowserTab, from: Str, to: Str) {
  select(tab, from)
  tab.type("Send the rest to", to)
}

pub fn send_the_picks(tab: BrowserTab, from: Str, to: Str) {
  select(tab, from)
  tab.type("Send what it picks to", to)
}

pub fn look(tab: BrowserTab) {
  tab.set_gpu_drawing(true)
  wait(400ms)
  tab.set_gpu_drawing(false)
}

// Where a place is on the canvas, while the whole hall is in view.
pub fn on_canvas(tab: BrowserTab, x: F64, y: F64) -> (F64, F64) {
  canvas = tab.bounding_box(css("canvas"))
  scale = min(canvas.width / 41.7, canvas.height / 26.8)
  (canvas.width / 2.0 + (x - 19.85) * scale, canvas.height / 2.0 + (y - 12.0) * scale)
}

// The middle of each label that matches, to the nearest cell.
pub fn cells_of(tab: BrowserTab, labels: Str) -> List<(Int, Int)> {
  places_of(tab, labels).map(((x, y)) => (nearest(x), nearest(y)))
}

fn nearest(cells: F64) -> Int { cells.round().to_int_clamped(-99, 99) }

pub fn places_of(tab: BrowserTab, labels: Str) -> List<(F64, F64)> {
  canvas = tab.bounding_box(css("canvas"))
  (left, top) = on_canvas(tab, 0.0, 0.0)
  scale = on_canvas(tab, 1.0, 0.0).0 - left
  tab.bounding_boxes(labels).map(
    box => (
      (box.x + box.width / 2.0 - canvas.x - left) / scale,
      (box.y + box.height / 2.0 - canvas.y - top) / scale,
    )
  )
}

pub fn point(tab: BrowserTab, x: F64, y: F64) {
  (left, top) = on_canvas(tab, x, y)
  tab.point_at(css("canvas"), left, top)
}

pub fn touch(tab: BrowserTab, x: F64, y: F64) {
  point(tab, x, y)
  tab.pointer_down()
  tab.pointer_up()
}

pub fn drag(tab: BrowserTab, from: (F64, F64), to: (F64, F64)) {
  point(tab, from.0, from.1)
  tab.pointer_down()
  point(tab, (from.0 + to.0) / 2.0, (from.1 + to.1) / 2.0)
  point(tab, to.0, to.1)
  tab.pointer_up()
}

pub type Hue = black | gray | white | red | yellow | green | blue | violet

fn hue_of(color: TestColor) -> Hue {
  (r, g, b) = (color.r, color.g, color.b)
  (least, most) = (min(r, min(g, b)), max(r, max(g, b)))
  if most < 80 { return :black }
  if most - least < 60 {
    return if least > 170 { :white } else { :gray }
  }

  if most == r {
    return if g - b > r - g { :yellow } else { :red }
  }

  if most == g { return :green }
  if r > g { :violet } else { :blue }
}

pub fn hue_at(tab: BrowserTab, x: F64, y: F64) -> Hue {
  (left, top) = on_canvas(tab, x, y)
  hue_of(tab.color_at(css("canvas"), left, top))
}

// The hues at evenly spaced places on a line.
pub fn hues_along(tab: BrowserTab, from: (F64, F64), to: (F64, F64), count: Int = 20) -> List<Hue> {
  List.filled_by(count, k => {
    t = F64(k) / F64(count - 1)
    hue_at(tab, from.0 + (to.0 - from.0) * t, from.1 + (to.1 - from.1) * t)
  })
}

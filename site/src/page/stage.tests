import test_tabs { BoundingBox, BrowserTab, css }
import ../probes { on_canvas, open_page, open_plant }

with test_tabs

test "on a phone held sideways, the whole floor is on the screen, and a finger can drag a belt" {
  set_time_limit(3m)
  (width, height) = each((844, 390), (800, 360), (667, 375))
  tab = open_plant(phone: (width, height))
  canvas = css("canvas")
  picture = tab.bounding_box(canvas)
  expect picture.y >= 0.0 and picture.y + picture.height <= F64(height)
  expect picture.x >= 0.0 and picture.x + picture.width <= F64(width)

  (belt, press) = (on_canvas(tab, 23.0, 3.0), on_canvas(tab, 32.0, 22.0))
  tab.finger_down(canvas, belt.0, belt.1)
  tab.finger_move(canvas, press.0, press.1)
  tab.finger_up()
  expect tab.texts(css("h3")) == ["Magnet B, picked 12/s"] and not tab.is_disabled("Undo")
  tab.tap("Belts")
  expect tab.texts(css(".belt-list tbody tr"))
    .has("Magnet B, picked to Glass press 99.0% steel 12/s")
}

// Swipes along the screen's right edge, from the first place on the way that's clear of the
// picture. The browser takes a touch that only just misses the picture to be on it.
fn swipe(tab: BrowserTab, viewport: BoundingBox, by: F64) {
  (picture, page) = (tab.bounding_box(css("canvas")), tab.bounding_box(css("main")))
  x = viewport.width - 6.0
  var y = if by < 0.0 { viewport.height - 2.0 } else { 2.0 }
  while picture.overlaps(BoundingBox { x: x - 14.0, y: y - 14.0, width: 28.0, height: 28.0 }) {
    y += by / 100.0
  }

  tab.finger_down(css("main"), x, y - page.y)
  tab.finger_move(css("main"), x, (y + by).clamp(1.0, viewport.height - 1.0) - page.y)
  tab.finger_up()
}

fn is_within(box: BoundingBox, viewport: BoundingBox) -> Bool {
  -0.5 <= box.x <= viewport.width - box.width + 0.5
    and -0.5 <= box.y <= viewport.height - box.height + 0.5
}

// Swipes one way until nothing moves, and returns whether each control was in reach on the way.
fn sweep(tab: BrowserTab, viewport: BoundingBox, by: F64) -> List<Bool> {
  controls = css("button, select, input, .job h2")
  var was_in_reach = List.filled(tab.count(controls), false)
  loop {
    (boxes, picture) = (tab.bounding_boxes(controls), tab.bounding_box(css("canvas")))
    for k, box in boxes {
      if is_within(box, viewport) and not box.overlaps(picture) { was_in_reach[k] = true }
    }

    swipe(tab, viewport, by)
    if tab.bounding_boxes(controls) == boxes { return was_in_reach }
  }
}

test "on a phone held either way, a finger can reach every control and change nothing" {
  set_time_limit(3m)

  // The last is half of a split screen.
  (width, height) = each(
    (844, 390),
    (800, 360),
    (667, 375),
    (568, 320),
    (932, 430),
    (390, 800),
    (320, 568),
    (320, 260),
  )
  tab = open_page(frame_rate: 1, has_touch: true)

  // A machine's details have the most controls.
  tab.tap("Add magnet")
  tab.resize(width, height)
  saved = tab.stored(:local, "career")
  viewport = BoundingBox { x: 0.0, y: 0.0, width: F64(width), height: F64(height) }
  _ = sweep(tab, viewport, -viewport.height / 2.0)
  expect sweep(tab, viewport, viewport.height / 2.0).all(was_in_reach => was_in_reach)
  expect tab.stored(:local, "career") == saved
}

const fingertip = 48.0

// If this holds, there's somewhere to swipe however far the page has been scrolled.
test "on a small screen of any shape, the picture fits and leaves room for a finger" {
  set_time_limit(3m)
  tab = open_page(frame_rate: 1, has_touch: true)
  tab.tap("Add magnet")
  for width in 320..=1040 by 60 {
    for height in 260..=980 by 60 {
      tab.resize(width, height)
      picture = tab.bounding_box(css("canvas"))
      spare = [F64(width) - picture.width, F64(height) - picture.height]
      expect spare.all(pixels => pixels >= 0.0) and spare.any(pixels => pixels >= fingertip)
      expect not tab.overflows_horizontally(css("html, aside"))
    }
  }
}

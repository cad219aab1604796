import test_tabs { css }
import ../probes { on_canvas, open_phone }

with test_tabs

test "on a phone held sideways, the whole floor is on the screen, and a finger can drag a belt" {
  set_time_limit(3m)
  (width, height) = each((844, 390), (800, 360), (667, 375))
  tab = open_phone(width, height)
  canvas = css("canvas")
  picture = tab.bounding_box(canvas)
  expect picture.y >= 0.0 and picture.y + picture.height <= F64(height)
  expect picture.x >= 0.0 and picture.x + picture.width <= F64(width)

  (belt, press) = (on_canvas(tab, 23.0, 3.0), on_canvas(tab, 32.0, 22.0))
  tab.finger_down(canvas, belt.0, belt.1)
  tab.finger_move(canvas, press.0, press.1)
  tab.finger_up()
  expect tab.texts(css("h3")) == ["Magnet B, picked 12/s"] and not tab.is_disabled("Undo")
  tab.tap("Belts")
  expect tab.texts(css(".belt-list tbody tr"))
    .has("Magnet B, picked to Glass press 99.0% steel 12/s")
}

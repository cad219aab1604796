import test_tabs { css }
import ../probes { drag, hue_at, look, open_plant, point, touch }

with test_tabs

test "a belt that's dragged to a press leads there, and one that's dropped on the floor stays" {
  set_time_limit(3m)
  tab = open_plant()
  drag(tab, (23.0, 3.0), (24.0, 0.0))
  expect tab.is_disabled("Undo")

  drag(tab, (23.0, 3.0), (32.0, 22.0))
  tab.click("Belts")
  expect tab.texts(css(".belt-list tbody tr"))
    .has("Magnet B, picked to Glass press 99.0% steel 12/s")
}

test "an arrow follows the pointer while a belt is dragged" {
  set_time_limit(3m)
  tab = open_plant()
  point(tab, 23.0, 3.0)
  tab.pointer_down()
  point(tab, 29.0, 0.0)
  look(tab)
  expect hue_at(tab, 27.0, 0.75) == :violet
}

test "a machine is drawn where it's dragged to, and one undo takes it all the way back" {
  set_time_limit(3m)
  tab = open_plant()
  drag(tab, (19.0, 3.0), (15.0, 3.0))
  look(tab)
  expect hue_at(tab, 13.64, 2.4) == :red and hue_at(tab, 20.36, 1.7) != :red

  tab.click("Undo")
  expect tab.is_disabled("Undo")
}

test "a second finger turns a drag into a pinch, and the belt stays as it was" {
  set_time_limit(3m)
  tab = open_plant()
  canvas = css("canvas")
  (belt, press) = (probes.on_canvas(tab, 23.0, 3.0), probes.on_canvas(tab, 32.0, 7.0))
  tab.finger_down(canvas, belt.0, belt.1)
  tab.finger_move(canvas, press.0, press.1)
  tab.finger_down(canvas, press.0 - 50.0, press.1, finger: 2)
  tab.finger_move(canvas, press.0 - 150.0, press.1, finger: 2)
  tab.finger_up()
  tab.finger_up(finger: 2)
  expect tab.is_visible("Show all") and tab.is_disabled("Undo")
}

test "a click on a bridge selects the belt that's on top" {
  set_time_limit(3m)
  tab = open_plant()
  tab.click("Add blower")
  tab.type("Send the rest to", "Eddy F")
  touch(tab, 22.0, 7.0)
  expect tab.texts(css("h3")) == ["Blower L, passed 0/s"]
}

test "a belt that's dropped off the stage stays as it was, even if the hall goes on out of sight" {
  set_time_limit(3m)
  tab = open_plant()
  canvas = css("canvas")
  if each(false, true) { tab.scroll_by(canvas, 0.0, -200.0) }

  // A belt runs through the middle of the stage, which stays put as the view zooms.
  stage = tab.bounding_box(canvas)
  (x, y) = (stage.width / 2.0, stage.height / 2.0)
  tab.point_at(canvas, x, y)
  tab.pointer_down()
  tab.point_at(canvas, x + 50.0, y)
  tab.point_at(canvas, stage.width + 20.0, y)
  tab.pointer_up()
  expect tab.texts(css("h3")) == ["Eddy E, picked 0.8/s"]
  expect tab.is_disabled("Undo")
}

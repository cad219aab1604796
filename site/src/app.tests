import test_tabs { css, open_tab, wait }
import ./probes {
  Hue, best_line, expected_profit, hue_at, hues_along, look, open_page, open_plant, point, touch,
}

with test_tabs

test "the hopper's belt carries a mix, and the belt to the steel press carries steel" {
  set_time_limit(3m)
  tab = open_plant()
  look(tab)
  expect hue_at(tab, 24.0, 0.0) == :white  // The bare floor.
  expect Set.of(hues_along(tab, (3.8, 3.0), (7.2, 3.0))).size >= 4

  to_press = hues_along(tab, (21.0, 3.0), (30.0, 3.0), count: 30)
  expect to_press.has(:red) and to_press.has(:black)
  expect to_press.count(hue => hue is :green | :blue | :white) <= 1

  // The main line runs down the floor, and has plenty of plastic and glass left by here.
  expect hues_along(tab, (10.0, 16.8), (10.0, 19.2)).count(hue => hue is :blue | :green) >= 3
}

test "each kind of machine has its color, and gauges that show what it picks" {
  set_time_limit(3m)
  tab = open_plant()
  look(tab)
  machines = [(9.0, 3.0), (9.0, 9.0), (9.0, 15.0), (11.0, 21.0), (18.0, 21.0)]
  expect machines.map(((x, y)) => hue_at(tab, x - 1.36, y))
    == [:red, :white, :yellow, :blue, :green]

  // The magnet's horseshoe, and the white of the eye.
  expect hue_at(tab, 19.0, 2.52) == :red
  expect hues_along(tab, (10.5, 20.86), (11.5, 20.86)).count(hue => hue == :white) >= 4

  // Halfway up the gauges, only those of the materials that are mostly picked are lit.
  expect hues_along(tab, (8.0, 4.03), (10.0, 4.03), count: 6)
    == [:black, :black, :red, :black, :black, :black]
  expect hues_along(tab, (17.0, 22.03), (19.0, 22.03), count: 6)
    == [:black, :black, :black, :black, :green, :violet]
}

test "each press has bales of its own material beside it" {
  set_time_limit(3m)
  tab = open_plant()
  look(tab)
  for k, hue in [Hue.red, :white, :yellow, :blue, :green] {
    y = 2.0 + 5.0 * F64(k)
    expect hue_at(tab, 30.8, y) == hue
    expect hues_along(tab, (34.4, y - 1.4), (35.4, y + 1.4)).count(seen => seen == hue) >= 8
  }

  // The next bale grows from the far side of the chamber.
  expect hues_along(tab, (33.44, 0.5), (33.44, 3.5)).count(hue => hue == :red) >= 15
}

test "mixed rubbish rides up to the hopper, and the heap is mostly grit" {
  set_time_limit(3m)
  tab = open_plant()
  look(tab)
  expect Set.of(hues_along(tab, (2.0, 5.0), (2.0, 12.0), count: 30)).size >= 5
  expect hue_at(tab, 3.14, 1.86) == :green  // The hopper's lamp.

  on_heap = [20.0, 21.0, 22.0].flat_map(y => hues_along(tab, (1.8, y), (4.2, y), count: 30))
  expect on_heap.count(hue => hue == :violet) > on_heap.count(hue => hue == :blue) + 12
}

test "every machine is named, and every belt is tagged with its purity and load" {
  set_time_limit(3m)
  tab = open_plant()
  expect tab.texts(css(".name"))[..3] == ["Magnet A", "Magnet B", "Blower C"]

  name = tab.bounding_box(css(".name", text: "Eye J"))
  (x, y) = probes.on_canvas(tab, 25.92, 19.84)
  top = tab.bounding_box(css("canvas")).y
  expect (name.x + name.width / 2.0 - x).abs() < 2.0
  expect (name.y + name.height / 2.0 - top - y).abs() < 2.0

  // The hopper's belt is 24% paper, and carries all 80 pieces a second.
  expect tab.count(css(".tag")) == 23
  expect tab.texts(css(".tag")).has("24% 80/s")

  // The second magnet's belt to the press has 13.6 pieces of steel a second, less the 12% lost.
  expect tab.texts(css(".tag")).has("99% 12/s")
  expect tab.count(css(".bale.of-steel")) == 3

  tab.click("Belt tags")
  expect tab.count(css(".tag")) == 0
}

test "a machine or a belt that's clicked is highlighted" {
  set_time_limit(3m)
  tab = open_plant()
  touch(tab, 19.0, 3.0)
  look(tab)
  expect (hue_at(tab, 19.0, 4.68), hue_at(tab, 23.0, 3.54)) == (:violet, :white)

  touch(tab, 23.0, 3.0)
  look(tab)
  expect hue_at(tab, 19.0, 4.68) != :violet and hue_at(tab, 23.0, 3.54) == :violet
}

test "the wheel zooms in, and the labels go with the picture" {
  set_time_limit(3m)
  tab = open_plant()
  name = css(".name", text: "Magnet B")
  before = tab.bounding_box(name)
  point(tab, 19.0, 3.0)
  for _ in 0..2 { tab.scroll_by(css("canvas"), 0.0, -600.0) }
  expect tab.bounding_box(name).width > 1.5 * before.width

  tab.click("Show all")
  expect tab.bounding_box(name) == before
}

test "a chute is a hole with a striped rim, and scraps pass out of sight under a bridge" {
  set_time_limit(3m)
  tab = open_plant()
  tab.click("Add blower")
  tab.type("Send the rest to", "Eddy F")
  look(tab)
  expect hues_along(tab, (10.6, 24.44), (11.4, 24.44)).has(:yellow)
  expect hue_at(tab, 11.0, 24.25) == :black

  // The new belt is empty, and crosses over the paper on its way to the first eddy.
  expect hues_along(tab, (20.2, 7.0), (21.4, 7.0)).has(:white)
  expect hues_along(tab, (21.75, 7.0), (22.25, 7.0)).all(hue => hue is :black | :gray)
  expect hue_at(tab, 22.38, 7.0) == :gray
}

test "a browser with no GPU is told why there's no picture" {
  tab = open_tab("/")
  wait(100ms)
  expect tab.is_visible("This page needs WebGPU to draw the plant.")
}

test "everything fits a phone's screen" {
  tab = open_tab("/")
  tab.resize(390, 800)
  tab.type("Job", "6. Monday morning")
  tab.click("Add eye")
  expect not tab.overflows_horizontally(css("html"))
  expect tab.bounding_box(css("canvas")).height > 240.0
}

test "the picture comes back after the GPU is lost" {
  set_time_limit(3m)
  tab = open_plant()
  tab.lose_gpu()
  wait(10s)
  look(tab)
  expect hue_at(tab, 7.64, 3.0) == :red
}

test "nothing that a visitor clicks or types breaks the page" {
  set_time_limit(3m)
  tab = open_page(frame_rate: 2)
  tab.run_random_steps(120)
  expect tab.count(css("h2")) > 0
}

test "the first job goes just as README.md shows it" {
  set_time_limit(3m)
  tab = open_plant()
  order = css(".orders tbody tr")
  expect expected_profit(tab) == "£714"

  tab.click("Take the first job")
  expect tab.texts(order) == ["Steel 88.1% < 97 80.0% ≥ 60 0/3"] and expected_profit(tab) == "−£57"

  tab.click(css("footer button", text: "Magnet"))
  expect tab.texts(css("h3")) == ["Magnet B"] and tab.is_visible("Drag a belt here")
  expect expected_profit(tab) == "−£69"
  tab.type("Send what it picks to", "Steel press")

  touch(tab, 12.0, 15.0)  // Magnet A.
  tab.type("Send what it picks to", "Magnet B")
  expect tab.texts(order) == ["Steel 98.7% ≥ 97 64.0% ≥ 60 0/3"] and expected_profit(tab) == "£147"

  tab.click("4×")
  wait(20s)
  expect tab.has_text(order, "3/3") and tab.is_visible("Job done.")
  expect best_line(tab) == "Best: £147, silver. Next target: £200 for gold."

  touch(tab, 21.0, 9.0)  // Magnet B.
  tab.type("Send the rest to", "Magnet A")
  wait(1s)
  expect tab.texts(order) == ["Steel 98.9% ≥ 97 76.1% ≥ 60 3/3"] and expected_profit(tab) == "£200"
  expect best_line(tab) == "Best: £200, gold."
}

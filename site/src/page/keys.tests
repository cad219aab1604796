import shading { vec2 }
import test_tabs { BoundingBox, css, open_tab }
import ../probes { chosen_speed, first_visit, open_job, open_plant, select }
import ../rules/design { Design }
import ../rules/jobs { Job }
import ../rules/samples { plan_of }
import ../scene/things
import ./words

with test_tabs

test "a machine can be added, tuned, removed and brought back from the keyboard" {
  tab = open_tab("/")
  tab.press("4")
  tab.press("t")
  expect tab.texts(css("h3")) == ["Eddy L"] and tab.is_visible("20 tune-ups left")
  tab.press("x")
  expect tab.is_visible("3 machines left to add")
  tab.press("ctrl+z")
  expect tab.is_visible("2 machines left to add")
}

test "the keys can't add more machines or tune-ups than the job allows" {
  tab = open_tab("/")
  tab.type("Job", "4. Flat cans")
  tab.click("Add eddy")
  for _ in 0..5 {
    tab.press("t")
    tab.press("1")
  }

  expect tab.texts(css(".allowance span")) == ["0 machines left to add", "0 tune-ups left"]
}

test "one key goes round everything in the hall, and others move a machine" {
  tab = open_tab("/")
  tab.click("Take the first job")
  for title in [
    "Hopper 80/s", "Magnet A", "Steel press 29/s", "Reject heap 51/s", "Hopper 80/s", "Magnet A",
  ] {
    tab.press("n")
    expect tab.texts(css("h3")) == [title]
  }

  for key in ["d", "d", "w"] { tab.press(key) }
  expect (tab.stored(:local, "career") else "").contains(`"x":14,"y":14`)
}

test "the help opens and closes" {
  tab = open_tab("/")
  tab.press("?")
  expect tab.is_visible("A cascade buys purity.")
  tab.click("Close")
  expect not tab.is_visible("A cascade buys purity.")
}

test "what a machine's belts carry can be read from the keyboard" {
  tab = open_tab("/")
  tab.click("Take the first job")
  for key in ["n", "n", "b"] { tab.press(key) }
  expect tab.texts(css("h3")) == ["Magnet A, passed 51/s"]

  // Of each 100 pieces, the magnet passes 32.2 of paper, 23.5 of plastic and 8 of steel.
  expect tab.texts(css(".makeup li")) == ["50.5% paper", "36.8% plastic", "12.5% steel"]
}

test "the keyboard can zoom in on the picture" {
  set_time_limit(3m)
  tab = open_plant()
  name = css(".name", text: "Magnet B")
  before = tab.bounding_box(name)
  tab.focus(css("canvas"))
  for _ in 0..3 { tab.press("+") }
  expect tab.bounding_box(name).width > 1.5 * before.width

  tab.press("0")
  expect tab.bounding_box(name) == before
}

// The names of all the things that a click can select, found by trying every cell of the floor.
fn clickable(plan: Design) -> Set<Text> {
  var names = Set<Text>()
  for k in 0..floor.width * floor.height {
    point = vec2(F32(k % floor.width), F32(k / floor.width))
    match things.thing_at(plan, point) else continue {
      :belt(belt) => names.add(words.belt(plan.layout, belt))
      thing => names.add(words.target(plan.layout, thing.target() else panic("it's no target")))
    }
  }

  names
}

test "the keys can select everything that a click can" {
  set_time_limit(3m)
  job = each(Job.thrift, :monday)
  plan = plan_of(job, samples.solution(job))
  tab = open_job(job, plan.layout)
  var reached = Set<Text>()
  for key in ["n", "b"] {
    for _ in plan.layout.belts() {
      tab.press(key)
      title = tab.texts(css("h3"))[0]
      reached.add(if title.ends_with("/s") { title.cut_last(' ').0 } else { title })
    }
  }

  for name in clickable(plan) { expect reached.has(name) }
}

test "the keys can bring each corner of the hall into a close view" {
  set_time_limit(3m)
  tab = open_plant()
  stage = tab.bounding_box(css("canvas"))
  tab.focus(css("canvas"))
  tab.press("+")
  for (arrows, place) in [
    (["up", "left"], "Hopper"),
    (["right"], "Steel"),
    (["down"], "Glass"),
    (["left"], "Reject heap"),
  ] {
    label = css(".place", text: place)
    expect not is_inside(tab.bounding_box(label), stage)
    for key in arrows {
      for _ in 0..20 { tab.press(key) }
    }

    expect is_inside(tab.bounding_box(label), stage)
  }
}

fn is_inside(inner: BoundingBox, outer: BoundingBox) -> Bool {
  outer.x <= inner.x <= outer.x + outer.width and outer.y <= inner.y <= outer.y + outer.height
}

test "the key that pauses goes on at 1×, whatever the speed was" {
  tab = first_visit()
  tab.click("4×")
  tab.press("p")
  expect chosen_speed(tab) == "Pause"
  tab.press("p")
  expect chosen_speed(tab) == "1×"
}

test "a move off the floor is no step to undo, and Escape brings the hints back" {
  tab = first_visit()
  select(tab, "Magnet A")
  tab.press("w")
  expect tab.is_disabled("Undo") and tab.count(css(".hints")) == 0
  tab.press("escape")
  expect tab.count(css(".hints")) == 1
}

import random
import test_tabs { css, open_tab }
import ../probes { open_page }

with test_tabs

test "each job's layout is still there after another job, and after a reload" {
  tab = open_tab("/")
  tab.type("Job", "4. Flat cans")
  tab.click("Add eddy")
  tab.type("Job", "2. Waste not")
  expect tab.is_visible("1 machine left to add")
  tab.type("Job", "4. Flat cans")
  expect tab.is_visible("3 machines left to add")

  tab.reload()
  expect tab.texts(css("h2")) == ["Flat cans"] and tab.is_visible("3 machines left to add")
}

// A layout that went beyond its job's allowance would be replaced on the reload.
test "whatever is built with the keys keeps to the allowance, and is there after a reload" {
  set_time_limit(3m)
  tab = open_page(frame_rate: 1)
  tab.type("Job", "5. Clear as glass")
  tab.click("Pause")
  tab.focus(css("canvas"))
  keys = ["1", "2", "5", "n", "n", "t", "t", "t", "x", "w", "a", "s", "d", "ctrl+z", "ctrl+shift+z"]
  var rng = random.new(each(1, 2)), seen = Set<Text>()
  for _ in 0..120 {
    tab.press(keys[rng.below(keys.size)])
    for left in tab.texts(css(".allowance span")) { seen.add(left) }
  }

  expect seen.has("0 machines left to add") and seen.has("0 tune-ups left")
  expect not seen.any(left => left.starts_with("-"))

  before = tab.texts(css(".allowance span, .advice"))
  tab.reload()
  expect tab.texts(css(".allowance span, .advice")) == before
}

test "two tabs that work on different jobs at once each keep their layout" {
  set_time_limit(3m)
  (first, second) = (open_tab("/"), open_tab("/"))
  first.type("Job", "4. Flat cans")
  second.type("Job", "5. Clear as glass")
  for _ in 0..2 {
    first.click("Add eddy")
    second.click("Add screen")
  }

  first.reload()
  first.type("Job", "4. Flat cans")
  expect first.is_visible("2 machines left to add")
  first.type("Job", "5. Clear as glass")
  expect first.is_visible("3 machines left to add")
}

test "a tab that's left open on a job doesn't save over what another tab builds there" {
  set_time_limit(3m)
  (first, second) = (open_tab("/"), open_tab("/"))
  first.click("Add eddy")
  first.click("Add eye")
  second.click("Tune it")

  first.reload()
  expect first.texts(css(".allowance span")) == ["1 machine left to add", "20 tune-ups left"]
}

// A slow model, which has one count of machines for each job, whichever tab adds to it.
test "whatever two tabs do in turn, both show all that's been built, and Undo spares the other's" {
  set_time_limit(3m)
  (titles, allowed) = (["4. Flat cans", "6. Monday morning"], [5, 14])
  tabs = [open_page(frame_rate: 1), open_page(frame_rate: 1)]
  for tab in tabs { tab.type("Job", titles[0]) }

  var rng = random.new(each(1, 2)), counts = [1, 1], last_job = 0
  var job_in = [0, 0], can_undo = [0, 0]
  for _ in 0..30 {
    k = rng.below(2)
    (tab, here, other) = (tabs[k], job_in[k], 1 - k)
    count_before = counts[here]
    match rng.below(8) {
      0 => {
        tab.reload()
        (job_in[k], can_undo[k]) = (last_job, 0)
      }
      1 => {
        tab.type("Job", titles[1 - here])
        (job_in[k], can_undo[k], last_job) = (1 - here, 0, 1 - here)
      }
      2 | 3 => if can_undo[k] > 0 {
        tab.click("Undo")
        counts[here] -= 1
        can_undo[k] -= 1
      }
      else => if counts[here] < allowed[here] {
        tab.click("Add eye")
        counts[here] += 1
        can_undo[k] += 1
      }
    }

    if counts[here] != count_before {
      last_job = here
      if job_in[other] == here { can_undo[other] = 0 }
    }

    for n, each_tab in tabs {
      left = allowed[job_in[n]] - counts[job_in[n]]
      expect each_tab.is_visible("{left.with_noun("machine", "machines")} left to add")
      expect each_tab.is_disabled("Undo") == (can_undo[n] == 0)
    }
  }
}

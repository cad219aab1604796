import random
import test_tabs { css, open_tab, wait }
import ../probes {
  best_line, expected_profit, open_page, open_paused, send_the_picks, send_the_rest,
}
import ../rules/samples { Stage, wired }

with test_tabs

test "a tab that's left open on a job doesn't save over what another tab builds there" {
  set_time_limit(3m)
  (first, second) = (open_tab("/"), open_tab("/"))
  first.click("Add eddy")
  first.click("Add eye")
  second.click("Tune it")

  first.reload()
  expect first.texts(css(".allowance span")) == ["1 machine left to add", "20 tune-ups left"]
}

// A slow model, which has one count of machines for each job, whichever tab adds to it.
test "whatever two tabs do in turn, both show all that's been built, and Undo spares the other's" {
  set_time_limit(3m)
  (titles, allowed) = (["4. Flat cans", "6. Monday morning"], [5, 14])
  tabs = [open_page(frame_rate: 1), open_page(frame_rate: 1)]
  for tab in tabs { tab.type("Job", titles[0]) }

  var rng = random.new(each(1, 2)), counts = [1, 1], last_job = 0
  var job_in = [0, 0], can_undo = [0, 0]
  for _ in 0..30 {
    k = rng.below(2)
    (tab, here, other) = (tabs[k], job_in[k], 1 - k)
    count_before = counts[here]
    match rng.below(8) {
      0 => {
        tab.reload()
        (job_in[k], can_undo[k]) = (last_job, 0)
      }
      1 => {
        tab.type("Job", titles[1 - here])
        (job_in[k], can_undo[k], last_job) = (1 - here, 0, 1 - here)
      }
      2 | 3 => if can_undo[k] > 0 {
        tab.click("Undo")
        counts[here] -= 1
        can_undo[k] -= 1
      }
      else => if counts[here] < allowed[here] {
        tab.click("Add eye")
        counts[here] += 1
        can_undo[k] += 1
      }
    }

    if counts[here] != count_before {
      last_job = here
      if job_in[other] == here { can_undo[other] = 0 }
    }

    for n, each_tab in tabs {
      left = allowed[job_in[n]] - counts[job_in[n]]
      expect each_tab.is_visible("{left.with_noun("machine", "machines")} left to add")
      expect each_tab.is_disabled("Undo") == (can_undo[n] == 0)
    }
  }
}

// A layout that went beyond its job's allowance would be replaced on the reload.
test "whatever is built with the keys keeps to the allowance, and is there after a reload" {
  set_time_limit(3m)
  tab = open_page(frame_rate: 1)
  tab.type("Job", "5. Clear as glass")
  tab.click("Pause")
  tab.focus(css("canvas"))
  keys = ["1", "2", "5", "n", "n", "t", "t", "t", "x", "w", "a", "s", "d", "ctrl+z", "ctrl+shift+z"]
  var rng = random.new(each(1, 2)), seen = Set<Text>()
  for _ in 0..120 {
    tab.press(keys[rng.below(keys.size)])
    for left in tab.texts(css(".allowance span")) { seen.add(left) }
  }

  expect seen.has("0 machines left to add") and seen.has("0 tune-ups left")
  expect not seen.any(left => left.starts_with("-"))

  before = tab.texts(css(".allowance span, .advice"))
  tab.reload()
  expect tab.texts(css(".allowance span, .advice")) == before
}

// The claim on the profit in game.stet is checked throughout. Glass can't leave a loop of magnets,
// nor grit one of eddies, and the eye lets some of each go either way.
test "however traps are made, fed and opened, there's no profit or best while a piece is caught" {
  set_time_limit(3m)
  tab = open_paused(:open_floor, wired([
    Stage { kind: :eye, picked: :machine(1), passed: :machine(2) },
    Stage { kind: :magnet, picked: :press(:steel), passed: :machine(1) },
    Stage { kind: :eddy, picked: :press(:aluminium) },
  ]))
  tab.click("4×")
  wait(1s)
  var rng = random.new(each(1, 2, 3)), steps_caught = 0
  for _ in 0..50 {
    (machine, target) = (["Magnet B", "Eddy C"][rng.below(2)], rng.below(3))
    match rng.below(7) {
      0 => send_the_picks(tab, "Eye A", [machine, "Glass press", "Reject heap"][target])
      1 => send_the_rest(tab, "Eye A", [machine, "Glass press", "Reject heap"][target])
      2 | 3 => send_the_rest(tab, machine, ["Magnet B", "Eddy C", "Reject heap"][target])
      4 => tab.type("Delivery", ["Town bins", "Offices", "Can bank"][target])
      5 => if not tab.is_disabled("Undo") { tab.click("Undo") }
      else => tab.click(["Pause", "1×", "4×"][target])
    }

    (before, was_caught) = (best_line(tab), tab.has_text(css(".expected"), "caught pieces"))
    wait(700ms)
    if was_caught {
      expect best_line(tab) == before and expected_profit(tab) is none
      steps_caught += 1
    }
  }

  for machine in ["Magnet B", "Eddy C"] { send_the_rest(tab, machine, "Reject heap") }
  send_the_rest(tab, "Eye A", "Reject heap")
  expect steps_caught > 0 and expected_profit(tab) is not none
}

test "the profit goes in the very frame that a piece is caught, though no trap is filling" {
  set_time_limit(3m)
  tab = open_paused(:open_floor, wired([
    Stage { kind: :magnet, passed: :machine(1) },
    Stage { kind: :screen, picked: :machine(2) },
    Stage { kind: :magnet, passed: :machine(2) },
  ]))
  tab.set_frame_rate(30)
  tab.click("1×")
  wait(1500ms)

  // The last glass has yet to reach the screen, which could still pass it to the heap.
  tab.type("Delivery", "Can bank")
  expect expected_profit(tab) is not none
  wait(3s)
  expect tab.has_text(css(".expected"), "The caught pieces need a way out.")
}

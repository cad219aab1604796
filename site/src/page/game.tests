import random
import test_tabs { css, wait }
import ../probes {
  best_line, books_column, chosen_speed, expected_profit, first_visit, open_paused, select,
  send_the_picks, send_the_rest,
}
import ../rules/samples { Stage, wired }

with test_tabs

// The claim on the profit in game.stet is checked throughout. Glass can't leave a loop of magnets,
// nor grit one of eddies, and the eye lets some of each go either way.
test "however traps are made, fed and opened, there's no profit or best while a piece is caught" {
  set_time_limit(3m)
  tab = open_paused(:open_floor, wired([
    Stage { kind: :eye, picked: :machine(1), passed: :machine(2) },
    Stage { kind: :magnet, picked: :press(:steel), passed: :machine(1) },
    Stage { kind: :eddy, picked: :press(:aluminium) },
  ]))
  tab.click("4×")
  wait(1s)
  var rng = random.new(each(1, 2, 3)), steps_caught = 0
  for _ in 0..50 {
    (machine, target) = (["Magnet B", "Eddy C"][rng.below(2)], rng.below(3))
    match rng.below(7) {
      0 => send_the_picks(tab, "Eye A", [machine, "Glass press", "Reject heap"][target])
      1 => send_the_rest(tab, "Eye A", [machine, "Glass press", "Reject heap"][target])
      2 | 3 => send_the_rest(tab, machine, ["Magnet B", "Eddy C", "Reject heap"][target])
      4 => tab.type("Delivery", ["Town bins", "Offices", "Can bank"][target])
      5 => if not tab.is_disabled("Undo") { tab.click("Undo") }
      else => tab.click(["Pause", "1×", "4×"][target])
    }

    (before, was_caught) = (best_line(tab), tab.has_text(css(".expected"), "caught pieces"))
    wait(700ms)
    if was_caught {
      expect best_line(tab) == before and expected_profit(tab) is none
      steps_caught += 1
    }
  }

  for machine in ["Magnet B", "Eddy C"] { send_the_rest(tab, machine, "Reject heap") }
  send_the_rest(tab, "Eye A", "Reject heap")
  expect steps_caught > 0 and expected_profit(tab) is not none
}

test "another job keeps the speed and the panel's section, but not the selection or Undo" {
  tab = first_visit()
  tab.click("Tune it")
  select(tab, "Eye J")
  tab.click("Books")
  tab.click("Pause")
  tab.type("Job", "2. Waste not")
  wait(2s)
  expect chosen_speed(tab) == "Pause" and tab.count(css(".books")) == 1
  expect books_column(tab, "So far")[3] == "£12.00" and expected_profit(tab) == "£147"
  expect tab.is_disabled("Undo") and tab.is_disabled("Redo")
  tab.click("Inspect")
  expect tab.count(css(".hints")) == 1
}

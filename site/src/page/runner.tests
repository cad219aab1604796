import test_tabs { css, wait }
import ../probes { expected_profit, ledger_column, open_paused }
import ../rules/samples { Stage, wired }

with test_tabs

test "the profit goes in the very frame that a piece is caught, though no trap is filling" {
  set_time_limit(3m)
  tab = open_paused(:open_floor, wired([
    Stage { kind: :magnet, passed: :machine(1) },
    Stage { kind: :screen, picked: :machine(2) },
    Stage { kind: :magnet, passed: :machine(2) },
  ]))

  // A piece may happen to be caught just as a snapshot is due, so this tries several shifts.
  for _ in 0..each(0..4) {
    tab.type("Job", "3. The roundabout")
    tab.type("Job", "The open floor")
  }

  tab.set_frame_rate(30)
  tab.click("1×")
  wait(1500ms)

  // The last glass has yet to reach the screen, which could still pass it to the heap.
  tab.type("Delivery", "Can bank")
  expect expected_profit(tab) is not none
  wait(3s)
  expect tab.has_text(css(".expected"), "The caught pieces need a way out.")
}

test "a pause shows just where the plant stopped, between two snapshots too" {
  tab = open_paused(:tins, samples.solution(:tins))
  tab.set_frame_rate(10)
  wait(1s)
  tab.click("1×")
  wait(300ms)
  tab.click("Pause")
  expect ledger_column(tab, "Fed in").sum() == 30 * 80 + 24
}

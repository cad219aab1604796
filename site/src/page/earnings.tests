import test_tabs { BrowserTab, css, open_tab, wait }
import ../probes {
  best_line, books_column, expected_profit, first_best, first_visit, open_paused, select,
  send_the_picks, send_the_rest,
}
import ../rules/samples { Stage, wired }

with test_tabs

test "the card gives the expected profit, on the open floor too, or says why there's none" {
  tab = open_tab("/")
  expect tab.texts(css(".job .expected")) == ["Expected profit: £714 a minute."]
  tab.click("Take the first job")
  expect tab.texts(css(".job .expected")) == ["Expected profit: −£57 a minute."]
  tab.type("Job", "3. The roundabout")
  expect tab.texts(css(".job .expected"))
    == ["There's no expected profit while a trap is filling, since it will stop the hopper."]
}

test "the card gives the feed that an overloaded belt leaves, and the belt's figure stays" {
  tab = open_paused(:thrift, samples.good_but_overloaded())
  expect tab.texts(css(".job .expected"))
    == ["Expected profit: £197 a minute. The busiest belt leaves a feed of about 63/s."]
  expect tab.has_text(css(".overload"), "is due 152/s,")
}

fn run_for(tab: BrowserTab, time: Duration) {
  tab.click("4×")
  wait(time / 4)
}

// Sends what the open floor's Eye J picks to a new magnet, whose rest goes back into it.
fn feed_a_trap(tab: BrowserTab) {
  tab.click("Add magnet")
  send_the_rest(tab, "Magnet L", "Magnet L")
  wait(1s)
  expect tab.has_text(css(".trap"), "glass can never leave")
  expect expected_profit(tab) == "£702"
  send_the_picks(tab, "Eye J", "Magnet L")
}

fn expect_no_profit(tab: BrowserTab) {
  expect tab.texts(css(".expected")) == [
    "There's no expected profit while any piece is caught in a trap. The caught pieces need a way out.",
  ]
  column = books_column(tab, "Expected")
  expect column.size == 9 and not column.any(cell => cell.contains("£"))
}

test "a trap that's part full withholds the profit, until its machine is removed" {
  set_time_limit(3m)
  tab = first_visit()
  feed_a_trap(tab)
  wait(15s)
  send_the_picks(tab, "Eye J", "Glass press")
  expect_no_profit(tab)
  expect tab.has_text(css(".trap"), "Nothing more is being caught in it")
  expect tab.texts(css(".advice p")) == [
    "90.6% of all pieces end up where they belong. Halving the errors of Blower C would help most, and make that 91.8%.",
  ]

  tab.click("Pause")
  select(tab, "Magnet L")
  tab.click("Remove")
  expect expected_profit(tab) == "£714"
}

test "a trap that's full of an earlier delivery withholds the profit, until it has a way out" {
  set_time_limit(3m)
  tab = first_visit()
  feed_a_trap(tab)
  run_for(tab, 2m)
  expect tab.texts(css(".expected")) == [
    "There's no expected profit while a trap is filling, since it will stop the hopper. The caught pieces need a way out.",
  ]
  tab.type("Delivery", "Can bank")
  expect_no_profit(tab)
  expect tab.has_text(css(".trap"), "It's full")
  expect tab.texts(css(".advice p")) == [
    "88.6% of all pieces end up where they belong. Halving the errors of Magnet A would help most, and make that 91.7%.",
  ]

  tab.click("Pause")
  send_the_rest(tab, "Magnet L", "Reject heap")
  expect expected_profit(tab) == "£1,387"
  expect tab.has_text(css(".advice p"), "Eddy F would help most, and make that £1,443.")
}

test "a plant that a trap has stopped sets no best, and wins no medal" {
  set_time_limit(3m)
  tab = first_visit()
  feed_a_trap(tab)
  run_for(tab, 2m)
  send_the_picks(tab, "Eye J", "Glass press")
  for machine in ["Eddy F", "Screen I", "Blower C", "Magnet A"] {
    select(tab, machine)
    tab.click("Halve its errors")
  }

  run_for(tab, 10s)
  expect best_line(tab) == first_best
  expect_no_profit(tab)

  send_the_rest(tab, "Magnet L", "Reject heap")
  wait(500ms)
  expect expected_profit(tab) == "£751"
  expect best_line(tab) == "Best: £751, silver. Next target: £800 for gold."
}

test "a trap that only slows the hopper withholds the profit, until the last glass has gone" {
  set_time_limit(3m)
  tab = open_paused(:open_floor, wired([
    Stage { kind: :magnet, tuning: 2, picked: :press(:steel), passed: :machine(1) },
    Stage { kind: :eddy, tuning: 2, picked: :press(:aluminium), passed: :machine(2) },
    Stage { kind: :eye, tuning: 2, picked: :machine(3) },
    Stage { kind: :blower, picked: :press(:plastic), passed: :machine(3) },
  ]))
  always(
    () => tab.has_text(css(".expected"), "There's no expected profit"),
    () => {
      run_for(tab, 25s)
      tab.type("Delivery", "Can bank")
      run_for(tab, 3m)
    },
  )

  send_the_rest(tab, "Blower D", "Reject heap")
  run_for(tab, 20s)
  send_the_rest(tab, "Blower D", "Blower D")
  expect tab.count(css(".trap, .trapping")) == 0 and expected_profit(tab) == "£1,593"
}

test "the profit follows Undo and Redo at once, and a reload empties the trap" {
  set_time_limit(3m)
  tab = first_visit()
  feed_a_trap(tab)
  wait(15s)
  send_the_picks(tab, "Eye J", "Glass press")
  tab.click("Pause")
  send_the_rest(tab, "Magnet L", "Reject heap")
  expect expected_profit(tab) == "£702" and best_line(tab) == first_best
  tab.click("Undo")
  expect_no_profit(tab)
  tab.click("Redo")
  expect expected_profit(tab) == "£702" and best_line(tab) == first_best

  tab.click("Undo")
  tab.reload()
  wait(1s)
  expect tab.has_text(css(".trap"), "glass can never leave")
  expect expected_profit(tab) == "£702" and best_line(tab) == first_best
}

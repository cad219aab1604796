import test_tabs { BrowserTab, css, wait }
import ../probes {
  best_line, cells_of, drag, expected_profit, first_best, hue_at, hues_along, ledger_column, look,
  open_job, open_paused, open_plant, select, touch,
}
import ../rules/blueprints
import ../rules/jobs { Job }
import ../rules/samples { Stage, wired }

with test_tabs

test "a loop that glass can't leave is flagged at once, and stops the hopper only later" {
  set_time_limit(3m)
  tab = open_plant()
  expect tab.count(css(".trap")) == 0

  // What the first magnet passes now goes straight back into it.
  drag(tab, (8.0, 6.0), (9.0, 3.0))
  expect tab.texts(css(".trap")) == [
    "There's a loop that glass can never leave. It will fill up and stop the hopper, unless you give it a way out.",
  ]
  expect tab.texts(css(".trapping")) == ["No way out for glass"]

  wait(30s)
  expect tab.has_text(css(".trap"), "It's full, and the hopper has stopped.")
  look(tab)
  expect hue_at(tab, 3.14, 1.86) == :red  // The hopper's lamp.

  tab.click("Undo")
  expect tab.count(css(".trap, .trapping")) == 0
}

test "the warning names every material that's trapped, and each loop has its own flag" {
  set_time_limit(3m)

  // A magnet never picks glass, and an eddy never picks grit.
  tab = open_job(:roundabout, wired([
    Stage { kind: :screen, picked: :machine(1), passed: :machine(2) },
    Stage { kind: :magnet, passed: :machine(1) },
    Stage { kind: :eddy, passed: :machine(2) },
  ]))
  expect tab.texts(css(".trap b")) == ["There's a loop that glass and grit can never leave."]
  expect tab.texts(css(".trapping")) == ["No way out for glass", "No way out for grit"]
  expect cells_of(tab, css(".trapping")) == [(14, 5), (20, 5)]

  // Now nothing can leave the eddy. This job has no plastic or aluminium.
  touch(tab, 20.0, 3.0)
  tab.type("Send what it picks to", "Eddy C")
  expect tab.texts(css(".trap b"))
    == ["There's a loop that paper, steel, glass and grit can never leave."]
  expect tab.texts(css(".trapping")) == ["No way out for glass", "No way out for 4 materials"]
}

test "a trap that its material can't reach is flagged too, and the warning says so" {
  set_time_limit(3m)
  tab = open_job(:roundabout, wired([
    Stage { kind: :magnet, picked: :machine(1) },
    Stage { kind: :magnet, picked: :press(:steel), passed: :machine(1) },
  ]))
  expect tab.texts(css(".trap"))
    == ["There's a loop that glass can never leave. Nothing more is being caught in it, for now."]
}

test "a trap in a saved layout is flagged before it fills, and not after a head start" {
  set_time_limit(3m)
  tab = open_job(
    each(Job.open_floor, :clear),
    wired([Stage { kind: :magnet, passed: :machine(0) }]),
  )
  expect tab.texts(css(".trap")) == [
    "There's a loop that glass can never leave. It will fill up and stop the hopper, unless you give it a way out.",
  ]

  wait(20s)
  expect tab.has_text(css(".trap"), "It's full, and the hopper has stopped.")
}

test "an overloaded belt is named, and glows red" {
  set_time_limit(3m)
  tab = open_plant()
  touch(tab, 11.0, 21.0)
  tab.type("Send the rest to", "Magnet A")
  expect tab.has_text(css(".overload"), "Magnet A, passed is due")
  look(tab)

  // The floor is crossed between the first two machines of the main line, where that belt runs.
  expect hues_along(tab, (6.0, 6.0), (11.0, 6.0), count: 40).count(hue => hue == :red) >= 4
}

test "the machine that would help most is marked, and tuning it gains what was promised" {
  set_time_limit(3m)
  tab = open_plant()
  expect tab.texts(css(".advice p")) == [
    "90.6% of all pieces end up where they belong. The expected profit is £714 a minute. Halving the errors of Eddy F would help most, and make that £733.",
  ]
  look(tab)
  expect hues_along(tab, (7.0, 16.2), (7.4, 16.2), count: 9).any(hue => hue is :red | :yellow)

  tab.click("Tune it")
  expect expected_profit(tab) == "£733"
}

test "in a job, the advice goes by that job's delivery and orders" {
  set_time_limit(3m)
  tab = open_plant()
  tab.click("Take the first job")

  // The magnet misses 8 of every 100 pieces, which are steel, and wrongly picks 2.8 and 1.5. So the
  // purity would go from 32 / 36.3 to 36 / 38.15, where 97% is ordered.
  expect tab.texts(css(".advice p")) == [
    "87.7% of all pieces end up where they belong. The orders' shortfall is 8.9 points. Halving the errors of Magnet A would help most, and make that 2.7.",
  ]
}

test "the last tune-up goes to the machine that meets the orders" {
  set_time_limit(3m)
  tab = open_job(:clear, wired(samples.eyes_and_screens(1)))
  expect tab.texts(css(".orders .short")) == ["94.7%"]
  expect tab.texts(css(".advice p")) == [
    "96.1% of all pieces end up where they belong. The orders' shortfall is 2.3 points. Halving the errors of Screen D would help most, and every order's figures would be met.",
  ]
  expect cells_of(tab, css(".advised")) == [(26, 1)]

  tab.click("Tune it")
  expect tab.texts(css(".orders .enough")) == ["98.8%", "96.2%", "97.2%", "95.5%"]
}

test "the mark isn't on a machine that would take the plant further from its orders" {
  set_time_limit(3m)
  tab = open_job(:roundabout, wired([
    Stage { kind: :magnet, picked: :press(:steel), passed: :machine(1) },
    Stage { kind: :magnet, picked: :machine(0), passed: :press(:glass) },
  ]))
  expect tab.texts(css(".advice p")) == [
    "63.3% of all pieces end up where they belong. The orders' shortfall is 45.0 points. Halving the errors of Magnet B would help most, and make that 44.5.",
  ]
}

test "of two machines that would help alike, the first is marked, with its exact figures" {
  set_time_limit(3m)
  tab = open_job(:thrift, blueprints.first_layout(:thrift))

  // Of each 100 pieces, 14.4 of steel go astray, and 0.3 of the rest. Recovery would go from
  // 0.8 * 0.8 to 0.9 * 0.8, where 92% is ordered.
  expect tab.texts(css(".advice p")) == [
    "85.2% of all pieces end up where they belong. The orders' shortfall is 28.0 points. Halving the errors of Magnet A would help most, and make that 20.0.",
  ]
}

test "nothing is marked if the only tune-up would raise the shortfall" {
  set_time_limit(3m)
  tab = open_job(:tins, wired([Stage { kind: :screen, picked: :press(:steel) }]))
  expect tab.texts(css(".advice p")) == ["57.9% of all pieces end up where they belong."]
  expect tab.count(css(".advised")) == 0
}

test "if no tune-up would lower the shortfall, the advice goes by the profit" {
  set_time_limit(3m)

  // The steel's figures are enough, and no glass is pressed however the magnets are tuned.
  tab = open_job(:roundabout, wired([
    Stage { kind: :magnet, picked: :press(:steel), passed: :machine(1) },
    Stage { kind: :magnet, picked: :machine(0) },
  ]))
  expect tab.texts(css(".advice p")) == [
    "65.4% of all pieces end up where they belong. The expected profit is £72 a minute. Halving the errors of Magnet A would help most, and make that £157.",
  ]
}

test "with no shortfall and no expected profit, the advice goes by the pieces" {
  set_time_limit(3m)

  // Glass is trapped at the second magnet. Of each 100 pieces, 13.6 of steel are pressed and 9.3 of
  // grit are heaped, which would become 15.3 and 9.65.
  tab = open_job(:open_floor, wired([
    Stage { kind: :magnet, picked: :press(:steel), passed: :machine(1) },
    Stage { kind: :magnet, passed: :machine(1) },
  ]))
  expect tab.texts(css(".advice p")) == [
    "22.9% of all pieces end up where they belong. Halving the errors of Magnet A would help most, and make that 24.9%.",
  ]
}

test "the flag is over the machine that's named, which can be tuned once there's a tune-up to spare" {
  set_time_limit(3m)
  tab = open_job(:flat_cans, samples.solution(:flat_cans))
  expect tab.texts(css(".advice p")) == [
    "96.9% of all pieces end up where they belong. The expected profit is £960 a minute. Halving the errors of Eddy B would help most, and make that £1,024.",
  ]
  expect tab.texts(css(".advised")) == ["Weakest link"] and not tab.is_visible("Tune it")
  expect cells_of(tab, css(".advised")) == [(14, 1)]

  touch(tab, 8.0, 3.0)
  tab.click("Take one back")
  expect tab.texts(css(".advised")) == ["Best to tune"] and tab.is_visible("Tune it")
}

test "an overloaded belt is still named while there's a trap somewhere else" {
  set_time_limit(3m)

  // Little gets out of the screen's loop, and no belt leads to the magnet's.
  tab = open_job(:roundabout, wired([
    Stage { kind: :screen, passed: :machine(0) },
    Stage { kind: :magnet, passed: :machine(1) },
  ]))
  expect tab.texts(css(".warning-note b"))
    == ["There's a loop that glass can never leave.", "A belt is overloaded."]
  expect tab.has_text(css(".overload"), "Screen A, passed is due 788/s,")
}

fn send_hopper_to_heap(tab: BrowserTab) {
  touch(tab, 2.0, 3.0)
  tab.type("Send it to", "Reject heap")
}

test "a full trap is still blamed for the hopper once nothing leads to it" {
  set_time_limit(3m)
  tab = open_job(:roundabout, blueprints.first_layout(:roundabout))
  tab.click("4×")
  wait(30s)
  send_hopper_to_heap(tab)
  wait(2s)
  expect tab.texts(css(".warning-note")) == [
    "There's a loop that glass can never leave. It's full, and the hopper has stopped. Give it a way out.",
  ]
}

test "a trap isn't called full when it's another belt that the hopper is waiting for" {
  set_time_limit(3m)

  // The first screen's loop is overloaded, and only a trickle gets past the second to the magnet.
  tab = open_job(:roundabout, wired([
    Stage { kind: :screen, picked: :machine(1), passed: :machine(0) },
    Stage { kind: :screen, passed: :machine(2) },
    Stage { kind: :magnet, passed: :machine(2) },
  ]))
  wait(16s)
  fed = ledger_column(tab, "Fed in")
  wait(1s)
  expect ledger_column(tab, "Fed in") == fed
  expect tab.has_text(css(".trap"), "It will fill up and stop the hopper")
}

// No glass gets to the second magnet, whose loop is only overloaded.
fn open_empty_trap() -> BrowserTab {
  open_paused(:open_floor, wired([
    Stage { kind: :magnet, picked: :machine(1) },
    Stage { kind: :magnet, tuning: 2, picked: :press(:steel), passed: :machine(1) },
  ]))
}

const idle_trap =
  "There's a loop that glass can never leave. Nothing more is being caught in it, for now."

test "a trap that has caught nothing isn't called full, however full its belt is" {
  set_time_limit(3m)
  tab = open_empty_trap()
  tab.click("4×")
  for _ in 0..300 {
    wait(250ms)
    expect tab.texts(css(".trap")) == [idle_trap] and expected_profit(tab) == "−£92"
    expect tab.has_text(css(".overload"), "Magnet B, passed is due 208/s,")
  }
}

test "leftovers aren't said to be heading for a trap that they can't reach" {
  tab = open_empty_trap()
  tab.click("1×")
  wait(2s)
  tab.type("Delivery", "Can bank")
  expect tab.texts(css(".trap")) == [idle_trap]
}

test "a full loop that's neither a trap nor due any more is named for stopping the hopper" {
  set_time_limit(3m)

  // Steel has to fool both eyes to get out, which it does once in 40,000 rounds.
  tab = open_job(:open_floor, wired([
    Stage { kind: :eye, tuning: 2, picked: :machine(1), passed: :machine(0) },
    Stage { kind: :eye, tuning: 2, passed: :machine(0) },
  ]))
  send_hopper_to_heap(tab)
  wait(3s)
  expect tab.texts(css(".warning-note"))
    == ["The hopper has stopped. Eye A, passed is full. Give it a quicker way out."]

  touch(tab, 8.0, 3.0)
  tab.type("Send the rest to", "Reject heap")
  wait(5s)
  expect tab.count(css(".warning-note")) == 0
}

test "the roundabout's loop glows red before a piece has been fed" {
  set_time_limit(3m)
  tab = open_plant()
  tab.click("Pause")
  tab.type("Job", "3. The roundabout")
  tab.click("Ledger")
  look(tab)
  expect tab.texts(css(".ledger tbody tr"))[2] == "Glass 0 0 0 0"
  expect tab.has_text(css(".trap"), "glass can never leave")
  expect hues_along(tab, (12.0, 12.0), (12.0, 18.0), count: 40).count(hue => hue == :red) >= 2

  // The paper press's bay has pallets in it, since this job has no paper to sell.
  expect hues_along(tab, (33.0, 6.0), (33.6, 8.0)).has(:yellow)
}

test "with the first machine gone, nothing is marked, and Undo brings the mark back" {
  set_time_limit(3m)
  tab = open_plant()
  select(tab, "Magnet A")
  tab.click("Remove")
  wait(1s)
  expect expected_profit(tab) == "−£252" and best_line(tab) == first_best
  expect tab.texts(css(".advice p")) == ["10.0% of all pieces end up where they belong."]
  expect tab.texts(css(".flag")) == ["Drag a belt here"]

  tab.click("Undo")
  expect expected_profit(tab) == "£714" and cells_of(tab, css(".advised")) == [(9, 13)]
  expect tab.has_text(css(".advice p"), "Eddy F would help most, and make that £733.")
}

test "a loop that's far overloaded is no trap, and its figures are cut short" {
  tab = open_paused(:open_floor, wired([Stage { kind: :eye, tuning: 2, passed: :machine(0) }]))
  expect tab.count(css(".trap")) == 0
  expect tab.has_text(css(".overload"), "Eye A, passed is due >999/s,")
  expect tab.texts(css(".job .expected"))
    == ["Expected profit: −£27 a minute. The busiest belt leaves a feed of about 1.8/s."]
  select(tab, "Eye A")
  tab.press("b")
  expect tab.is_visible("It's expected to run over 999% full.")
}

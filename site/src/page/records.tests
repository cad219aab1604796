import json
import test_tabs { BrowserTab, css, wait }
import ../probes { best_line, expected_profit, open_page, open_paused, send_the_rest }
import ../rules/blueprints
import ../rules/career { Career }
import ../rules/floor { Cell }
import ../rules/layout { Layout }
import ../rules/samples { Stage, gold, solution, wired }

with test_tabs

const silver_at_147 = "Best: £147, silver. Next target: £200 for gold."
const gold_at_200 = "Best: £200, gold."

fn saved_layout(tab: BrowserTab, job: Job) -> Layout {
  career =
    json.try_decode<Career>(tab.stored(:local, "career") else "") else panic("nothing's saved")
  career.layout_for(job)
}

// Until the job is done, the card has to go on saying what it did.
fn finish_job(tab: BrowserTab) {
  before = best_line(tab)
  tab.click("4×")
  for _ in 0..120 {
    if tab.count(css(".done")) == 1 { return }
    expect best_line(tab) == before
    wait(250ms)
  }

  panic("the job wasn't done in two minutes of running")
}

test "a best is set by finishing the job, rises only while running, and can be brought back" {
  set_time_limit(3m)
  var built = solution(:tins)
  built.move(1, Cell { x: 22, y: 11 })
  tab = open_paused(:tins, built)
  expect expected_profit(tab) == "£147"
    and best_line(tab) == "No best yet. Next target: £140 for silver."
  expect not tab.is_visible("Bring back my best")
  finish_job(tab)
  expect best_line(tab) == silver_at_147

  tab.click("Pause")
  send_the_rest(tab, "Magnet B", "Magnet A")
  wait(2s)
  expect expected_profit(tab) == "£200" and best_line(tab) == silver_at_147
  tab.click("1×")
  wait(500ms)
  expect best_line(tab) == gold_at_200
  expect tab.texts(css("header option"))[1..3] == ["1. Second opinion ✓ · gold", "2. Waste not"]

  tab.click("Start over")
  wait(1s)
  expect expected_profit(tab) == "−£57" and best_line(tab) == gold_at_200
  tab.reload()
  tab.click("Bring back my best")
  built.connect(:from(1, :passed), :machine(0))
  expect expected_profit(tab) == "£200" and saved_layout(tab, :tins) == built
  tab.click("Undo")
  expect saved_layout(tab, :tins) == blueprints.first_layout(:tins) and tab.is_disabled("Undo")
}

test "an overloaded plant sets a best with no medal" {
  set_time_limit(3m)
  tab = open_paused(:thrift, samples.good_but_overloaded())
  finish_job(tab)
  expect best_line(tab) == "Best: £197. Next target: £240 for silver."
  expect tab.texts(css("header option"))[2] == "2. Waste not ✓"
}

test "on the open floor running is enough, and following the mark wins silver" {
  set_time_limit(3m)

  // The page is paused before it comes to the open floor, so only the head start has run there.
  tab = open_paused(:tins, blueprints.first_layout(:tins))
  tab.type("Job", "The open floor")
  wait(1s)
  expect best_line(tab) == "No best yet. Next target: £750 for silver."
  tab.click("1×")
  wait(500ms)
  expect best_line(tab) == "Best: £714. Next target: £750 for silver."

  for (machine, profit) in [
    ("Eddy F", 733), ("Screen I", 746), ("Blower C", 757), ("Magnet A", 763),
  ] {
    expect tab.texts(css(".advice .link")) == [machine]
    tab.click("Tune it")
    wait(500ms)
    expect tab.texts(css(".best b"))[0] == "£{profit}"
  }

  expect tab.count(css(".advice .link")) == 0
  expect best_line(tab) == "Best: £763, silver. Next target: £800 for gold."
  expect tab.texts(css("header option"))[0] == "The open floor · silver"
}

test "a loss is a best, but nothing is while a trap is filling" {
  tab = open_paused(:open_floor, wired([Stage { kind: :magnet, passed: :machine(0) }]))
  tab.click("1×")
  wait(1s)
  expect best_line(tab) == "No best yet. Next target: £750 for silver."
  send_the_rest(tab, "Magnet A", "Reject heap")
  wait(500ms)
  expect best_line(tab) == "Best: −£108. Next target: £750 for silver."
}

test "a plant that falls short sets no best, and a trap leaves the best as it is" {
  set_time_limit(3m)
  tab = open_paused(:clear, wired(samples.eyes_and_screens(1)))
  tab.click("4×")
  wait(15s)
  expect expected_profit(tab) == "£444"
    and best_line(tab) == "No best yet. Next target: £450 for silver."
  expect tab.texts(css(".advice .link")) == ["Screen D"]
  tab.click("Tune it")
  finish_job(tab)
  best_so_far = "Best: £491, silver. Next target: £500 for gold."
  expect expected_profit(tab) == "£491" and best_line(tab) == best_so_far

  tab.click("Add magnet")
  send_the_rest(tab, "Magnet F", "Magnet F")
  wait(1s)
  expect expected_profit(tab) == "£479" and best_line(tab) == best_so_far
  send_the_rest(tab, "Eye B", "Magnet F")
  wait(1s)
  expect tab.has_text(css(".expected"), "no expected profit while a trap is filling")
  expect best_line(tab) == best_so_far
}

test "a job is done while a piece is caught, but its best waits until the piece has a way out" {
  set_time_limit(3m)
  tab = open_paused(:clear, samples.good_with_an_idle_trap())
  send_the_rest(tab, "Eye B", "Magnet F")
  tab.click("4×")
  wait(2s)
  send_the_rest(tab, "Eye B", "Reject heap")
  finish_job(tab)
  wait(1s)
  expect best_line(tab) == "No best yet. Next target: £450 for silver."
  send_the_rest(tab, "Magnet F", "Reject heap")
  wait(500ms)
  expect best_line(tab) == "Best: £479, silver. Next target: £500 for gold."
}

test "a second tab that finishes the job with a worse plant doesn't lower the best" {
  set_time_limit(3m)
  first = open_paused(:tins, gold(:tins))
  second = open_page()
  second.click("Pause")
  finish_job(first)
  send_the_rest(second, "Magnet B", "Reject heap")
  finish_job(second)
  wait(1s)
  expect expected_profit(second) == "£147"
    and [best_line(first), best_line(second)] == [gold_at_200, gold_at_200]
  first.close()
  second.reload()
  expect best_line(second) == gold_at_200
}

test "two tabs that run different jobs at once each get the other's best" {
  set_time_limit(3m)
  var career = Career()
  for job in [Job.tins, :thrift] { career.keep(job, gold(job)) }
  (first, second) = (open_page(save: json.encode(career)), open_page())
  for (tab, job) in [(first, Job.tins), (second, Job.thrift)] {
    tab.click("Pause")
    tab.type("Job", job.name)
  }

  for tab in [first, second] { tab.click("4×") }
  wait(15s)
  for tab in [first, second] {
    expect tab.texts(css("header option"))[1..3]
      == ["1. Second opinion ✓ · gold", "2. Waste not ✓ · gold"]
  }
}

test "a best is put back if another tab's save, made at the same moment, wipes it out" {
  set_time_limit(3m)
  tab = open_paused(:tins, gold(:tins))
  finish_job(tab)
  tab.click("Pause")

  var unaware = Bests()
  unaware.offer(:tins, solution(:tins))
  unaware.offer(:thrift, gold(:thrift))
  always(
    () => best_line(tab) == gold_at_200,
    () => {
      tab.store(:local, "bests", json.encode(unaware))
      wait(1s)
    },
  )

  tab.reload()
  expect best_line(tab) == gold_at_200
  expect tab.texts(css("header option"))[2] == "2. Waste not · gold"
}

// The version before bests wrote this, for two magnets in a row that had finished Second opinion.
const old_save = `{"job":"tins","done":["tins"],"drafts":[{"job":"tins","layout":{"feed":{"machine":0},"slots":[{"sorter":{"kind":"magnet","tuning":0},"at":{"x":8,"y":3},"picked":{"machine":1},"passed":"heap"},{"sorter":{"kind":"magnet","tuning":0},"at":{"x":14,"y":3},"picked":{"press":"steel"},"passed":"heap"},null,null,null,null,null,null,null,null,null,null,null,null]}}]}`

test "an old save opens with its tick, its layout and no best, and running the job gives it one" {
  set_time_limit(3m)
  tab = open_page(save: old_save)
  expect tab.texts(css("header option"))[1] == "1. Second opinion ✓"
    and expected_profit(tab) == "£147"
  expect best_line(tab) == "No best yet. Next target: £140 for silver."
  finish_job(tab)
  expect best_line(tab) == silver_at_147
}

test "winning a medal doesn't move the stage" {
  set_time_limit(3m)
  tab = open_paused(:monday, gold(:monday))
  tab.resize(1280, 800)
  stage = tab.bounding_box(css("canvas"))
  finish_job(tab)
  expect tab.texts(css("header option"))[6] == "6. Monday morning ✓ · gold"
  expect tab.bounding_box(css("canvas")) == stage
}

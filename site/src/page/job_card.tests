import test_tabs { BrowserTab, css, wait }
import ../probes {
  drag, first_visit, open_job, open_paused, open_plant, send_the_picks, send_the_rest, touch,
}
import ../rules/jobs { Job }
import ../rules/samples

with test_tabs

test "the first job is done by having a second magnet check the first" {
  set_time_limit(3m)
  tab = open_plant()
  tab.click("Take the first job")

  // Of each 100 pieces, a magnet picks 32 of steel, 2.8 of paper and 1.5 of plastic.
  expect tab.texts(css(".orders tbody tr")) == ["Steel 88.1% < 97 80.0% ≥ 60 0/3"]
  expect tab.count(css(".bale.bad")) > 0 and tab.count(css(".bale.good")) == 0

  tab.click("Add magnet")
  expect tab.is_disabled("Add magnet") and tab.is_visible("Drag a belt here")
  drag(tab, (30.0, 3.0), (21.0, 9.0))
  touch(tab, 21.0, 9.0)
  tab.type("Send what it picks to", "Steel press")
  expect tab.texts(css(".orders tbody tr")) == ["Steel 98.7% ≥ 97 64.0% ≥ 60 0/3"]
  expect not tab.is_visible("Job done.")

  tab.click("4×")
  wait(20s)
  expect tab.is_visible("Job done.") and tab.count(css(".bale.good")) > 0
  expect tab.texts(css("header option"))[1..3] == ["1. Second opinion ✓ · silver", "2. Waste not"]
  tab.click("Next job")
  expect tab.texts(css("h2")) == ["Waste not"] and tab.is_disabled("Undo")
}

test "a job with two orders isn't done while only one of them is filled" {
  set_time_limit(3m)

  // This would do the job, but its aluminium goes on the heap.
  var built = samples.solution(:flat_cans)
  built.connect(:from(1, :picked), :heap)
  tab = open_job(:flat_cans, built)
  tab.click("4×")
  wait(4s)
  expect tab.texts(css(".orders tbody tr"))
    == ["Paper 98.7% ≥ 96 98.4% ≥ 90 3/3", "Aluminium 0.0% < 96 0.0% < 90 0/3"]
  expect tab.has_text(css(".job"), "Bales count once both figures are good.")
  expect tab.count(css(".done")) == 0 and tab.texts(css("header option"))[4] == "4. Flat cans"

  touch(tab, 14.0, 3.0)
  tab.type("Send what it picks to", "Aluminium press")
  expect tab.has_text(css(".job"), "The figures are good.")
  wait(15s)
  expect tab.count(css(".done")) == 1
    and tab.texts(css("header option"))[4] == "4. Flat cans ✓ · silver"
}

// What the card says and offers, once this job has been run to its end.
fn verdict_on(job: Job, done: [Job]) -> List<Text> {
  tab = open_paused(job, samples.solution(job), done: done)
  tab.click("4×")
  expect test_tabs.becomes_true(1m, () => tab.count(css(".done")) == 1)
  wait(250ms)
  verdict = tab.texts(css(".done > *"))
  tab.click(css(".done button"))
  verdict + tab.texts(css(".job h2"))
}

const every_job_done: List<Text> = [
  "That's every job done.",
  "Back to the open floor",
  "The open floor",
]

test "the last job in the list isn't every job, but the last to be done is" {
  set_time_limit(3m)
  expect verdict_on(:monday, []) == ["Job done.", "Back to the open floor", "The open floor"]
  expect verdict_on(:thrift, [:tins, :roundabout, :flat_cans, :clear, :monday]) == every_job_done
}

test "whichever job is finished, the card says that every job is done just when none is missing" {
  set_time_limit(3m)
  six = Job.all.filter(job => job != :open_floor)
  k = each(0..6)
  (job, missing) = (six[k], six[(k + 2) % 6])
  expect verdict_on(job, six.filter(other => other != job)) == every_job_done

  // A save may have been written by hand, and a tick for the open floor doesn't make up the six.
  (offer, next) = if k < 5 {
    ("Next job", six[k + 1])
  } else {
    ("Back to the open floor", Job.open_floor)
  }

  expect verdict_on(job, Job.all.filter(other => other != missing))
    == ["Job done.", offer, next.title]
}

const held_back = "Bales don't count until the loop has a way out."

test "a job isn't done by a plant whose trap is filling, and the card says why" {
  set_time_limit(3m)
  tab = open_job(:roundabout, samples.good_but_for_a_trap())
  tab.click("4×")
  wait(25s)
  expect tab.texts(css(".orders tbody tr"))
    == ["Steel 95.0% ≥ 92 94.9% ≥ 85 0/3", "Glass 92.0% ≥ 92 96.1% ≥ 85 0/3"]
  expect tab.has_text(css(".trap"), "grit can never leave") and tab.count(css(".bale.good")) > 0
  expect tab.texts(css(".job .muted")) == [held_back]
  expect tab.count(css(".done")) == 0 and tab.texts(css("header option"))[3] == "3. The roundabout"
}

test "a trap that nothing reaches is flagged, but the job gets done" {
  set_time_limit(3m)
  tab = open_job(:clear, samples.good_with_an_idle_trap())
  expect tab.has_text(css(".job"), "The figures are good.")
  tab.click("4×")
  wait(20s)
  expect tab.has_text(css(".trap"), "glass can never leave") and tab.is_visible("Job done.")
}

fn bale_counts(tab: BrowserTab) -> List<Text> { tab.texts(css(".orders tbody td:last-child")) }

test "feeding a trap costs nothing while paused, but starts every order again once it runs" {
  set_time_limit(3m)
  tab = open_job(:clear, samples.good_with_an_idle_trap())
  tab.click("4×")
  while bale_counts(tab).has("0/3") { wait(1s) }
  tab.click("Pause")
  counted = bale_counts(tab)
  expect not tab.is_visible("Job done.")

  send_the_rest(tab, "Eye B", "Magnet F")
  wait(2s)
  expect tab.texts(css(".job .muted")) == [held_back] and bale_counts(tab) == counted
  send_the_rest(tab, "Eye B", "Reject heap")
  tab.click("1×")
  wait(600ms)
  expect bale_counts(tab) == counted and tab.has_text(css(".job"), "The figures are good.")

  send_the_rest(tab, "Eye B", "Magnet F")
  tab.click("4×")
  for _ in 0..10 {
    wait(1s)
    expect tab.texts(css(".orders tbody tr"))
      == ["Plastic 98.8% ≥ 97 96.2% ≥ 93 0/3", "Glass 97.2% ≥ 97 95.5% ≥ 93 0/3"]
  }

  send_the_rest(tab, "Magnet F", "Reject heap")
  wait(20s)
  expect tab.is_visible("Job done.")
}

test "a job that's done keeps its tick when a trap is fed afterwards" {
  set_time_limit(3m)
  tab = open_job(:clear, samples.good_with_an_idle_trap())
  tab.click("4×")
  wait(20s)
  tab.click("Pause")
  send_the_rest(tab, "Eye B", "Magnet F")
  expect bale_counts(tab) == ["3/3", "3/3"] and tab.texts(css(".job .muted")) == [held_back]

  tab.click("1×")
  wait(1s)
  expect bale_counts(tab) == ["0/3", "0/3"] and not tab.is_visible("Job done.")
  expect tab.texts(css("header option"))[5] == "5. Clear as glass ✓ · silver"
}

test "a notice says that a job is done, but only the first time" {
  set_time_limit(3m)
  tab = first_visit()
  tab.click("Take the first job")
  tab.click("Add magnet")
  send_the_picks(tab, "Magnet B", "Steel press")
  send_the_picks(tab, "Magnet A", "Magnet B")
  for is_first_time in [true, false] {
    expect not tab.is_visible("Job done.")
    tab.click("4×")
    expect test_tabs.becomes_true(1m, () => tab.is_visible("Job done."))
    wait(250ms)
    expect tab.is_visible("Every order is filled. “Second opinion” is done.") == is_first_time
    tab.reload()
  }
}

import test_tabs { BrowserTab, css, wait }
import ../probes { cells_of, hues_along, ledger_column, look, open_job, places_of, touch }
import ../rules/blueprints
import ../rules/layout { Layout }
import ../rules/samples { Stage, plan_of, wired }

with test_tabs

// The newest bale's number and its count of steel, from words such as "Bale 3 is 91.5% pure: 183
// steel, 10 paper, 7 grit."
fn newest_bale(tab: BrowserTab) -> (Int, Int) {
  said = tab.texts(css(".last-bale"))[0].words().list()
  counts = said[5..].filter_map(word => word.to_int())
  expect said[6] == "steel," and counts.sum() == 200
  (said[1].to_int() else panic("the bale has no number"), counts[0])
}

fn label_for(steel: Int) -> Text { "{(F64(steel) / 2.0).to_fixed(1)}% {money_for(steel)}" }

table money_for(steel: Int) -> Str {
  196..=200 => "£40"
  190..=195 => "£30"
  180..=189 => "£20"
  else      => "−£4"
}

test "each bale keeps its own label and stamp, as newer ones push it along the dock" {
  set_time_limit(3m)

  // These bales are about 91% steel, and the order is for 92%, which is 184 pieces.
  tab = open_job(:roundabout, wired([Stage { kind: :magnet, picked: :press(:steel) }]))
  touch(tab, 32.0, 2.0)
  tab.click("4×")

  // The counts of the bales that have been seen, with the newest first.
  var counts = List<Int>(), last_number = 0, has_seen_both_stamps = false
  while counts.size < 8 {
    wait(400ms)
    (number, steel) = newest_bale(tab)
    if number == last_number { continue }
    last_number = number
    counts.insert(0, steel)
    if counts.size < 3 { continue }

    // The oldest bale keeps its label until it has slid out of sight.
    wait(200ms)
    (good, bad) = (counts[..3].filter(n => n >= 184), counts[..3].filter(n => n < 184))
    expect tab.texts(css(".bale.of-steel")) == counts[..3].map(label_for)
    expect tab.texts(css(".bale.good")) == good.map(label_for)
    expect tab.texts(css(".bale.bad")) == bad.map(label_for)
    if not good.is_empty() and not bad.is_empty() { has_seen_both_stamps = true }
  }

  expect has_seen_both_stamps

  // The newest is nearest the press.
  expect cells_of(tab, css(".bale.of-steel")) == [(35, 4), (37, 4), (39, 4)]
}

test "a bale that has to be tipped says what it cost, and the ledger keeps it in bales" {
  set_time_limit(3m)
  var built = Layout()
  built.connect(:feed, :press(:steel))
  tab = open_job(:tins, built)
  tab.click("Pause")
  expect Set.of(tab.texts(css(".bale b"))) == Set.of([Text("−£4")])
  expect ledger_column(tab, "Heap") == [0, 0, 0]
}

// Whether any steel is drawn on the dock this far along.
fn has_steel_at(tab: BrowserTab, x: F64) -> Bool {
  hues_along(tab, (x, 0.6), (x, 3.4), count: 8).has(:red)
}

test "a bale's label stays under it as it slides, at either speed and through a pause" {
  set_time_limit(12m)
  (speed, part_way) = each(("1×", 300ms), ("4×", 50ms))
  tab = open_job(:roundabout, wired([Stage { kind: :magnet, picked: :press(:steel) }]))
  touch(tab, 32.0, 2.0)
  tab.click(speed)
  while newest_bale(tab).0 < 3 { wait(200ms) }
  tab.set_frame_rate(20)
  while newest_bale(tab).0 == 3 { wait(50ms) }
  wait(part_way)
  tab.click("Pause")
  wait(1s)
  tab.set_frame_rate(5)
  look(tab)

  // The newest is still coming out of the press. The oldest has a label until it's under the wall.
  places = places_of(tab, css(".bale.of-steel")).map(((x, _)) => x)
  expect 33.1 < places[0] < 34.4 and places.size == if places[2] + 2.12 < 40.3 { 4 } else { 3 }
  expect [-1.06, -0.74, 0.74, 1.06].map(aside => has_steel_at(tab, places[1] + aside))
    == [false, true, true, false]
}

test "every belt's tag has that belt's own figures" {
  set_time_limit(3m)
  plan = plan_of(:open_floor, blueprints.first_layout(:open_floor))
  tab = open_job(plan.job, plan.layout)
  (texts, places) = (tab.texts(css(".tag")), places_of(tab, css(".tag")))
  expect texts.size == plan.layout.belts().size
  for tag in tags.place(plan) {
    k = places.find_where(((x, y)) => (vec2(F32(x), F32(y)) - tag.at).length() < 0.2)
      else panic("a belt has no tag beside it")
    rates = plan.forecast.on(tag.belt).rates
    purity = (rates.max() else 0.0) / rates.sum()
    expect texts[k] == "{words.whole_percent(purity)} {words.rate(rates.sum())}"
  }
}

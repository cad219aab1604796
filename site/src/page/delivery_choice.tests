import test_tabs { BrowserTab, css, wait }
import ../probes {
  best_line, books_column, expected_profit, first_best, first_visit, hues_along, ledger_column,
  look, open_job, open_paused, open_plant, touch,
}
import ../rules/blueprints

with test_tabs

const only_town_bins = "Only Town bins counts toward the best."

// The chosen delivery, and the expected profit.
fn state(tab: BrowserTab) -> (Text, Text?) { (tab.value("Delivery"), expected_profit(tab)) }

// The ledger, the books so far, and the bales' labels.
fn recorded(tab: BrowserTab) -> List<Text> {
  tab.click("Ledger")
  ledger = tab.texts(css(".ledger tbody tr"))
  ledger + books_column(tab, "So far") + tab.texts(css(".bale"))
}

test "the card offers four deliveries, and gives the chosen one's percentages" {
  tab = first_visit()
  expect tab.texts(css(".delivery option")) == ["Town bins", "Offices", "Pubs", "Can bank"]
  for (delivery, percentages) in [
    ("Offices", "60% paper, 20% plastic, 5% steel, 10% aluminium, 0% glass, 5% grit"),
    ("Pubs", "5% paper, 10% plastic, 5% steel, 25% aluminium, 50% glass, 5% grit"),
    ("Can bank", "0% paper, 10% plastic, 50% steel, 40% aluminium, 0% glass, 0% grit"),
    ("Town bins", "24% paper, 18% plastic, 17% steel, 14% aluminium, 17% glass, 10% grit"),
  ] {
    tab.type("Delivery", delivery)
    expect tab.texts(css(".delivery li")).join(", ") == percentages
    expect tab.is_visible(only_town_bins) == (delivery != "Town bins")
  }
}

test "the figures follow Pubs while paused, and what has been recorded stays as it was" {
  set_time_limit(3m)
  tab = open_plant()
  tab.click("Pause")
  before = recorded(tab)
  tab.type("Delivery", "Pubs")
  expect recorded(tab) == before and tab.count(css(".bale")) > 0

  expect tab.texts(css(".tag")).has("50% 80/s")
  tab.click("Belts")
  expect tab.texts(css(".belt-list tbody tr"))[0] == "Hopper to Magnet A 50.0% glass 80/s"
  touch(tab, 32.0, 22.0)
  expect tab.texts(css(".makeup li"))[0] == "99.1% glass"
  touch(tab, 32.0, 7.0)
  expect tab.texts(css(".makeup li"))[0] == "94.7% paper"
  expect books_column(tab, "Expected")[5..] == ["£1,025.96", "£10.86", "£174.00", "£841"]
  expect tab.has_text(
    css(".advice p"),
    "is £841 a minute. Halving the errors of Eddy F would help most, and make that £875.",
  )
}

test "the figures follow Offices and Can bank, and the glass press stays with no glass to press" {
  set_time_limit(3m)
  tab = open_plant()
  tab.click("Pause")
  tab.type("Delivery", "Offices")
  expect books_column(tab, "Expected")[4..] == ["£0.00", "£840.15", "£14.82", "£174.00", "£651"]
  touch(tab, 32.0, 2.0)
  expect tab.texts(css(".makeup li"))[0] == "94.4% steel"
  touch(tab, 32.0, 22.0)
  expect tab.texts(css("h3")) == ["Glass press 0.6/s"]
  expect not tab.has_text(css(".makeup"), "glass")
  expect tab.has_text(css(".advice p"), "Blower C would help most, and make that £666.")
  expect probes.cells_of(tab, css(".advised")) == [(9, 7)]

  tab.type("Delivery", "Can bank")
  expect state(tab) == ("can_bank", "£1,399")
  expect tab.has_text(css(".advice p"), "Eddy F would help most, and make that £1,455.")
}

test "the wide belt pictures the chosen delivery" {
  set_time_limit(3m)
  tab = open_plant()
  tab.click("Pause")
  for delivery in ["Offices", "Pubs"] {
    tab.type("Delivery", delivery)
    look(tab)
    hues = [1.7, 2.3].flat_map(x => hues_along(tab, (x, 5.0), (x, 12.0), count: 30))
    (paper, glass) = (hues.count(hue => hue == :white), hues.count(hue => hue == :green))
    expect if delivery == "Offices" { glass == 0 and paper >= 10 } else { glass >= paper + 10 }
  }
}

test "choosing moves no piece in the picture, and saves nothing" {
  set_time_limit(3m)
  tab = open_plant()
  tab.click("Pause")
  look(tab)
  riding = hues_along(tab, (3.8, 3.0), (7.2, 3.0))
  saves = ["career", "bests"].map(slot => tab.stored(:local, slot))
  tab.type("Delivery", "Can bank")
  look(tab)
  expect hues_along(tab, (3.8, 3.0), (7.2, 3.0)) == riding and Set.of(riding).size >= 4
  expect ["career", "bests"].map(slot => tab.stored(:local, slot)) == saves
}

test "a minute of Offices feeds no glass and mostly paper, and Town bins feeds glass again" {
  set_time_limit(3m)
  tab = first_visit()
  tab.click("Pause")
  before = ledger_column(tab, "Fed in")
  tab.type("Delivery", "Offices")
  tab.click("4×")
  wait(15s)
  tab.click("Pause")
  after = ledger_column(tab, "Fed in")
  expect after[4] == before[4] > 0 and after.sum() - before.sum() == 60 * 80

  // That's three in five, give or take four standard deviations.
  expect (after[0] - before[0] - 2880).abs() <= 136

  tab.type("Delivery", "Town bins")
  tab.click("1×")
  wait(2s)
  expect ledger_column(tab, "Fed in")[4] > after[4]
}

test "only running on Town bins sets a best" {
  tab = first_visit()
  tab.type("Delivery", "Pubs")
  wait(2s)
  expect state(tab) == ("pubs", "£841") and best_line(tab) == first_best
  expect tab.is_visible(only_town_bins) and tab.texts(css("header option"))[0] == "The open floor"
  tab.click("Tune it")
  wait(2s)
  expect state(tab) == ("pubs", "£875") and best_line(tab) == first_best

  tab.click("Pause")
  tab.type("Delivery", "Town bins")
  wait(2s)
  expect state(tab) == ("town_bins", "£733") and best_line(tab) == first_best
  tab.click("1×")
  wait(500ms)
  expect best_line(tab) == "Best: £733. Next target: £750 for silver."
}

test "choosing isn't a step to undo, and going back to another layout leaves the choice" {
  tab = first_visit()
  tab.type("Delivery", "Pubs")
  expect tab.is_disabled("Undo")
  tab.click("Tune it")
  expect state(tab) == ("pubs", "£875")
  tab.click(each("Undo", "Start over", "Bring back my best"))
  expect state(tab) == ("pubs", "£841")
}

test "a step can be redone after another delivery is chosen, which stays" {
  tab = first_visit()
  tab.click("Tune it")
  tab.click("Undo")
  tab.type("Delivery", "Pubs")
  tab.click("Redo")
  expect state(tab) == ("pubs", "£875")
}

test "two tabs share the layout but not the delivery, and a reload forgets it" {
  first = first_visit()
  first.type("Delivery", "Can bank")
  second = first_visit()
  second.click("Tune it")
  wait(1s)
  expect (state(first), state(second)) == (("can_bank", "£1,455"), ("town_bins", "£733"))
  first.reload()
  expect state(first) == ("town_bins", "£733")
}

test "a job offers no choice, and the open floor is on Town bins after one" {
  tab = first_visit()
  tab.type("Delivery", "Can bank")
  tab.click("Take the first job")
  expect not tab.is_visible("Delivery") and not tab.is_visible(only_town_bins)
  expect expected_profit(tab) == "−£57"
  tab.type("Job", "The open floor")
  expect state(tab) == ("town_bins", "£714")
}

test "a trap stays flagged while glass is left in it, and isn't once the glass has gone" {
  set_time_limit(3m)
  tab = open_job(:open_floor, blueprints.first_layout(:roundabout))
  tab.type("Delivery", "Can bank")
  expect tab.texts(css(".trap")) == [
    "There's a loop that glass can never leave. What's left of an earlier delivery can still be caught in it.",
  ]

  tab.type("Delivery", "Pubs")
  tab.click("4×")
  wait(5s)
  tab.type("Delivery", "Offices")
  expect tab.has_text(css(".trap"), "It's full, and the hopper has stopped.")
  expect tab.texts(css(".trapping")) == ["No way out for glass"]

  touch(tab, 15.0, 15.0)
  tab.type("Send the rest to", "Reject heap")
  wait(5s)
  tab.click("Undo")
  expect tab.count(css(".trap, .trapping")) == 0
  tab.type("Delivery", "Town bins")
  expect tab.has_text(css(".trap"), "It will fill up and stop the hopper")
}

test "the open floor's glass doesn't cost a job that has none its head start" {
  tab = open_paused(:tins, blueprints.first_layout(:roundabout))
  tab.type("Job", "The open floor")
  tab.click("Take the first job")
  expect ledger_column(tab, "Fed in").sum() > 0 and tab.count(css(".trap")) == 0
}

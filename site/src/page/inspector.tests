import test_tabs { BrowserTab, css, wait }
import ../probes {
  hues_along, look, open_page, open_paused, open_plant, select, send_the_picks, send_the_rest,
  touch,
}
import ../rules/deliveries { Delivery }
import ../rules/machines { Kind }
import ../rules/samples { Stage, wired }
import ../rules/traps { outside, ways_for }

with test_tabs

fn piling_up(tab: BrowserTab) -> List<Text> { tab.texts(css("[role=tabpanel] .danger")) }

test "glass is only said to pile up on a belt once it can get there" {
  tab = open_page(frame_rate: 1)
  send_the_picks(tab, "Magnet B", "Magnet B")
  send_the_rest(tab, "Magnet B", "Magnet B")
  tab.press_in(css("canvas"), "b")
  expect tab.texts(css("h3")) == ["Magnet B, passed fills"]
  expect piling_up(tab)
    == ["More and more paper, plastic, steel, aluminium and grit will pile up here."]
  expect tab.texts(css(".trap b"))
    == ["There's a loop that paper, plastic, steel, aluminium, glass and grit can never leave."]

  send_the_rest(tab, "Magnet A", "Magnet B")
  select(tab, "Magnet B")
  tab.press("b")
  expect piling_up(tab)
    == ["More and more paper, plastic, steel, aluminium, glass and grit will pile up here."]
}

// The first machine feeds a loop of two that nothing leaves. Town bins has been run for a moment,
// so there are leftovers of whatever the delivery lacks.
test "a belt's details list just the trapped materials that the delivery keeps bringing there" (
  kinds: [Kind; 3],
  delivery: Delivery,
) {
  set_time_limit(3m)
  built = wired([
    Stage { kind: kinds[0], picked: :machine(1) },
    Stage { kind: kinds[1], picked: :machine(2), passed: :machine(1) },
    Stage { kind: kinds[2], picked: :machine(2), passed: :machine(1) },
  ])
  tab = open_paused(:open_floor, built)
  tab.click("1×")
  wait(500ms)
  tab.click("Pause")
  tab.type("Delivery", delivery.title)
  tab.press_in(css("canvas"), "b")
  for belt in built.belts() {
    :from(slot, outlet) = belt else continue
    arriving = Material.all.filter(material => {
      ways = ways_for(built, material)
      deliveries.percentages(delivery)[Int(material)] > 0
        and ways[0][slot]
        and not ways[slot][outside]
        and built.machine(slot).sorter.chance(material, outlet) > 0
    })

    tab.press("b")
    expect tab.has_text(css("h3"), words.belt(built, belt))
    expect piling_up(tab).join("")
      == if arriving.is_empty() {
        ""
      } else {
        "More and more {words.list(arriving)} will pile up here."
      }
  }
}

test "every kind of machine shows its own table, before and after its tune-ups" {
  set_time_limit(3m)
  tab = open_page(frame_rate: 2)
  for (kind, when_new, when_tuned) in [
    ("screen", "6% 8% 5% 12% 15% 10%", "1.5% 2% 1.25% 3% 3.75% 2.5%"),
    ("magnet", "8% 6% 20% 4% never 7%", "2% 1.5% 5% 1% never 1.75%"),
    ("blower", "16% 18% 3% 14% never 10%", "4% 4.5% 0.75% 3.5% never 2.5%"),
    ("eddy", "4% 5% 22% 18% 2% never", "1% 1.25% 5.5% 4.5% 0.5% never"),
    ("eye", "8% 12% 2% 5% 18% 4%", "2% 3% 0.5% 1.25% 4.5% 1%"),
  ] {
    tab.click("Add {kind}")
    expect tab.texts(css(".errors td:last-child")).join(" ") == when_new
    for _ in 0..2 { tab.click("Halve its errors") }
    expect tab.texts(css(".errors td:last-child")).join(" ") == when_tuned
    tab.click("Remove")
  }
}

test "a machine shows its error rates, which a tune-up has halved" {
  set_time_limit(3m)
  tab = open_plant()
  tab.click("Ledger")
  touch(tab, 17.0, 9.0)
  expect tab.texts(css("h3")) == ["Blower D"]
  expect tab.texts(css(".errors tbody tr")) == [
    "Paper picked 16%",
    "Plastic passed 18%",
    "Steel passed 3%",
    "Aluminium passed 14%",
    "Glass passed never",
    "Grit passed 10%",
  ]

  touch(tab, 9.0, 9.0)
  expect tab.texts(css(".errors tbody tr"))[2] == "Steel passed 1.5%"
}

test "a belt shows what it carries" {
  set_time_limit(3m)
  tab = open_plant()
  touch(tab, 5.0, 3.0)
  expect tab.is_visible("It's expected to run 67% full.")
  expect tab.texts(css(".makeup li"))[..2] == ["24.0% paper", "18.0% plastic"]
}

test "a bale's label, its count in the panel and the strays in its picture agree" {
  set_time_limit(3m)
  tab = open_plant()
  touch(tab, 35.0, 22.0)
  look(tab)

  // This reads as "Bale 3 is 95.5% pure: 191 glass, 9 plastic."
  said = tab.texts(css(".last-bale"))[0].words().list()
  (glass, plastic) = (said[5].to_int() else -1, said[7].to_int() else -1)
  expect said[6] == "glass," and said[8].starts_with("plastic") and plastic > 0
  expect said[3] == "{(F64(glass) / 2.0).to_fixed(1)}%"
  pounds = if glass >= 196 { 20 } else if glass >= 190 { 15 } else { 10 }
  expect tab.texts(css(".bale.of-glass"))[0] == "{said[3]} £{pounds}"

  // A bottle is long enough to reach over its neighbors' middles.
  var blue = 0
  for column in 0..10 {
    x = 34.92 + (F64(column) - 4.5) * 0.165
    blue += hues_along(tab, (x, 22.0 - 1.5675), (x, 22.0 + 1.5675)).count(hue => hue == :blue)
  }

  expect plastic <= blue <= 2 * plastic
}

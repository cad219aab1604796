import test_tabs { BrowserTab, css, wait }
import ../probes { open_page, open_paused, select, send_the_picks, send_the_rest }
import ../rules/deliveries { Delivery }
import ../rules/machines { Kind }
import ../rules/samples { Stage, wired }
import ../rules/traps { outside, ways_for }

with test_tabs

fn piling_up(tab: BrowserTab) -> List<Text> { tab.texts(css("[role=tabpanel] .danger")) }

test "glass is only said to pile up on a belt once it can get there" {
  tab = open_page(frame_rate: 1)
  send_the_picks(tab, "Magnet B", "Magnet B")
  send_the_rest(tab, "Magnet B", "Magnet B")
  tab.press_in(css("canvas"), "b")
  expect tab.texts(css("h3")) == ["Magnet B, passed fills"]
  expect piling_up(tab)
    == ["More and more paper, plastic, steel, aluminium and grit will pile up here."]
  expect tab.texts(css(".trap b"))
    == ["There's a loop that paper, plastic, steel, aluminium, glass and grit can never leave."]

  send_the_rest(tab, "Magnet A", "Magnet B")
  select(tab, "Magnet B")
  tab.press("b")
  expect piling_up(tab)
    == ["More and more paper, plastic, steel, aluminium, glass and grit will pile up here."]
}

// The first machine feeds a loop of two that nothing leaves. Town bins has been run for a moment,
// so there are leftovers of whatever the delivery lacks.
test "a belt's details list just the trapped materials that the delivery keeps bringing there" (
  kinds: [Kind; 3],
  delivery: Delivery,
) {
  set_time_limit(3m)
  built = wired([
    Stage { kind: kinds[0], picked: :machine(1) },
    Stage { kind: kinds[1], picked: :machine(2), passed: :machine(1) },
    Stage { kind: kinds[2], picked: :machine(2), passed: :machine(1) },
  ])
  tab = open_paused(:open_floor, built)
  tab.click("1×")
  wait(500ms)
  tab.click("Pause")
  tab.type("Delivery", delivery.title)
  tab.press_in(css("canvas"), "b")
  for belt in built.belts() {
    :from(slot, outlet) = belt else continue
    arriving = Material.all.filter(material => {
      ways = ways_for(built, material)
      deliveries.percentages(delivery)[Int(material)] > 0
        and ways[0][slot]
        and not ways[slot][outside]
        and built.machine(slot).sorter.chance(material, outlet) > 0
    })

    tab.press("b")
    expect tab.has_text(css("h3"), words.belt(built, belt))
    expect piling_up(tab).join("")
      == if arriving.is_empty() {
        ""
      } else {
        "More and more {words.list(arriving)} will pile up here."
      }
  }
}

import test_tabs { BrowserTab, css, open_tab }
import ../probes { select, send_the_picks, send_the_rest }

with test_tabs

fn piling_up(tab: BrowserTab) -> List<Text> { tab.texts(css("[role=tabpanel] .danger")) }

test "glass is only said to pile up on a belt once it can get there" {
  tab = open_tab("/")
  tab.set_frame_rate(1)
  send_the_picks(tab, "Magnet B", "Magnet B")
  send_the_rest(tab, "Magnet B", "Magnet B")
  tab.press_in(css("canvas"), "b")
  expect tab.texts(css("h3")) == ["Magnet B, passed fills"]
  expect piling_up(tab)
    == ["More and more paper, plastic, steel, aluminium and grit will pile up here."]
  expect tab.texts(css(".trap b"))
    == ["There's a loop that paper, plastic, steel, aluminium, glass and grit can never leave."]

  send_the_rest(tab, "Magnet A", "Magnet B")
  select(tab, "Magnet B")
  tab.press("b")
  expect piling_up(tab)
    == ["More and more paper, plastic, steel, aluminium, glass and grit will pile up here."]
}

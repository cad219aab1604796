import test_tabs { css, open_tab }
import ../probes { open_paused }
import ../rules/samples

with test_tabs

test "the card gives the expected profit, on the open floor too, or says why there's none" {
  tab = open_tab("/")
  expect tab.texts(css(".job .expected")) == ["Expected profit: £714 a minute."]
  tab.click("Take the first job")
  expect tab.texts(css(".job .expected")) == ["Expected profit: −£57 a minute."]
  tab.type("Job", "3. The roundabout")
  expect tab.texts(css(".job .expected"))
    == ["There's no expected profit while a trap is filling, since it will stop the hopper."]
}

test "the card gives the feed that an overloaded belt leaves, and the belt's figure stays" {
  tab = open_paused(:thrift, samples.good_but_overloaded())
  expect tab.texts(css(".job .expected"))
    == ["Expected profit: £197 a minute. The busiest belt leaves a feed of about 63/s."]
  expect tab.has_text(css(".overload"), "is due 152/s,")
}

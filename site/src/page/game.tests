import test_tabs { css, open_tab }

with test_tabs

test "a tab that's left open on a job doesn't save over what another tab builds there" {
  set_time_limit(3m)
  (first, second) = (open_tab("/"), open_tab("/"))
  first.click("Add eddy")
  first.click("Add eye")
  second.click("Tune it")

  first.reload()
  expect first.texts(css(".allowance span")) == ["1 machine left to add", "20 tune-ups left"]
}

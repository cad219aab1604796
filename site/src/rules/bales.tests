test "a bale's label gives the exact share of its own material" {
  strays = each(0..=200)
  var press = Press(:steel)
  for k in 0..bale_size {
    _ = press.add(if k < strays { :grit } else { :steel })
  }

  expect press.dock.map(bale => bale.label()) == ["{(F64(200 - strays) / 2.0).to_fixed(1)}%"]
}

test "the dock keeps the last four bales, and those that are shipped still count" {
  var press = Press(:glass)
  for k in 0..5 * bale_size + 7 {
    _ = press.add(if k % bale_size < k / bale_size { :paper } else { :glass })
  }

  expect press.dock.map(bale => bale.label()) == ["99.5%", "99.0%", "98.5%", "98.0%"]
  expect (press.bales_made, press.loose.size) == (5, 7)
  expect (press.baled(:paper), press.baled(:glass)) == (15, 992)
}

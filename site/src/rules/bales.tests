import ./samples { press_with }

test "a bale's label gives the exact share of its own material" {
  strays = each(0..=200)
  press = press_with(:steel, 200 - strays)
  expect press.dock.map(bale => bale.label()) == ["{(F64(200 - strays) / 2.0).to_fixed(1)}%"]
}

test "the dock keeps the last four bales, and those that are shipped still count" {
  var press = Press(:glass)
  for k in 0..5 * bale_size + 7 {
    _ = press.add(if k % bale_size < k / bale_size { :paper } else { :glass })
  }

  expect press.dock.map(bale => bale.label()) == ["99.5%", "99.0%", "98.5%", "98.0%"]
  expect (press.bales_made, press.loose.size) == (5, 7)
  expect (press.baled(:paper), press.baled(:glass)) == (15, 992)
}

test "a steel bale fetches £40 from 196 pieces right, £30 from 190, £20 from 180, and else is tipped" {
  (right, pounds) = each((200, 40), (196, 40), (195, 30), (190, 30), (189, 20), (180, 20), (179, 0))
  press = press_with(:steel, right)
  expect (press.sales, press.bales_tipped) == (pounds * 100, Int(right == 179))
}

test "each product has its own price" {
  products = [Material.aluminium, :plastic, :steel, :paper, :glass]
  expect products.map(product => press_with(product, 200).sales / 100) == [120, 60, 40, 24, 20]
}

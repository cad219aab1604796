test "every piece of a bale has its own place, inside the bale" {
  places = List.filled_by(bale_size, k => place_in_bale(k))
  expect places.all(at => at.x.abs() < half_bale.x and at.y.abs() < half_bale.y)
  expect places.all(at => places.count(other => (other - at).length() < piece_pitch * 0.9) == 1)
}

test "every stray is drawn, over the rest of its bale" {
  var press = Press(:steel), dock = Dock {}
  for k in 0..bale_size {
    _ = press.add(if k % 50 == 0 { :glass } else { :steel })
  }

  dock.add(press, 9.0)
  expect dock.pieces.map(scrap => scrap.material)
    == List.filled(196, Material.steel) + List.filled(4, Material.glass)
  expect dock.pieces[197].at == bale_center(:steel, 1.0) + place_in_bale(50)
}

test "each bale on the dock is drawn with its own pieces, and the newest is nearest the press" {
  var press = Press(:steel), dock = Dock {}

  // The first bale has one stray, the second two, and so on. The sixth is half made.
  for k in 0..5 * bale_size + 100 {
    _ = press.add(if k % bale_size <= k / bale_size { :glass } else { :steel })
  }

  dock.add(press, 9.0)
  drawn = [0, 1, 2, 3, 4].map(place => {
    middle = bale_center(:steel, F32(place))
    inside = dock.pieces.filter(scrap => (scrap.at.x - middle.x).abs() < half_bale.x)
    (inside.size, inside.count(scrap => scrap.material == :glass))
  })

  expect drawn == [(100, 6), (200, 5), (200, 4), (200, 3), (200, 2)]
}

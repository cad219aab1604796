import ./floor { Cell }

fn saved_with(from: Str, to: Str) -> Career? {
  var career = Career(), built = blueprints.first_layout(:thrift)
  built.move(0, Cell { x: 9, y: 20 })
  career.keep(:thrift, built)
  text = json.encode(career)
  expect text.contains(from)
  json.try_decode<Career>(text.replace(from, to))
}

test "a layout is kept for its own job" {
  career = saved_with("thrift", "thrift") else panic("it can't be read")
  expect career.layout_for(:thrift).machine(0).at == Cell { x: 9, y: 20 }
  expect career.layout_for(:tins) == blueprints.first_layout(:tins)
}

test "a saved layout that its job wouldn't allow is ignored" {
  (from, to) = each(
    (`"x":9,"y":20`, `"x":20,"y":9`),
    (`"x":9`, `"x":-9223372036854775808`),
    (`"tuning":0`, `"tuning":1`),
    (`"steel"`, `"grit"`),
  )
  expect saved_with(from, to)?.layout_for(:thrift) == blueprints.first_layout(:thrift)
}

test "every job allows the layout that it begins with" {
  job = each(Job.all)
  expect is_allowed(blueprints.first_layout(job), job)
}

test "a saved belt that leads to no machine can't be read" {
  expect saved_with(`"machine":1`, `"machine":7`) is none
}

import ../rules/blueprints

test "a point finds the machine, belt, press or heap that's drawn there" {
  plan = Design(:tins, blueprints.first_layout(:tins))
  expect thing_at(plan, vec2(13.4, 14.0)) == :machine(0)
  expect thing_at(plan, vec2(2.0, 3.0)) == :belt(:feed)
  expect thing_at(plan, vec2(30.0, 3.0)) == :belt(:from(0, :picked))
  expect thing_at(plan, vec2(37.0, 2.0)) == :press(:steel)
  expect thing_at(plan, vec2(3.0, 23.0)) == :heap

  // This job has no paper press.
  expect thing_at(plan, vec2(32.0, 7.0)) is none
  expect thing_at(plan, vec2(20.0, 20.0)) is none
}

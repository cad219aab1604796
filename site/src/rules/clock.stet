// How long a plant has run. It keeps its own time, which stops in a pause and can run fast.
import ./plant { ticks_per_second }

// `ticks` includes the part of a tick since the last whole one.
pub type PlantClock { pub readonly ticks: F64 = 0.0 }

pub fn PlantClock.new() -> PlantClock { PlantClock {} }

pub fn PlantClock.advance(edit self, seconds: F64) { @ticks += seconds * F64(ticks_per_second) }

pub fn PlantClock.has_reached(self, tick: Int) -> Bool { F64(tick) <= @ticks }

pub fn PlantClock.seconds_since(self, tick: F64) -> F64 { (@ticks - tick) / F64(ticks_per_second) }

test "the parts of a tick add up, and a tick isn't reached before it's whole" {
  var clock = PlantClock()
  clock.advance(1.0 / 128.0)
  expect clock.has_reached(0) and not clock.has_reached(1)
  clock.advance(31.0 / 128.0)
  expect clock.has_reached(20) and not clock.has_reached(21) and clock.seconds_since(10.0) == 0.125
}

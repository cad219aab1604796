// What has happened lately, which the picture needs and the rules don't.
import ../rules/materials { Material }
import ../rules/plant { Output }

pub const rejects_kept = 1400

// `number` counts the pieces that were on the heap before this one.
pub data Reject { material: Material, number: Int, tick: F64 }

// `ticks` is how long the plant has run, including the part of a tick since the last one.
pub type Recent {
  pub ticks: F64 = 0.0,
  pub readonly rejects: Deque<Reject> = Deque(),
  reject_count: Int = 0,
  pressed_at: Map<Material, F64> = Map(),
}

pub fn Recent.new() -> Recent { Recent {} }

pub fn Recent.note(edit self, output: Output) {
  for bale in output.bales { @pressed_at[bale.material] = @ticks }
  for material in output.rejects {
    if @rejects.size == rejects_kept { _ = @rejects.pop_front() }
    @rejects.push_back(Reject { material, number: @reject_count, tick: @ticks })
    @reject_count += 1
  }
}

pub fn Recent.seconds_since(self, tick: F64) -> F32 {
  F32((@ticks - tick) / F64(plant.ticks_per_second))
}

pub fn Recent.seconds_since_bale(self, material: Material) -> F32 {
  @seconds_since(@pressed_at.get(material) else -1e6)
}

// A clock for things that spin and shake. It starts again each hour, before an F32 gets too coarse.
pub fn Recent.seconds(self) -> F32 { F32(@ticks / F64(plant.ticks_per_second) % 3600.0) }

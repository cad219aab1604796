// What has happened lately, which the picture needs and the rules don't.
import ../rules/clock { PlantClock }
import ../rules/materials { Material }
import ../rules/plant { Output }

pub const rejects_kept = 1400

// `number` counts the pieces that were on the heap before this one.
pub data Reject { material: Material, number: Int, tick: F64 }

pub type Recent {
  pub readonly rejects: Deque<Reject> = Deque(),
  reject_count: Int = 0,
  pressed_at: Map<Material, F64> = Map(),
}

pub fn Recent.new() -> Recent { Recent {} }

pub fn Recent.note(edit self, output: Output, tick: F64) {
  for bale in output.bales { @pressed_at[bale.material] = tick }
  for material in output.rejects {
    if @rejects.size == rejects_kept { _ = @rejects.pop_front() }
    @rejects.push_back(Reject { material, number: @reject_count, tick })
    @reject_count += 1
  }
}

pub fn Recent.seconds_since_bale(self, material: Material, now: PlantClock) -> F32 {
  F32(now.seconds_since(@pressed_at.get(material) else -1e6))
}

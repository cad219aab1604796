// Layouts for the other tests.
import ./floor { Cell }
import ./layout { Layout, Target }
import ./machines { Kind, Sorter }

// A machine, and where it sends what it picks and what it passes.
pub data Stage { kind: Kind, picked: Target = :heap, passed: Target = :heap }

// Stands the machines in rows, and feeds the first. A belt to a slot past the last goes round to
// the first again, so that generated layouts have plenty of loops.
pub fn wired(stages: [Stage]) -> Layout {
  var built = Layout()
  count = min(stages.size, layout.max_machines)
  for k in 0..count {
    at = Cell { x: 8 + k % 4 * 6, y: 3 + k / 4 * 6 }
    _ = built.add(Sorter { kind: stages[k].kind }, at) catch e { panic("{e.name}") }
  }

  built.connect(:feed, :machine(0))
  for k in 0..count {
    built.connect(:from(k, :picked), within(stages[k].picked, count))
    built.connect(:from(k, :passed), within(stages[k].passed, count))
  }

  built
}

fn within(target: Target, count: Int) -> Target {
  match target {
    :machine(slot) => :machine(slot % count)
    :press(:grit) => :heap
    else => target
  }
}

// Layouts for the other tests.
import ./floor { Cell }
import ./layout { Layout, Machine, Target }
import ./machines { Kind, Sorter, Tuning }

// A machine, and where it sends what it picks and what it passes.
pub data Stage { kind: Kind, picked: Target = :heap, passed: Target = :heap, tuning: Tuning = 0 }

// Stands the machines in rows, and feeds the first. A belt to a slot past the last goes round to
// the first again, so that generated layouts have plenty of loops.
pub fn wired(stages: [Stage]) -> Layout {
  count = min(stages.size, layout.max_machines)
  plan = List.filled_by(count, k => Machine {
    sorter: Sorter { kind: stages[k].kind, tuning: stages[k].tuning },
    at: Cell { x: 8 + k % 4 * 6, y: 3 + k / 4 * 6 },
    picked: within(stages[k].picked, count),
    passed: within(stages[k].passed, count),
  })

  Layout.of(plan) catch e { panic("{e.name}") }
}

fn within(target: Target, count: Int) -> Target {
  match target {
    :machine(slot) => :machine(slot % count)
    :press(:grit) => :heap
    else => target
  }
}

// The layout that each job begins with. A machine's slot is its place in its list.
import ./floor { Cell }
import ./jobs { Job }
import ./layout { Layout, Machine, Target }
import ./machines { Kind, Sorter, Tuning }

pub fn first_layout(job: Job) -> Layout {
  plan: List<Machine> = match job {
    :open_floor => showpiece()
    :tins => [place(:magnet, 12, 15, :press(:steel), :heap)]
    :thrift => [
      place(:magnet, 12, 15, :machine(1), :heap),
      place(:magnet, 21, 9, :press(:steel), :heap),
    ]
    :roundabout => [place(:magnet, 15, 15, :press(:steel), :machine(0))]
    :flat_cans => [place(:blower, 15, 15, :press(:paper), :press(:aluminium))]
    :clear => [place(:eye, 15, 15, :press(:plastic), :heap)]
    :monday => [place(:magnet, 9, 9, :press(:steel), :heap)]
  }

  Layout.of(plan) catch e { panic("a blueprint can't be built: {e.name}") }
}

// A main line runs down the left. What each of its machines picks is checked again on the way to a
// press, and whatever fails the check is sent back.
fn showpiece() -> List<Machine> {
  [
    place(:magnet, 9, 3, :machine(1), :machine(2), tuning: 1),
    place(:magnet, 19, 3, :press(:steel), :machine(0)),
    place(:blower, 9, 9, :machine(3), :machine(5), tuning: 1),
    place(:blower, 17, 9, :machine(4), :machine(2)),
    place(:eddy, 25, 8, :machine(6), :press(:paper)),
    place(:eddy, 9, 15, :machine(6), :machine(7), tuning: 1),
    place(:eddy, 19, 15, :press(:aluminium), :machine(5)),
    place(:eye, 11, 21, :machine(8), :heap, tuning: 2),
    place(:screen, 18, 21, :machine(9), :machine(10), tuning: 1),
    place(:eye, 26, 21, :press(:glass), :machine(8)),
    place(:screen, 26, 16, :machine(8), :press(:plastic), tuning: 1),
  ]
}

fn place(
  kind: Kind,
  x: Int,
  y: Int,
  picked: Target,
  passed: Target,
  tuning: Tuning = 0,
) -> Machine {
  Machine { sorter: Sorter { kind, tuning }, at: Cell { x, y }, picked, passed }
}

// The steady flow through a network whose nodes pass things on at random, loops and all.

// `inflow` arrives from outside. `onward[k]` is the chance that a thing goes on to node k, and
// `exit` is the chance that it leaves the network.
pub data Node { inflow: F64 = 0.0, onward: List<F64>, exit: F64 }

// How much passes through each node. There has to be some way out of the network from every one.
//
// This takes out one node at a time, and passes its traffic on to where it would have gone. Unlike
// the usual way of solving equations, it never subtracts, so it stays accurate in loops that leak
// only one piece in billions.
pub fn solve(take nodes: List<Node>) -> List<F64> {
  for k in 0..nodes.size { bypass(edit nodes, k) }

  var flows = List.filled(nodes.size, 0.0)
  for k in reverse 0..nodes.size {
    var arriving = nodes[k].inflow
    for later in k + 1..nodes.size { arriving += flows[later] * nodes[later].onward[k] }
    flows[k] = arriving / nodes[k].chance_to_move_on(k)
  }

  flows
}

// The chance of not coming back to node k, once the nodes before it have been bypassed.
fn Node.chance_to_move_on(self, k: Int) -> F64 { @exit + @onward[k + 1..].sum() }

fn bypass(edit nodes: List<Node>, k: Int) {
  node = copy nodes[k]
  moving_on = node.chance_to_move_on(k)
  for later in k + 1..nodes.size {
    edit other = nodes[later]
    other.inflow += node.inflow * node.onward[later] / moving_on

    diverted = other.onward[k] / moving_on
    other.exit += diverted * node.exit
    for next in k + 1..node.onward.size { other.onward[next] += diverted * node.onward[next] }
  }
}

test "a node that gets half of its output back carries twice what's fed in" {
  first = Node { inflow: 3.0, onward: [0.0, 1.0], exit: 0.0 }
  second = Node { onward: [0.5, 0.0], exit: 0.5 }
  expect solve([first, second]) == [6.0, 6.0]
}

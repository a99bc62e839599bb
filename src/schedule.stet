// Takes an order all the way to the plan that the user gets.
import ./dispenser { Count, Dispenser }
import ./fractions
import ./order { Order }
import ./plan { Step }
import ./planner { Request }

pub type Schedule {
  pub readonly steps: List<Step>,
  pub readonly outcome: Dispenser,
  pub readonly is_shared: Bool,
  pub readonly stock_if_separate: List<Count>,
}

// The blend has a tolerance of 0, and no mixes give exactly its concentrations.
pub data Impossible { blend: Text }

pub fn make(order: Order) -> Schedule {
  var requests = List<Request>()
  for blend in order.blends {
    contents = fractions.shortest(blend.target) else fail Impossible { blend: blend.name }
    requests.push(Request { contents, drops: blend.drops })
  }

  choose(order, planner.separate(requests), planner.shared(requests)) catch fault {
    panic("the planner made a plan that the dispenser refuses: {fault}")
  }
}

// Tries both plans. Sharing is greedy, so a blend may take a spare drop that leads it away from a
// cheaper tree, and the shared plan isn't always the better one.
fn choose(order: Order, take separate: List<Step>, take shared: List<Step>) -> Schedule {
  stock_if_separate = dispenser.run(order, separate).stock_used
  outcome = dispenser.run(order, shared)
  if order.dyes.size.all_below(dye => outcome.stock_used[dye] <= stock_if_separate[dye]) {
    return Schedule { steps: shared, outcome, is_shared: true, stock_if_separate }
  }

  // This is rare, so it's better to run the plan again than to have kept all of its wells.
  separate_outcome = dispenser.run(order, separate)
  Schedule { steps: separate, outcome: separate_outcome, is_shared: false, stock_if_separate }
}

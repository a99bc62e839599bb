// Takes an order all the way to the plan that the user gets.
import ./dispenser { Dispenser, are_as_requested, are_for }
import ./fractions { is_impossible, is_shortest }
import ./order { Order }
import ./plan { Request, Step, makes, never_overdraws, taken }
import ./planner { PartlyShared, are_positions, separate_stock }

// The report is written from one of these, so it can only show a plan that keeps the rules.
pub type Schedule {
  pub readonly order: Order,
  pub readonly steps: List<Step>,
  pub readonly outcome: Dispenser,
  pub readonly made_separately: List<Size>,  // positions in the order
  pub readonly stock_if_separate: List<i128>,
}
  claim @outcome.fulfills(@order) and @outcome.conserves_every_dye()
  claim @outcome.conserves_drops()
  claim never_overdraws(@steps) and @outcome.is_record_of(@steps)
  claim plan.fills_wells_in_order(@steps) and @outcome.wells.size == plan.well_count(@steps)
  claim @stock_if_separate.size == @order.dyes.size
  claim every dye, limit in @stock_if_separate { @outcome.used(dye) <= limit }
  claim are_positions(@made_separately, @order.blends.size)
  claim plan.passes_over_no_spare(@steps, @made_separately)

// No fractions that a composition can hold are within the blend's tolerance. If it must be exact,
// no longer ones are either.
pub data Impossible { blend: Text, must_be_exact: Bool }

pub fn make(take order: Order) -> Schedule {
  claim if succeeds { result.order == old order }

  // Every order gets a plan, unless no mixes could make one of its blends.
  claim never panics except ["deep recursion"]
  claim terminates
  claim if fails refused {
    any blend in (old order).blends {
      blend.name == refused.blend
        and is_impossible(blend.target)
        and refused.must_be_exact == blend.target.must_be_exact()
    }
  }

  claim if succeeds {
    every i, blend in result.order.blends {
      is_shortest(result.outcome.delivered[i].contents, blend.target)
    }
  }

  var requests = List<Request>()
  for at, blend in order.blends {
    invariant requests.size == at
    invariant every i, request in requests {
      request.drops == order.blends[i].drops
        and is_shortest(request.contents, order.blends[i].target)
    }

    contents = fractions.shortest(blend.target)
      else fail Impossible { blend: blend.name, must_be_exact: blend.target.must_be_exact() }

    requests.push(Request { contents, drops: blend.drops })
  }

  choose(order, requests) catch fault {
    panic("the planner made a plan that the dispenser refuses: {fault}")
  }
}

// Sharing is greedy, so a blend may take a spare drop that leads it away from a cheaper tree. If
// sharing throughout takes too much of some dye, this decides for each blend instead.
fn choose(take order: Order, requests: [Request]) -> Schedule {
  proved require are_for(requests, order) and planner.are_few_enough(requests)
  claim never panics except ["deep recursion"]
  claim terminates
  claim succeeds and result.order == old order
  claim if succeeds { are_as_requested(result.outcome.delivered, requests) }
  claim if succeeds {
    every dye, limit in result.stock_if_separate { limit == separate_stock(requests, dye) }
  }

  // Every blend shares if that takes no more of any dye. Otherwise it's decided for each.
  claim if succeeds {
    if every dye in 0..result.order.dyes.size {
      taken(planner.shared(requests), :stock(dye)) <= separate_stock(requests, dye)
    } {
      result.steps == planner.shared(requests) and result.made_separately.is_empty()
    } else {
      result.steps == planner.partly_shared(requests).steps
        and result.made_separately == planner.partly_shared(requests).made_separately
    }
  }

  stock_if_separate = planner.count_separate_stock(requests, order.dyes.size)
  shared = planner.shared(requests)
  outcome = dispenser.run(order, shared)
  if order.dyes.size.all_below(dye => outcome.stock_used[dye] <= stock_if_separate[dye]) {
    return Schedule { order, steps: shared, outcome, made_separately: [], stock_if_separate }
  }

  PartlyShared { steps, made_separately } = planner.partly_shared(requests)
  partial_outcome = dispenser.run(order, steps)
  Schedule { order, steps, outcome: partial_outcome, made_separately, stock_if_separate }
}

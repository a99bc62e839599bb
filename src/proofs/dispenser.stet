// Why the dispenser accepts every plan that's right. None of this runs.
part of dispenser

// The dispenser is in the state that plan_rules.stet gives for these steps.
spec fn Dispenser.mirrors(self, steps: [Step]) -> Bool {
  @wells.size == plan.well_count(steps)
    and @delivered.size == plan.delivery_count(steps)
    and @stock_used.sum() == plan.stock_taken(steps)
    and @conserves_drops()
    and every well: Well {
      every dye: Dye {
        @share_at(:well(well), dye) == plan.share_after(steps, :well(well), dye)
      }
    }
}

spec fn Dispenser.can_take(self, step: Step, blends: [Blend]) -> Bool {
  match step {
    :mix(mix) => @can_take_mix(mix)
    :deliver(delivery) => @can_take_delivery(delivery, blends)
  }
}

proof fn right_step_is_taken(
  dispenser: Dispenser,
  steps: [Step],
  at: Int,
  requests: [Request],
  order: Order,
) {
  require 0 <= at < steps.size, makes(steps, requests), are_for(requests, order)
  require dispenser.mirrors(steps[..at]), dispenser.has_counted(steps[..at])
  require dispenser.stock_used.size == order.dyes.size
  claim dispenser.can_take(steps[at], order.blends)

  prove plan.can_come_next(steps[..at], steps[at], requests)
  prove plan.stock_taken(steps[..at]) + plan.stock_taken_by(steps[at]) <= plan.stock_taken(steps)
  prove dispenser.has_drops_for(steps[at])
  prove every dye: Dye {
    if plan.is_requested(dye, requests) { dye < order.dyes.size }
  }

  if steps[at] is :deliver(delivery) {
    composition.same_shares(
      dispenser.contents(delivery.from).parts,
      requests[delivery.blend].contents.parts,
    )
  }
}

proof fn still_mirrors(after: Dispenser, before: Dispenser, steps: [Step], step: Step) {
  require before.mirrors(steps), after.follows(before, step), after.has_grown_from(before, step)
  claim after.mirrors(steps + [step])
}

proof fn still_as_requested(
  after: Dispenser,
  before: Dispenser,
  steps: [Step],
  at: Int,
  requests: [Request],
) {
  require 0 <= at < steps.size, makes(steps, requests), before.mirrors(steps[..at])
  require after.follows(before, steps[at]), after.has_grown_from(before, steps[at])
  require are_as_requested(before.delivered, requests)
  claim are_as_requested(after.delivered, requests)

  prove plan.can_come_next(steps[..at], steps[at], requests)

  if steps[at] is :deliver(delivery) {
    composition.same_shares(
      after.delivered[delivery.blend].contents.parts,
      requests[delivery.blend].contents.parts,
    )
  }
}

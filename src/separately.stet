// Makes a blend separately, which is to give it the steps that an order for just that blend would.
part of planner

// No request takes more stock than this separately. It's for under 2^60 drops, and each of its at
// most 2^56 steps wastes at most one. An order has at most 2^56 requests, so their total is within
// `tally.max_count`.
const max_request_stock = 1 << 62

// Plans an order for just this request.
fn plan_separately(request: Request) -> Planner {
  claim never panics except ["deep recursion"]
  claim terminates
  claim result.requests == [request] and result.has_delivered(1) and result.is_between_blends()

  // This runs for every blend, so it starts with room for a small tree of that depth.
  room = 2 * request.contents.depth() + 1
  var planner = Planner { requests: proof_only([request]), spares: Spares.new(room) }
  planner.steps.reserve(room)
  planner.deliver(0, request)
  planner
}

// Works out `separate_stock` for each dye. The plan for making every request separately can be far
// longer than one that shares, so this keeps only one request's steps at a time.
pub fn count_separate_stock(requests: [Request], dye_count: Size) -> List<i128> {
  claim never panics except ["deep recursion"]
  claim terminates
  claim result.size == dye_count
  claim every dye, drops in result { drops == separate_stock(requests, dye) }

  var totals = Tally()
  for at, request in requests {
    invariant every dye: Dye { drops_of(totals, dye) == separate_stock(requests[..at], dye) }
    invariant every dye: Dye { 0 <= drops_of(totals, dye) <= at * max_request_stock }

    separate = plan_separately(request)
    prove every dye: Dye { 0 <= separate.used(dye) <= stock_taken(separate.steps) }
    add_stock(edit totals, separate.steps)
  }

  List.filled_by(dye_count, dye => drops_of(totals, dye))
}

// Adds the steps of a blend's separate plan, in new wells.
fn Planner.append(edit self, blend: Size, separate: Planner) {
  proved require @can_append(blend, separate)
  claim never panics
  claim terminates
  claim @has_delivered(blend + 1) and is_appended(@steps, old @steps, separate.steps)
  claim @requests == old @requests and identical(@spares, old @spares)
  claim (old @steps).is_prefix_of(@steps)
    and if ends_a_blend(separate.steps) { ends_a_blend(@steps) }

  spec before = self
  for at, step in separate.steps {
    invariant @requests == before.requests
      and identical(@spares, before.spares)
      and @well_count == before.well_count
    invariant plan.is_on_course(@steps, @requests)
      and is_appended(@steps, before.steps, separate.steps[..at])
    invariant before.steps.is_prefix_of(@steps)
    invariant if at > 0 and separate.steps[at - 1] is :deliver(_) { ends_a_blend(@steps) }

    prove plan.can_come_next(separate.steps[..at], step, separate.requests)
    spec so_far = @steps
    moved = plan.moved(step, blend, @well_count)
    @steps.push(moved)
    proof move_is_right(so_far, before.steps, separate.steps[..at], step, moved, @requests, blend)
  }

  @well_count += separate.well_count

  // The earlier wells are as they were, so each spare is still in its own.
  prove every well: Well { @set_aside(well) >= before.set_aside(well) }
  prove every contents: Composition {
    every well: Well {
      if @spares.has_in_well(contents, well) { @offers(:well(well), contents) }
    }
  }
}

// The same, and later blends can use the spares that it leaves.
fn Planner.append_with_spares(edit self, blend: Size, separate: Planner) {
  proved require @can_append(blend, separate)
    and @is_between_blends()
    and separate.is_between_blends()
  claim never panics
  claim terminates
  claim @has_delivered(blend + 1) and is_appended(@steps, old @steps, separate.steps)
  claim @requests == old @requests and (old @steps).is_prefix_of(@steps) and @is_between_blends()

  first_well = @well_count
  @append(blend, separate)
  prove every well: Well {
    @set_aside(well) == separate.spares.count_in(well - first_well)
  } by {
    if well < first_well { prove separate.spares.count_in(well - first_well) == 0 }
  }

  @spares.add_all(separate.spares, first_well)
}

// The whole plan for making every request separately, which the command never needs. Its claims
// show that a plan that's right takes just `separate_stock`, and the tests run it to compare with.
fn all_separately(requests: [Request]) -> List<Step> {
  claim never panics except ["deep recursion"]
  claim terminates
  claim if are_few_enough(requests) { makes(result, requests) }
  claim every dye: Dye { taken(result, :stock(dye)) == separate_stock(requests, dye) }

  var planner = Planner { requests: proof_only(requests) }
  for blend, request in requests {
    invariant planner.requests == requests and planner.has_delivered(blend)
    invariant every dye: Dye { planner.used(dye) == separate_stock(requests[..blend], dye) }

    planner.append(blend, plan_separately(request))
  }

  take planner.steps
}

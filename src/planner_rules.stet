// The terms that the planner's claims are written in. None of this runs.
part of planner

// There are few enough drops that the stock can be counted.
pub spec fn are_few_enough(requests: [Request]) -> Bool {
  requests.sum(request => request.drops) <= max_drops
}

// These are some of the first `count` positions, in order.
pub spec fn are_positions(positions: [Size], count: Int) -> Bool {
  (every at in positions { at < count })
    and every i in 1..positions.size { positions[i - 1] < positions[i] }
}

// How much of a dye these would take if each were made separately.
pub spec fn separate_stock(requests: [Request], dye: Dye) -> Int {
  requests.sum(request => separate_stock_of(request, dye))
}

// `plan_separately` always returns unless memory or the stack runs out, but a sum needs a value
// even then.
spec fn separate_stock_of(request: Request, dye: Dye) -> Int {
  is_planned = plan_separately(request) returns _
  if is_planned { plan_separately(request).used(dye) } else { 0 }
}

spec fn Planner.used(self, dye: Dye) -> Int { taken(@steps, :stock(dye)) }

// The steps take no more of any dye than the first `count` requests would separately.
spec fn Planner.is_within_limit(self, count: Int) -> Bool {
  0 <= count <= @requests.size
    and every dye: Dye { @used(dye) <= separate_stock(@requests[..count], dye) }
}

// `saved` is just how far the steps are below that limit, which is small enough to count.
spec fn Planner.has_saved(self, saved: Savings, count: Int) -> Bool {
  0 <= count <= @requests.size and every dye: Dye {
    limit = separate_stock(@requests[..count], dye)
    @used(dye) + saved.of(dye) == limit and limit <= count * max_request_stock
  }
}

// What the planner would become if it let this blend share.
fn Planner.after_sharing(self, blend: Size, request: Request) -> Planner {
  proved require @is_due(blend, request)

  var planner = copy self
  planner.deliver(blend, request)
  planner
}

// `steps` does all that `base` does, and then does in new wells all that `separate` does.
spec fn is_appended(steps: [Step], base: [Step], separate: [Step]) -> Bool {
  first_well = plan.well_count(base)
  steps.size == base.size + separate.size
    and plan.well_count(steps) == first_well + plan.well_count(separate)
    and plan.delivery_count(steps) == plan.delivery_count(base) + plan.delivery_count(separate)
    and stock_taken(steps) == stock_taken(base) + stock_taken(separate)
    and (every dye: Dye {
      taken(steps, :stock(dye)) == taken(base, :stock(dye)) + taken(separate, :stock(dye))
    })
    and (every well: Well {
      plan.held(steps, well)
        == plan.held(base, well)
          + if well < first_well { 0 } else { plan.held(separate, well - first_well) }
    })
    and every well: Well {
      every dye: Dye {
        if well < plan.well_count(steps) {
          plan.share_after(steps, :well(well), dye)
            == if well < first_well {
              plan.share_after(base, :well(well), dye)
            } else {
              plan.share_after(separate, :well(well - first_well), dye)
            }
        }
      }
    }
}

spec fn Planner.can_append(self, blend: Size, separate: Planner) -> Bool {
  @has_delivered(blend)
    and blend < @requests.size
    and separate.requests == [@requests[blend]]
    and separate.has_delivered(1)
}

spec fn Planner.is_due(self, blend: Size, request: Request) -> Bool {
  @has_delivered(blend)
    and @is_between_blends()
    and blend < @requests.size
    and @requests[blend] == request
}

spec fn Planner.has_delivered(self, count: Int) -> Bool {
  @is_consistent()
    and 0 <= count <= @requests.size
    and plan.delivery_count(@steps) == count
    and @stock_beyond_steps() <= @requests[..count].sum(request => request.drops)
}

// The steps so far are right, and each spare is really in its well.
spec fn Planner.is_consistent(self) -> Bool {
  plan.is_on_course(@steps, @requests)
    and @well_count == plan.well_count(@steps)
    and (every well: Well { @set_aside(well) >= 0 })
    and every contents: Composition {
      every well: Well {
        if @spares.has_in_well(contents, well) { @offers(:well(well), contents) }
      }
    }
}

// How many of a well's drops aren't spares. These are set aside for steps that are yet to be added.
spec fn Planner.set_aside(self, well: Well) -> Int {
  plan.held(@steps, well) - @spares.count_in(well)
}

// How many more spares a well could have, without this blend having passed one over.
spec fn Planner.room_for_spares(self, well: Well) -> Int {
  plan.made(@steps, well) - plan.must_be_used(@steps, well) - @spares.count_in(well)
}

spec fn Planner.has_passed_none_over(self) -> Bool {
  every well: Well { @room_for_spares(well) >= 0 }
}

// No blend is half made, and every drop that's in a well is one of the spares.
spec fn Planner.is_between_blends(self) -> Bool {
  ends_a_blend(@steps) and every well: Well { @set_aside(well) == 0 }
}

spec fn ends_a_blend(steps: [Step]) -> Bool {
  steps.size == 0 or steps[steps.size - 1] is :deliver(_)
}

// Any spare that `before` didn't have is less deep than this.
spec fn Planner.has_new_spares_below(self, before: Planner, depth: Int) -> Bool {
  every contents: Composition {
    every well: Well {
      if @spares.has_in_well(contents, well) {
        before.spares.has_in_well(contents, well) or contents.depth() < depth
      }
    }
  }
}

spec fn from_well(source: Source, well: Well, drops: Int) -> Int {
  if source == :well(well) { drops } else { 0 }
}

// A mix makes at most one drop too many, so this stays within the drops that were asked for.
spec fn Planner.stock_beyond_steps(self) -> Int { stock_taken(@steps) - @steps.size }

spec fn Planner.has_dyes_for(self, contents: Composition) -> Bool {
  every dye: Dye {
    if share_in(contents.parts, dye) > 0 { plan.is_requested(dye, @requests) }
  }
}

spec fn Planner.offers(self, source: Source, contents: Composition) -> Bool {
  plan.is_ready(@steps, source, @requests) and gives(@steps, source, contents)
}

spec fn Planner.offers_sides(self, left: Source, right: Source, contents: Composition) -> Bool {
  plan.is_ready(@steps, left, @requests)
    and plan.is_ready(@steps, right, @requests)
    and every dye: Dye {
      2 * share_in(contents.parts, dye)
        == plan.share_after(@steps, left, dye) + plan.share_after(@steps, right, dye)
    }
}

// This is `before` with perhaps more mixes, none of which changed what kind of drop a well holds.
spec fn Planner.extends(self, before: Planner) -> Bool {
  @is_consistent()
    and @requests == before.requests
    and plan.delivery_count(@steps) == plan.delivery_count(before.steps)
    and @well_count >= before.well_count
    and @can_go_back_to(before)
    and every source: Source {
      every dye: Dye {
        if plan.is_ready(before.steps, source, @requests) {
          plan.share_after(@steps, source, dye) == plan.share_after(before.steps, source, dye)
        }
      }
    }
}

// Steps have only been added since `before`, and the spares haven't been committed.
spec fn Planner.can_go_back_to(self, before: Planner) -> Bool {
  before.steps.is_prefix_of(@steps) and @spares.have_commit_of(before.spares)
}

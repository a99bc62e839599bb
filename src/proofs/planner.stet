// Why the planner's plans are right. None of this runs.
part of planner

// The steps so far are right, and each spare is really in its well.
spec fn Planner.is_consistent(self) -> Bool {
  plan.is_on_course(@steps, @requests)
    and @well_count == plan.well_count(@steps)
    and (every well: Well { @set_aside(well) >= 0 })
    and every contents: Composition {
      every well: Well {
        if @spares.has_in_well(contents, well) { @offers(:well(well), contents) }
      }
    }
}

// How many of a well's drops aren't spares. These are set aside for steps that are yet to be added.
spec fn Planner.set_aside(self, well: Well) -> Int {
  plan.held(@steps, well) - @spares.count_in(well)
}

// How many more spares a well could have, without this blend having passed one over.
spec fn Planner.room_for_spares(self, well: Well) -> Int {
  plan.made(@steps, well) - plan.must_be_used(@steps, well) - @spares.count_in(well)
}

spec fn Planner.has_passed_none_over(self) -> Bool {
  every well: Well { @room_for_spares(well) >= 0 }
}

// No blend is half made, and every drop that's in a well is one of the spares.
spec fn Planner.is_between_blends(self) -> Bool {
  ends_a_blend(@steps) and every well: Well { @set_aside(well) == 0 }
}

spec fn ends_a_blend(steps: [Step]) -> Bool {
  steps.size == 0 or steps[steps.size - 1] is :deliver(_)
}

// Any spare that `before` didn't have is less deep than this.
spec fn Planner.has_new_spares_below(self, before: Planner, depth: Int) -> Bool {
  every contents: Composition {
    every well: Well {
      if @spares.has_in_well(contents, well) {
        before.spares.has_in_well(contents, well) or contents.depth() < depth
      }
    }
  }
}

spec fn from_well(source: Source, well: Well, drops: Int) -> Int {
  if source == :well(well) { drops } else { 0 }
}

// A mix makes at most one drop too many, so this stays within the drops that were asked for.
spec fn Planner.stock_beyond_steps(self) -> Int { stock_taken(@steps) - @steps.size }

spec fn Planner.has_dyes_for(self, contents: Composition) -> Bool {
  every dye: Dye {
    if share_in(contents.parts, dye) > 0 { plan.is_requested(dye, @requests) }
  }
}

spec fn Planner.offers(self, source: Source, contents: Composition) -> Bool {
  plan.is_ready(@steps, source, @requests) and gives(@steps, source, contents)
}

spec fn Planner.offers_sides(self, left: Source, right: Source, contents: Composition) -> Bool {
  plan.is_ready(@steps, left, @requests)
    and plan.is_ready(@steps, right, @requests)
    and every dye: Dye {
      2 * share_in(contents.parts, dye)
        == plan.share_after(@steps, left, dye) + plan.share_after(@steps, right, dye)
    }
}

// This is `before` with perhaps more mixes, none of which changed what kind of drop a well holds.
spec fn Planner.extends(self, before: Planner) -> Bool {
  @is_consistent()
    and @requests == before.requests
    and plan.delivery_count(@steps) == plan.delivery_count(before.steps)
    and @well_count >= before.well_count
    and @can_go_back_to(before)
    and every source: Source {
      every dye: Dye {
        if plan.is_ready(before.steps, source, @requests) {
          plan.share_after(@steps, source, dye) == plan.share_after(before.steps, source, dye)
        }
      }
    }
}

// Steps have only been added since `before`, and the spares haven't been committed.
spec fn Planner.can_go_back_to(self, before: Planner) -> Bool {
  before.steps.is_prefix_of(@steps) and @spares.have_commit_of(before.spares)
}

spec fn Planner.used(self, dye: Dye) -> Int { taken(@steps, :stock(dye)) }

// `plan_separately` always returns unless memory or the stack runs out, but a sum needs a value
// even then.
spec fn separate_stock_of(request: Request, dye: Dye) -> Int {
  is_planned = plan_separately(request) returns _
  if is_planned { plan_separately(request).used(dye) } else { 0 }
}

// The steps take no more of any dye than the first `count` requests would separately.
spec fn Planner.is_within_limit(self, count: Int) -> Bool {
  0 <= count <= @requests.size
    and every dye: Dye { @used(dye) <= separate_stock(@requests[..count], dye) }
}

// `saved` is just how far the steps are below that limit, which is small enough to count.
spec fn Planner.has_saved(self, saved: Savings, count: Int) -> Bool {
  0 <= count <= @requests.size and every dye: Dye {
    limit = separate_stock(@requests[..count], dye)
    @used(dye) + saved.of(dye) == limit and limit <= count * max_request_stock
  }
}

// What the planner would become if it let this blend share.
fn Planner.after_sharing(self, blend: Size, request: Request) -> Planner {
  proved require @is_due(blend, request)

  var planner = copy self
  planner.deliver(blend, request)
  planner
}

spec fn Planner.is_due(self, blend: Size, request: Request) -> Bool {
  @has_delivered(blend)
    and @is_between_blends()
    and blend < @requests.size
    and @requests[blend] == request
}

spec fn Planner.can_append(self, blend: Size, separate: Planner) -> Bool {
  @has_delivered(blend)
    and blend < @requests.size
    and separate.requests == [@requests[blend]]
    and separate.has_delivered(1)
}

// `steps` does all that `base` does, and then does in new wells all that `separate` does.
spec fn is_appended(steps: [Step], base: [Step], separate: [Step]) -> Bool {
  first_well = plan.well_count(base)
  steps.size == base.size + separate.size
    and plan.well_count(steps) == first_well + plan.well_count(separate)
    and plan.delivery_count(steps) == plan.delivery_count(base) + plan.delivery_count(separate)
    and stock_taken(steps) == stock_taken(base) + stock_taken(separate)
    and (every dye: Dye {
      taken(steps, :stock(dye)) == taken(base, :stock(dye)) + taken(separate, :stock(dye))
    })
    and (every well: Well {
      plan.held(steps, well)
        == plan.held(base, well)
          + if well < first_well { 0 } else { plan.held(separate, well - first_well) }
    })
    and every well: Well {
      every dye: Dye {
        if well < plan.well_count(steps) {
          plan.share_after(steps, :well(well), dye)
            == if well < first_well {
              plan.share_after(base, :well(well), dye)
            } else {
              plan.share_after(separate, :well(well - first_well), dye)
            }
        }
      }
    }
}

spec fn Planner.has_delivered(self, count: Int) -> Bool {
  @is_consistent()
    and 0 <= count <= @requests.size
    and plan.delivery_count(@steps) == count
    and @stock_beyond_steps() <= @requests[..count].sum(request => request.drops)
}

proof fn stays_on_course(steps: [Step], step: Step, requests: [Request]) {
  require plan.is_on_course(steps, requests), plan.can_come_next(steps, step, requests)
  claim plan.is_on_course(steps + [step], requests)
}

proof fn mix_is_right(after: Planner, before: Planner, mix: Mix, contents: Composition) {
  require before.is_consistent(), before.offers_sides(mix.left, mix.right, contents)
  require mix.into == before.well_count or before.offers(:well(mix.into), contents)
  require every well: Well {
    plan.taken_by(:mix(mix), :well(well)) <= before.set_aside(well)
  }

  require after.steps == before.steps + [:mix(mix)], after.requests == before.requests
  require identical(after.spares, before.spares)
  require after.well_count == max(before.well_count, mix.into + 1)
  claim after.extends(before) and after.offers(:well(mix.into), contents)

  stays_on_course(before.steps, :mix(mix), before.requests)
  prove after.offers(:well(mix.into), contents)
}

proof fn delivery_is_right(after: Planner, before: Planner, delivery: Delivery) {
  require before.is_consistent(), delivery.blend == plan.delivery_count(before.steps)
  require delivery.blend < before.requests.size

  spec request = before.requests[delivery.blend]

  require before.offers(delivery.from, request.contents), delivery.drops == request.drops
  require every well: Well {
    from_well(delivery.from, well, delivery.drops) <= before.set_aside(well)
  }

  require after.steps == before.steps + [:deliver(delivery)], after.requests == before.requests
  require identical(after.spares, before.spares), after.well_count == before.well_count

  claim after.is_consistent()
}

proof fn still_offers(after: Planner, before: Planner, source: Source, contents: Composition) {
  require before.is_consistent(), after.extends(before), before.offers(source, contents)
  claim after.offers(source, contents)
}

proof fn move_is_right(
  steps: [Step],
  base: [Step],
  separate: [Step],
  step: Step,
  moved: Step,
  requests: [Request],
  blend: Size,
) {
  require blend < requests.size, plan.delivery_count(base) == blend
  require base.size <= 1 << 48, separate.size <= 1 << 48
  require every well: Well { plan.held(base, well) >= 0 }
  require plan.is_on_course(steps, requests), is_appended(steps, base, separate)
  require plan.can_come_next(separate, step, [requests[blend]])
  require moved == plan.moved(step, blend, plan.well_count(base))
  claim plan.is_on_course(steps + [moved], requests)
  claim is_appended(steps + [moved], base, separate + [step])

  prove plan.can_come_next(steps, moved, requests)

  stays_on_course(steps, moved, requests)
}

// A well that holds what the mix makes has no spares, unless one with those contents is in it.
proof fn none_is_waiting(planner: Planner, mix: Mix, contents: Composition, well: Well) {
  require planner.is_consistent(), planner.offers_sides(mix.left, mix.right, contents)
  require not planner.spares.has_in_well(contents, well)
  require plan.starts_well_like(planner.steps, mix, well)
  claim planner.spares.count_in(well) == 0

  prove every other: Composition { not planner.spares.has_in_well(other, well) } by {
    if planner.spares.has_in_well(other, well) {
      composition.same_shares(other.parts, contents.parts)
    }
  }

  spares.none_in(planner.spares, well)
}

// `steps` adds one blend to `before`.
proof fn one_more_blend(
  steps: [Step],
  before: [Step],
  excused: [Size],
  now_excused: [Size],
  requests: [Request],
) {
  require plan.is_on_course(steps, requests), before.is_prefix_of(steps), ends_a_blend(steps)
  require plan.delivery_count(steps) == plan.delivery_count(before) + 1
  require plan.passes_over_no_spare(before, excused), excused.is_prefix_of(now_excused)
  require (any blend in now_excused { blend == plan.delivery_count(before) }) or every well: Well {
    plan.must_be_used(steps[..steps.size - 1], well) <= taken(steps, :well(well))
  }

  claim plan.passes_over_no_spare(steps, now_excused)

  prove plan.delivery_count(steps[before.size..steps.size - 1]) == 0
}

// Plans the mixes that make some compositions. Every plan is proved to be right, and the dispenser
// checks it as well.
part separately, planner_rules, proofs/planner

import ./blend { Quantity, max_drops }
import ./composition { Composition, Dye, share_in }
import ./plan {
  Delivery, Mix, Request, Source, Step, Well, gives, makes, passes_over_no_spare, stock_taken,
  taken,
}
import ./savings { Savings }
import ./spares { Spares }
import ./tally { Tally, add_stock, drops_of }

type Planner {
  requests: ProofOnly<List<Request>>,
  steps: List<Step> = [],
  well_count: Size = 0,
  spares: Spares = Spares.new(),
}

// Lets each request use the drops that those before it left over.
pub fn shared(requests: [Request]) -> List<Step> {
  claim never panics except ["deep recursion"]
  claim terminates
  claim if are_few_enough(requests) { makes(result, requests) }
  claim passes_over_no_spare(result, [])

  var planner = Planner { requests: proof_only(requests) }
  for blend, request in requests {
    // The steps so far are right, and every spare that they left is still in its well.
    invariant planner.requests == requests and planner.has_delivered(blend)
    invariant planner.is_between_blends() and passes_over_no_spare(planner.steps, [])

    planner.spares.commit()
    spec before = planner.steps
    planner.deliver(blend, request)
    proof one_more_blend(planner.steps, before, [], [], requests)
  }

  take planner.steps
}

// `made_separately` has positions in the order.
pub data PartlyShared { steps: List<Step>, made_separately: List<Size> }

// Lets each request share if those so far then take no more of any dye than they would separately.
pub fn partly_shared(requests: [Request]) -> PartlyShared {
  claim never panics except ["deep recursion"]
  claim terminates
  claim if are_few_enough(requests) { makes(result.steps, requests) }
  claim every dye: Dye {
    taken(result.steps, :stock(dye)) <= separate_stock(requests, dye)
  }

  claim are_positions(result.made_separately, requests.size)
  claim passes_over_no_spare(result.steps, result.made_separately)

  var planner = Planner { requests: proof_only(requests) }
  var saved = Savings.new(), made_separately = List<Size>()
  for blend, request in requests {
    invariant planner.requests == requests and planner.has_delivered(blend)
    invariant are_positions(made_separately, blend)

    // `saved` is how far the steps so far are below the limit.
    invariant planner.has_saved(saved, blend) and planner.spares.are_committed()
    invariant planner.is_between_blends() and passes_over_no_spare(planner.steps, made_separately)

    planner.share_or_separate(blend, request, edit saved, edit made_separately)
    planner.spares.commit()
  }

  PartlyShared { steps: take planner.steps, made_separately }
}

// Tries sharing, and takes that back if the savings don't cover it.
fn Planner.share_or_separate(
  edit self,
  blend: Size,
  request: Request,
  edit saved: Savings,
  edit made_separately: List<Size>,
) {
  proved require @is_due(blend, request) and @has_saved(saved, blend) and @spares.are_committed()
  proved require passes_over_no_spare(@steps, made_separately)
  claim never panics except ["deep recursion"]
  claim terminates
  claim @is_between_blends() and passes_over_no_spare(@steps, made_separately)
  claim @has_delivered(blend + 1) and @requests == old @requests and @has_saved(saved, blend + 1)

  // It's made separately, and listed, exactly when sharing would take the blends so far over the
  // limit. The steps are then those from before and the separate ones, with nothing left of the
  // attempt.
  claim if (old self).after_sharing(blend, request).is_within_limit(blend + 1) {
    @steps == (old self).after_sharing(blend, request).steps
      and made_separately == old made_separately
  } else {
    is_appended(@steps, old @steps, plan_separately(request).steps)
      and made_separately == old made_separately + [blend]
  }

  spec before = self
  separate = plan_separately(request)
  prove every dye: Dye {
    @used(dye) >= 0 and separate.used(dye) <= stock_taken(separate.steps)
  } by {
    plan.taken_is_bounded(@steps, :stock(dye))
  }

  prove every dye: Dye {
    separate_stock(@requests[..blend + 1], dye)
      == separate_stock(@requests[..blend], dye) + separate.used(dye)
  }

  step_count = @steps.size
  well_count = @well_count
  @deliver(blend, request)
  proof one_more_blend(@steps, before.steps, made_separately, made_separately, @requests)
  prove @steps == before.after_sharing(blend, request).steps
  prove every dye: Dye {
    @used(dye) == before.used(dye) + taken(@steps[step_count..], :stock(dye))
  }

  if saved.try_add(separate.steps, @steps[step_count..]) { return }

  prove not @is_within_limit(blend + 1)
  @steps.truncate(step_count)
  @well_count = well_count
  @spares.roll_back()
  prove @steps == before.steps and @spares.are_same_as(before.spares)
  proof spares.same_spares(@spares, before.spares)

  @append_with_spares(blend, separate)
  made_separately.push(blend)
  proof one_more_blend(@steps, before.steps, old made_separately, made_separately, @requests)
}

fn Planner.deliver(edit self, blend: Size, request: Request) {
  proved require @is_due(blend, request)
  claim never panics except ["deep recursion"]
  claim terminates
  claim @has_delivered(blend + 1) and @requests == old @requests
  claim @can_go_back_to(old self) and @is_between_blends()
  claim every well: Well {
    plan.must_be_used(@steps[..@steps.size - 1], well) <= taken(@steps, :well(well))
  }

  prove @has_passed_none_over() by {
    prove every well: Well { taken(@steps, :well(well)) >= 0 }
  }

  from = @obtain(request.contents, request.drops)
  spec before = self
  delivery = Delivery { blend, from, drops: request.drops }
  @steps.push(:deliver(delivery))
  proof delivery_is_right(self, before, delivery)
}

// Adds the steps that make `count` drops, and returns where they are. They're set aside for the
// caller. Each call asks only for a spare or for shallower compositions, so the recursion ends
// within about 60 levels.
fn Planner.obtain(edit self, wanted: Composition, count: Quantity) -> Source {
  proved require @is_consistent() and @has_dyes_for(wanted) and @has_passed_none_over()
  decreases if count == 1 and @spares.has_undisplaced(wanted) { 0 } else { 2 * wanted.depth() + 2 }
  claim never panics except ["deep recursion"]
  claim terminates
  claim @extends(old self) and @offers(result, wanted) and @has_passed_none_over()
  claim @has_new_spares_below(
    old self,
    if count == 1 and (old @spares).has_undisplaced(wanted) { 0 } else { wanted.depth() + 1 },
  )
  claim every well: Well {
    @set_aside(well) == (old self).set_aside(well) + from_well(result, well, count)
  }

  claim @stock_beyond_steps() + plan.from_stock(result, count)
    <= (old self).stock_beyond_steps() + count

  if wanted.pure_dye() is some(dye) { return :stock(dye) }

  spare_well = @spares.remove(wanted)
  prove if spare_well is some(well) { @offers(:well(well), wanted) }
  if spare_well is some(well) and count == 1 { return :well(well) }

  missing = if spare_well is none { count } else { count - 1 }
  times = missing.ceil_div(2)
  (left, right) = @obtain_inputs(wanted, times)
  into = spare_well else @well_count
  @add_mix(Mix { left, right, times, into }, proof_only(wanted))
  if 2 * times > missing { @add_spare(wanted, into) }
  :well(into)
}

fn Planner.obtain_inputs(edit self, wanted: Composition, times: Quantity) -> (Source, Source) {
  proved require @is_consistent() and @has_dyes_for(wanted) and @has_passed_none_over()
  proved require wanted.parts.size > 1 and not @spares.has_undisplaced(wanted)
  decreases 2 * wanted.depth() + 1
  claim never panics except ["deep recursion"]
  claim terminates
  claim @extends(old self) and @offers_sides(result.0, result.1, wanted)
  claim @has_passed_none_over() and @has_new_spares_below(old self, wanted.depth())
  claim every well: Well {
    @set_aside(well)
      == (old self).set_aside(well)
        + from_well(result.0, well, times)
        + from_well(result.1, well, times)
  }

  claim @stock_beyond_steps() + plan.from_stock(result.0, times) + plan.from_stock(result.1, times)
    <= (old self).stock_beyond_steps() + 2 * times

  spec start = self

  // A spare is a single drop, so it can only replace the tree if there's a single mix to do.
  if times == 1 and @spares.remove_best_side(wanted) is some(shortcut) {
    other_source = @obtain(shortcut.other_side, 1)

    // Obtaining the other side didn't change what the spare's well holds.
    prove every side: Composition {
      if start.spares.has_in_well(side, shortcut.well) { @offers(:well(shortcut.well), side) }
    } by {
      still_offers(self, start, :well(shortcut.well), side)
    }

    return (:well(shortcut.well), other_source)
  }

  prove @extends(start)
  (left, right) = wanted.halves()
  prove @has_dyes_for(left) and @has_dyes_for(right)
  left_source = @obtain(left, times)
  spec before_right = self
  right_source = @obtain(right, times)
  proof still_offers(self, before_right, left_source, left)
  (left_source, right_source)
}

// Adds a mix whose drops have been set aside, and sets aside those that it makes.
fn Planner.add_mix(edit self, mix: Mix, contents: ProofOnly<Composition>) {
  proved require @is_consistent() and @offers_sides(mix.left, mix.right, contents)
  proved require mix.into == @well_count or @offers(:well(mix.into), contents)
  proved require @has_passed_none_over()
  proved require mix.into != @well_count
    or every well: Well { not @spares.has_in_well(contents, well) }
  proved require every well: Well { plan.taken_by(:mix(mix), :well(well)) <= @set_aside(well) }
  claim never panics
  claim @extends(old self)
    and @offers(:well(mix.into), contents)
    and identical(@spares, old @spares)
  claim @has_passed_none_over() and @room_for_spares(mix.into) > 0
  claim every well: Well {
    @set_aside(well)
      == (old self).set_aside(well)
        + plan.made_by(:mix(mix), well)
        - plan.taken_by(:mix(mix), :well(well))
  }

  claim @stock_beyond_steps()
    == (old self).stock_beyond_steps() + plan.stock_taken_by(:mix(mix)) - 1

  prove every well: Well {
    if plan.starts_well_like(@steps, mix, well) { @spares.count_in(well) == 0 }
  } by {
    if plan.starts_well_like(@steps, mix, well) { none_is_waiting(self, mix, contents, well) }
  }

  spec before = self
  @steps.push(:mix(mix))
  if mix.into == @well_count { @well_count += 1 }
  proof mix_is_right(self, before, mix, contents)
}

fn Planner.add_spare(edit self, contents: Composition, well: Well) {
  proved require @is_consistent() and @offers(:well(well), contents) and @set_aside(well) > 0
  proved require @has_passed_none_over() and @room_for_spares(well) > 0
  claim never panics
  claim @extends(old self) and @steps == old @steps
  claim @has_passed_none_over() and @has_new_spares_below(old self, contents.depth() + 1)
  claim every other: Well {
    @set_aside(other) == (old self).set_aside(other) - from_well(:well(well), other, 1)
  }

  @spares.add(contents, well)
}

// Why the planner's plans are right. None of this runs.
part of planner

proof fn stays_on_course(steps: [Step], step: Step, requests: [Request]) {
  require plan.is_on_course(steps, requests), plan.can_come_next(steps, step, requests)
  claim plan.is_on_course(steps + [step], requests)
}

proof fn mix_is_right(after: Planner, before: Planner, mix: Mix, contents: Composition) {
  require before.is_consistent(), before.offers_sides(mix.left, mix.right, contents)
  require mix.into == before.well_count or before.offers(:well(mix.into), contents)
  require every well: Well {
    plan.taken_by(:mix(mix), :well(well)) <= before.set_aside(well)
  }

  require after.steps == before.steps + [:mix(mix)], after.requests == before.requests
  require identical(after.spares, before.spares)
  require after.well_count == max(before.well_count, mix.into + 1)
  claim after.extends(before) and after.offers(:well(mix.into), contents)

  stays_on_course(before.steps, :mix(mix), before.requests)
  prove after.offers(:well(mix.into), contents)
}

proof fn delivery_is_right(after: Planner, before: Planner, delivery: Delivery) {
  require before.is_consistent(), delivery.blend == plan.delivery_count(before.steps)
  require delivery.blend < before.requests.size

  spec request = before.requests[delivery.blend]

  require before.offers(delivery.from, request.contents), delivery.drops == request.drops
  require every well: Well {
    from_well(delivery.from, well, delivery.drops) <= before.set_aside(well)
  }

  require after.steps == before.steps + [:deliver(delivery)], after.requests == before.requests
  require identical(after.spares, before.spares), after.well_count == before.well_count

  claim after.is_consistent()
}

proof fn still_offers(after: Planner, before: Planner, source: Source, contents: Composition) {
  require before.is_consistent(), after.extends(before), before.offers(source, contents)
  claim after.offers(source, contents)
}

proof fn move_is_right(
  steps: [Step],
  base: [Step],
  separate: [Step],
  step: Step,
  moved: Step,
  requests: [Request],
  blend: Size,
) {
  require blend < requests.size, plan.delivery_count(base) == blend
  require base.size <= 1 << 48, separate.size <= 1 << 48
  require every well: Well { plan.held(base, well) >= 0 }
  require plan.is_on_course(steps, requests), is_appended(steps, base, separate)
  require plan.can_come_next(separate, step, [requests[blend]])
  require moved == plan.moved(step, blend, plan.well_count(base))
  claim plan.is_on_course(steps + [moved], requests)
  claim is_appended(steps + [moved], base, separate + [step])

  prove plan.can_come_next(steps, moved, requests)

  stays_on_course(steps, moved, requests)
}

// A well that holds what the mix makes has no spares, unless one with those contents is in it.
proof fn none_is_waiting(planner: Planner, mix: Mix, contents: Composition, well: Well) {
  require planner.is_consistent(), planner.offers_sides(mix.left, mix.right, contents)
  require not planner.spares.has_in_well(contents, well)
  require plan.starts_well_like(planner.steps, mix, well)
  claim planner.spares.count_in(well) == 0

  prove every other: Composition { not planner.spares.has_in_well(other, well) } by {
    if planner.spares.has_in_well(other, well) {
      composition.same_shares(other.parts, contents.parts)
    }
  }

  spares.none_in(planner.spares, well)
}

// `steps` adds one blend to `before`.
proof fn one_more_blend(
  steps: [Step],
  before: [Step],
  excused: [Size],
  now_excused: [Size],
  requests: [Request],
) {
  require plan.is_on_course(steps, requests), before.is_prefix_of(steps), ends_a_blend(steps)
  require plan.delivery_count(steps) == plan.delivery_count(before) + 1
  require plan.passes_over_no_spare(before, excused), excused.is_prefix_of(now_excused)
  require (any blend in now_excused { blend == plan.delivery_count(before) }) or every well: Well {
    plan.must_be_used(steps[..steps.size - 1], well) <= taken(steps, :well(well))
  }

  claim plan.passes_over_no_spare(steps, now_excused)

  prove plan.delivery_count(steps[before.size..steps.size - 1]) == 0
}

// Why each well gets the lowest free place, and why that keeps the wells apart. None of this runs.
part of tray

proof fn freed_is_finished(freed_by: [Size?], steps: [Step], at_end: [Drops], at: Size) {
  require is_end_of(at_end, steps), are_freeing_steps(freed_by, steps, steps.size, at_end)
  claim every well: Well {
    if well < freed_by.size { is_freed(freed_by, at, well) == is_finished(steps, at, well) }
  }
}

// `are_free_places` partway through a step, when just these of its sources have been looked at.
spec fn are_free_during(
  free: [Place],
  occupants: [Well],
  freed_by: [Size?],
  at: Int,
  seen: [Source?],
) -> Bool {
  every place: Place {
    is_listed = place < occupants.size
      and is_freed(
        freed_by,
        if seen.has(:well(occupants[place])) { at + 1 } else { at },
        occupants[place],
      )
    free.count(item => item == place) == if is_listed { 1 } else { 0 }
  }
}

proof fn lowest_is_free(
  steps: [Step],
  at_end: [Drops],
  freed_by: [Size?],
  at: Size,
  places: [Place],
  occupants: [Well],
  free: [Place],
  place: Place,
) {
  require is_end_of(at_end, steps), are_freeing_steps(freed_by, steps, steps.size, at_end)
  require places.size <= freed_by.size
  require are_latest(occupants, places, freed_by, at),
    are_free_places(free, occupants, freed_by, at)
  require if free.size == 0 {
    place == occupants.size
  } else {
    free.has(place) and every other in free { place <= other }
  }

  claim if free.size > 0 {
    place < occupants.size and is_freed(freed_by, at, occupants[place])
  }

  claim is_free(steps, at, places, place)
  claim every lower in 0..place { not is_free(steps, at, places, lower) }

  // What the code calls freed is what the rule calls finished.
  freed_is_finished(freed_by, steps, at_end, at)

  // A place that's listed has been freed.
  prove if free.size > 0 { free.count(item => item == place) > 0 }

  // A lower place isn't listed, so its latest well is still in use.
  prove every lower in 0..place { not is_free(steps, at, places, lower) } by {
    prove free.count(item => item == lower) == 0
    prove not is_finished(steps, at, occupants[lower])
  }
}

proof fn new_well_is_not_freed(steps: [Step], at_end: [Drops], freed_by: [Size?], at: Size) {
  require is_end_of(at_end, steps), are_freeing_steps(freed_by, steps, steps.size, at_end)
  require at < steps.size
  claim not is_freed(freed_by, at, well_count(steps[..at]))

  // An earlier step that freed it would have drawn on a well that hadn't been filled.
  if freed_by.get(well_count(steps[..at])) is some(some(last)) and last < at {
    well_count_grows(steps, last, at)
  }
}

proof fn well_count_grows(steps: [Step], from: Int, to: Int) {
  require 0 <= from <= to <= steps.size
  decreases to
  claim well_count(steps[..from]) <= well_count(steps[..to])

  if from < to { well_count_grows(steps, from, to - 1) }
}

// A well that the plan has finished with stays empty.
proof fn stays_empty(steps: [Step], since: Size, at: Size, well: Well) {
  require plan.never_overdraws(steps), is_finished(steps, since, well), since <= at < steps.size
  claim held(steps[..at], well) == 0 and not names(steps[at], well)

  prove plan.taken(steps[at..], :well(well)) == 0
}

proof fn starts_empty(steps: [Step], at: Size, well: Well) {
  require plan.fills_wells_in_order(steps), at <= steps.size, well >= well_count(steps[..at])
  decreases at
  claim held(steps[..at], well) == 0

  if at > 0 { starts_empty(steps, at - 1, well) }
}

// The step that first fills the well.
spec fn start_of(steps: [Step], well: Well, count: Size) -> Size {
  decreases count
  claim if count <= steps.size and well < well_count(steps[..count]) {
    result < count
      and well_count(steps[..result]) == well
      and steps[result] is :mix(mix)
      and mix.into == well
  }

  if count == 0 or count > steps.size { return 0 }
  if well < well_count(steps[..count - 1]) { start_of(steps, well, count - 1) } else { count - 1 }
}

proof fn pair_is_apart(steps: [Step], places: [Place], at: Size, older: Well, newer: Well) {
  require plan.fills_wells_in_order(steps), plan.never_overdraws(steps), at < steps.size
  require older < newer < places.size,
    places.size == well_count(steps),
    places[older] == places[newer]
  require every i in 0..steps.size { takes_lowest_free(steps, i, places) }
  claim any well in [older, newer] { held(steps[..at], well) == 0 and not names(steps[at], well) }

  start = start_of(steps, newer, steps.size)
  if at < start {
    well_count_grows(steps, at + 1, start)
    starts_empty(steps, at, newer)
  } else {
    stays_empty(steps, start, at, older)
  }
}

proof fn wells_are_apart(steps: [Step], places: [Place]) {
  require plan.fills_wells_in_order(steps),
    plan.never_overdraws(steps),
    places.size == well_count(steps)
  require every at in 0..steps.size { takes_lowest_free(steps, at, places) }
  claim keeps_wells_apart(steps, places)

  prove every at in 0..steps.size {
    every well in 0..places.size {
      every other in 0..places.size {
        if other != well and places[other] == places[well] and names(steps[at], well) {
          held(steps[..at], other) == 0 and not names(steps[at], other)
        }
      }
    }
  } by {
    pair_is_apart(steps, places, at, min(well, other), max(well, other))
  }
}

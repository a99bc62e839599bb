// The terms that the tray's claims are written in. None of this runs.
part of tray

// The steps can be done in their turn, and this is what they leave in the wells.
spec fn is_end_of(at_end: [Drops], steps: [Step]) -> Bool {
  plan.fills_wells_in_order(steps)
    and plan.never_overdraws(steps)
    and at_end.size == well_count(steps)
    and every well: Well {
      if well < at_end.size { at_end[well].count == held(steps, well) }
    }
}

spec fn draws_on(step: Step, well: Well) -> Bool { taken_by(step, :well(well)) > 0 }
spec fn names(step: Step, well: Well) -> Bool { draws_on(step, well) or made_by(step, well) > 0 }

// The last step that takes from the well comes before this one, and it leaves no waste.
spec fn is_finished(steps: [Step], at: Size, well: Well) -> Bool {
  held(steps, well) == 0
    and (any earlier in 0..steps.size { earlier < at and draws_on(steps[earlier], well) })
    and every later in at..steps.size { not draws_on(steps[later], well) }
}

// At this step, the plan has finished with all the wells that have been in the place, if any have.
spec fn is_free(steps: [Step], at: Size, places: [Place], place: Int) -> Bool {
  every well in 0..places.size {
    if places[well] == place { is_finished(steps, at, well) }
  }
}

// If this step starts a new well, that has the lowest place that's free.
spec fn takes_lowest_free(steps: [Step], at: Size, places: [Place]) -> Bool {
  if at < steps.size and steps[at] is :mix(mix) and mix.into == well_count(steps[..at]) {
    mix.into < places.size
      and is_free(steps, at, places[..mix.into], places[mix.into])
      and every lower in 0..places[mix.into] { not is_free(steps, at, places[..mix.into], lower) }
  }
}

// Whenever a step names a well, any other well in the same place is empty, and the step doesn't
// name it. So a mix never lands on another well's drops, and no step picks one up by mistake.
spec fn keeps_wells_apart(steps: [Step], places: [Place]) -> Bool {
  every at in 0..steps.size {
    every well in 0..places.size {
      every other in 0..places.size {
        if other != well and places[other] == places[well] and names(steps[at], well) {
          held(steps[..at], other) == 0 and not names(steps[at], other)
        }
      }
    }
  }
}

// The wells' places are just those that have an occupant, and each occupant is in its own place.
spec fn are_occupants(occupants: [Well], places: [Place]) -> Bool {
  (every place in places { place < occupants.size })
    and every place, well in occupants { well < places.size and places[well] == place }
}

spec fn is_freed(freed_by: [Size?], at: Int, well: Int) -> Bool {
  0 <= well < freed_by.size and freed_by[well] is some(last) and last < at
}

// What `freeing_steps` has found for a well, once it has looked at the first `count` steps.
spec fn is_last_draw(found: Size?, steps: [Step], count: Int, well: Well) -> Bool {
  count <= steps.size
    and if found is some(last) {
      last < count
        and draws_on(steps[last], well)
        and every later in last + 1..count { not draws_on(steps[later], well) }
    } else {
      every at in 0..count { not draws_on(steps[at], well) }
    }
}

spec fn are_freeing_steps(freed_by: [Size?], steps: [Step], count: Int, at_end: [Drops]) -> Bool {
  freed_by.size == at_end.size and every well: Well {
    well >= freed_by.size
      or if at_end[well].count == 0 {
        is_last_draw(freed_by[well], steps, count, well)
      } else {
        freed_by[well] is none
      }
  }
}

// Each well is the latest in its place, or has been freed.
spec fn are_latest(occupants: [Well], places: [Place], freed_by: [Size?], at: Int) -> Bool {
  are_occupants(occupants, places)
    and every well, place in places { occupants[place] == well or is_freed(freed_by, at, well) }
}

// These are the places whose latest well has been freed, once each.
spec fn are_free_places(free: [Place], occupants: [Well], freed_by: [Size?], at: Int) -> Bool {
  every place: Place {
    free.count(item => item == place)
      == if place < occupants.size and is_freed(freed_by, at, occupants[place]) { 1 } else { 0 }
  }
}

// The step only draws on wells that have a place, and only frees wells that it draws on.
spec fn can_free(step: Step, at: Size, freed_by: [Size?], places: [Place]) -> Bool {
  places.size <= freed_by.size
    and (every well: Well {
      if draws_on(step, well) { well < places.size }
    })
    and every well, last in freed_by {
      if last == at { draws_on(step, well) }
    }
}

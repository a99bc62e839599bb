// Fits a plan on a smaller tray, by letting its wells take turns in the same place.
part tray_rules, proofs/tray

import ./dispenser { Drops }
import ./plan { Source, Step, Well, held, made_by, taken_by, well_count }

// A well's position on the tray.
pub type Place = Size

pub type Tray {
  pub readonly places: List<Place>,    // one for each of the plan's wells
  pub readonly occupants: List<Well>,  // for each place, the last well that goes there
}

// Puts each well in the lowest place that's free when it's first filled. `at_end` is what the steps
// leave in each well.
pub fn fit(steps: [Step], at_end: [Drops]) -> Tray {
  proved require is_end_of(at_end, steps)
  claim never panics
  claim terminates
  claim result.places.size == at_end.size and are_occupants(result.occupants, result.places)
  claim every at in 0..steps.size { takes_lowest_free(steps, at, result.places) }
  claim keeps_wells_apart(steps, result.places)

  // All the waste can be found by going through the places.
  claim every well, drops in at_end {
    if drops.count > 0 { result.occupants[result.places[well]] == well }
  }

  freed_by = freeing_steps(steps, at_end)
  var places = List<Place>(), occupants = List<Well>(), free = Heap<Place>()
  for at, step in steps {
    invariant places.size == well_count(steps[..at]) and occupants.size <= places.size

    // Each well so far got the lowest place that was free at the time.
    invariant every i in 0..at { takes_lowest_free(steps, i, places) }

    // Only the latest well in each place can still be in use, and `free` has the places where it
    // isn't.
    invariant are_latest(occupants, places, freed_by, at)
      and are_free_places(free.items(), occupants, freed_by, at)

    proof well_count_grows(steps, at + 1, steps.size)

    // This comes first, so that a mix never goes in a place that it frees.
    if step is :mix(mix) and mix.into == places.size {
      spec were_free = free.items()
      place = free.pop((a, b) => a < b) else occupants.size
      proof lowest_is_free(steps, at_end, freed_by, at, places, occupants, were_free, place)
      proof new_well_is_not_freed(steps, at_end, freed_by, at)
      places.push(place)
      if place == occupants.size { occupants.push(mix.into) } else { occupants[place] = mix.into }
    }

    add_freed(edit free, step, at, freed_by, places, proof_only(occupants))
  }

  proof wells_are_apart(steps, places)
  Tray { places, occupants }
}

// Adds the places that this step frees.
fn add_freed(
  edit free: Heap<Place>,
  step: Step,
  at: Size,
  freed_by: [Size?],
  places: [Place],
  occupants: ProofOnly<List<Well>>,
) {
  proved require are_latest(occupants, places, freed_by, at)
    and can_free(step, at, freed_by, places)
  proved require is_heap(free.items(), (a, b) => a < b)
  proved require are_free_places(free.items(), occupants, freed_by, at)
  claim never panics
  claim terminates
  claim is_heap(free.items(), (a, b) => a < b)
  claim are_free_places(free.items(), occupants, freed_by, at + 1)

  for i, source in sources(step) {
    invariant are_free_during(free.items(), occupants, freed_by, at, sources(step)[..i])

    if source is some(:well(well)) and freed_by[well] == at {
      free.push(places[well], (a, b) => a < b)
    }
  }
}

// For each well, the step that takes its last drop. A well that's left with waste has none, since
// nothing empties it, and its drops would get into whatever was mixed there next.
fn freeing_steps(steps: [Step], at_end: [Drops]) -> List<Size?> {
  proved require is_end_of(at_end, steps)
  claim never panics
  claim terminates
  claim are_freeing_steps(result, steps, steps.size, at_end)

  var freed_by = List<Size?>.filled(at_end.size, none)
  for at, step in steps {
    for source in sources(step) {
      if source is some(:well(well)) and at_end[well].count == 0 { freed_by[well] = at }
    }
  }

  freed_by
}

// The different sources that a step takes from.
fn sources(step: Step) -> [Source?; 2] {
  match step {
    :mix(mix) => [mix.left, if mix.right == mix.left { none } else { mix.right }]
    :deliver(delivery) => [delivery.from, none]
  }
}

// Fits a plan on a smaller tray, by letting its wells take turns in the same place.
import ./dispenser { Drops }
import ./plan { Source, Step, Well }

// A well's position on the tray.
pub type Place = Size

pub type Tray {
  pub readonly places: List<Place>,    // one for each of the plan's wells
  pub readonly occupants: List<Well>,  // for each place, the last well that goes there
}

// Puts each well in the lowest place that's free when it's first filled. `at_end` is what the steps
// leave in each well.
pub fn fit(steps: [Step], at_end: [Drops]) -> Tray {
  freed_by = freeing_steps(steps, at_end)
  var places = List<Place>(), occupants = List<Well>(), free = Heap<Place>()
  for at, step in steps {
    // This comes first, so that a mix never goes in a place that it frees.
    if step is :mix(mix) and mix.into == places.size {
      if free.pop((a, b) => a < b) is some(place) {
        places.push(place)
        occupants[place] = mix.into
      } else {
        places.push(occupants.size)
        occupants.push(mix.into)
      }
    }

    for source in sources(step) {
      if source is some(:well(well)) and freed_by[well] == at {
        free.push(places[well], (a, b) => a < b)
      }
    }
  }

  Tray { places, occupants }
}

// For each well, the step that takes its last drop. A well that's left with waste has none, since
// nothing empties it, and its drops would get into whatever was mixed there next.
fn freeing_steps(steps: [Step], at_end: [Drops]) -> List<Size?> {
  var freed_by = List<Size?>.filled(at_end.size, none)
  for at, step in steps {
    for source in sources(step) {
      if source is some(:well(well)) and at_end[well].count == 0 { freed_by[well] = at }
    }
  }

  freed_by
}

// The different sources that a step takes from.
fn sources(step: Step) -> [Source?; 2] {
  match step {
    :mix(mix) => [mix.left, if mix.right == mix.left { none } else { mix.right }]
    :deliver(delivery) => [delivery.from, none]
  }
}

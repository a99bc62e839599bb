// Short ways to write and generate values, for the other tests.
import ./blend { Ingredient, Leeway, Target, hundred_percent }
import ./composition { Composition, Part, whole }
import ./plan { Delivery, Mix, Source, Step, Well }

// Has one number for each dye. They have to add up to a power of two.
pub fn ratio(numbers: [Int]) -> Composition {
  var parts = List<Part>()
  for dye, number in numbers {
    if number > 0 {
      parts.push(Part { dye, share: number * (whole / numbers.sum()) })
    }
  }

  Composition { parts }
}

// These have the same fingerprint. Their difference is a short vector of the lattice that the first
// three dyes' keys give, so other keys would need another pair.
pub const twins = (
  ratio([1_000_000_001, 2_000_000_000, 1_294_967_295]),
  ratio([1_927_793_083, 1_038_525_397, 1_328_648_816]),
)

// Cuts `total` into one more piece than there are cuts. Some of the pieces may be 0.
pub fn pieces(total: Int, cuts: [u64]) -> List<Int> {
  ends = [0] + cuts.map(cut => Int(cut % u64(total + 1))).sorted() + [total]
  List.filled_by(cuts.size + 1, i => ends[i + 1] - ends[i])
}

pub const percent = hundred_percent / 100

// Has one weight for each dye, which is 0 if the target leaves it out. The tolerance is in
// points.
pub fn target(weights: [Int], tolerance: Int) -> Target {
  var ingredients = List<Ingredient>()
  for dye, weight in weights {
    if weight > 0 { ingredients.push(Ingredient { dye, weight }) }
  }

  Target { ingredients, total: weights.sum(), tolerance: :points(tolerance) }
}

pub fn relative_target(weights: [Int], tolerance: Int) -> Target {
  Target { ..target(weights, 0), tolerance: :relative(tolerance) }
}

// Has one leeway for each of the target's ingredients.
pub fn with_leeways(usual: Target, leeways: [Leeway]) -> Target {
  ingredients =
    List.filled_by(leeways.size, i => { Ingredient { ..usual.ingredients[i], leeway: leeways[i] } })

  Target { ..usual, ingredients }
}

pub fn mix_step(left: Source, right: Source, into: Well, times: Int = 1) -> Step {
  :mix(Mix { left, right, times, into })
}

pub fn deliver_step(from: Source, drops: Int, blend: Size = 0) -> Step {
  :deliver(Delivery { blend, from, drops })
}

// Sharing would cost mauve one more drop of red, and save it one of water.
pub const plum_and_mauve = """
  blend plum 2 drops red 2 blue 1 water 1 within 0%
  blend mauve 1 drop red 3 blue 3 water 2 within 0%
  """

// Reads an order, in which `#` starts a comment and each line is one of:
//
//   stock DYE...
//   blend NAME COUNT drops (DYE AMOUNT)... within TOLERANCE [except (DYE TOLERANCE)...]
//
// A blend's amounts are either all whole numbers of parts, or all percentages, of which one may be
// `rest`. A tolerance is a percentage, and may end in `rel`.
import ./blend {
  Blend, Ingredient, Quantity, Target, Tolerance, hundred_percent, max_drops, position_of,
}
import ./composition { Dye }
import ./numbers

pub data Order { dyes: List<Text>, blends: List<Blend> }
  where blends.sum(blend => blend.drops) <= max_drops,
    every blend in blends {
      every wanted in blend.target.ingredients { wanted.dye < dyes.size }
    }

pub data Mistake { line: Int, message: Text }

type Problem { message: Text }

type Parser {
  dyes: Map<Text, Dye> = Map(),
  blends: List<Blend> = [],
  blend_names: Set<Text> = Set(),
  total_drops: Int = 0,
}
  claim @total_drops == @blends.sum(blend => blend.drops) and @total_drops <= max_drops
  claim every _, dye in @dyes { dye < @dyes.size }
  claim every blend in @blends {
    every wanted in blend.target.ingredients { wanted.dye < @dyes.size }
  }

// A blend's amounts, while they're being read. They're in the order that they were written.
type Amounts {
  in_percent: Bool,
  ingredients: List<Ingredient> = [],
  total: Int = 0,
  rest: Dye? = none,
}
  claim @total == @ingredients.sum(ingredient => ingredient.weight) and @total <= hundred_percent

// Each dye is in the stock, and the rest hasn't been worked out.
spec fn Amounts.are_as_written(self, dye_count: Size) -> Bool {
  (every wanted in @ingredients { wanted.dye < dye_count and wanted.leeway is :usual })
    and if @rest is some(dye) { dye < dye_count }
}

pub fn parse(text: Str) -> Order {
  claim never panics

  var parser = Parser {}
  for index, line in text.lines() {
    parser.read_line(line) catch problem {
      fail Mistake { line: index + 1, message: problem.message }
    }
  }

  Order { dyes: parser.dyes.keys(), blends: take parser.blends }
}

fn Parser.read_line(edit self, line: Str) {
  // The user may see two lines here, and a comment on the first would hide the second.
  if line.trim().chars.any(is_line_break) {
    fail Problem { message: "this has a line break that isn't LF or CR LF" }
  }

  words = line.cut('#').0.words().list()
  match words {
    [] => {}
    ["stock", _, ..] => for name in words[1..] { @add_dye(name) }
    ["stock"] => fail Problem { message: "expected the names of some dyes" }
    ["blend", ..] => @add_blend(words)
    else => fail Problem { message: "a line has to begin with stock or blend" }
  }
}

// Unicode's line breaks are LF, VT, FF, CR, NEL, and the line and paragraph separators.
fn is_line_break(c: Char) -> Bool { c is '\n'..='\r' | '\u{85}' | '\u{2028}' | '\u{2029}' }

fn Parser.add_dye(edit self, name: Str) {
  check_name(name)
  if @dyes.has(name) { fail Problem { message: "{name} is already in the stock" } }
  @dyes[name] = @dyes.size
}

fn Parser.add_blend(edit self, words: [Str]) {
  end = find_except(words) else words.size
  [_, name, count, "drop" | "drops", _, _, .., "within", tolerance] = words[..end] else {
    more = if words.has("except") { " except red 5%rel" } else { "" }
    fail Problem {
      message: "expected a line like: blend pink 4 drops red 30% water 70% within 1%{more}",
    }
  }

  check_name(name)
  if not @blend_names.add(name) {
    fail Problem { message: "there's already a blend named {name}" }
  }

  drops = read_count(count, "drops")
  if drops > max_drops - @total_drops {
    fail Problem { message: "the order comes to more than 10^18 drops" }
  }

  var target = @read_target(words[4..end - 2], tolerance)
  if end < words.size { target = @with_exceptions(target, words[end + 1..]) }
  @blends.push(Blend { name, drops, target })
  @total_drops += drops
}

// Finds where a blend's exceptions start. A dye may be called `except` or `within` too, so this
// goes back from the end in pairs. It then only looks where a tolerance or an amount would be.
fn find_except(words: [Str]) -> Size? {
  claim if result is some(at) { at < words.size and (words.size - at) % 2 == 1 }

  for pairs in 0..(words.size - 1) / 2 {
    at = words.size - 1 - 2 * pairs
    if words[at] == "except" and words[at - 2] == "within" { return at }
  }

  none
}

// `pairs` has each dye's name, followed by its amount. The order of these steps decides which of
// several mistakes is reported.
fn Parser.read_target(self, pairs: [Str], tolerance: Str) -> Target {
  require pairs.size > 0
  claim never panics
  claim if succeeds {
    every wanted in result.ingredients { wanted.dye < @dyes.size }
  }

  var amounts = @read_amounts(pairs)
  amounts.work_out_rest()
  amounts.check_total()

  total = amounts.total
  var ingredients = take amounts.ingredients
  ingredients.sort_by(ingredient => ingredient.dye)
  @check_no_repeats(ingredients)
  Target { ingredients, total, tolerance: read_tolerance(tolerance) }
}

fn Parser.read_amounts(self, pairs: [Str]) -> Amounts {
  require pairs.size > 0
  claim never panics
  claim if succeeds {
    result.are_as_written(@dyes.size) and (result.total > 0 or result.rest is not none)
  }

  if pairs.size % 2 != 0 { fail Problem { message: "each dye needs one amount" } }

  var amounts = Amounts { in_percent: are_percentages(pairs) }
  for at in 0..pairs.size by 2 {
    name = pairs[at]
    dye = @dyes.get(name) else fail Problem { message: "{name} isn't in the stock above" }
    amounts.add(dye, pairs[at + 1])
  }

  amounts
}

// The first number says which kind they all are. A rest that's alone is 100%.
fn are_percentages(pairs: [Str]) -> Bool {
  for at in 1..pairs.size by 2 {
    if pairs[at] != "rest" { return pairs[at].ends_with("%") }
  }

  true
}

fn Amounts.add(edit self, dye: Dye, word: Str) {
  if word == "rest" {
    if @rest is not none { fail Problem { message: "only one dye can be the rest" } }
    @rest = dye
    return
  }

  weight = read_weight(word, @in_percent)
  if @total + weight > hundred_percent {
    limit = if @in_percent { "100%" } else { "10^18 parts" }
    fail Problem { message: "the amounts add up to more than {limit}" }
  }

  @ingredients.push(Ingredient { dye, weight })
  @total += weight
}

// If there's a rest, it becomes an ingredient with what the others leave.
fn Amounts.work_out_rest(edit self) {
  dye = @rest else return
  if not @in_percent {
    fail Problem { message: "a blend of parts can't have a rest" }
  }

  if @total == hundred_percent { fail Problem { message: "nothing is left for the rest" } }
  @ingredients.push(Ingredient { dye, weight: hundred_percent - @total, leeway: :rest })
  @total = hundred_percent
}

fn Amounts.check_total(self) {
  if @in_percent and @total < hundred_percent {
    fail Problem { message: "the amounts add up to only {numbers.percent_text(@total)}" }
  }
}

fn Parser.check_no_repeats(self, sorted: [Ingredient]) {
  claim if succeeds {
    every i in 1..sorted.size { sorted[i - 1].dye != sorted[i].dye }
  }

  for i in 1..sorted.size {
    dye = sorted[i].dye
    if dye == sorted[i - 1].dye {
      fail Problem { message: "{@dyes.key_at(dye)} is in this blend twice" }
    }
  }
}

// `pairs` has each dye's name, followed by its own tolerance.
fn Parser.with_exceptions(self, target: Target, pairs: [Str]) -> Target {
  require pairs.size % 2 == 0

  if pairs.is_empty() {
    fail Problem { message: "expected a dye and its tolerance after except" }
  }

  var ingredients = copy target.ingredients
  for at in 0..pairs.size by 2 {
    name = pairs[at]
    if @dyes.get(name) is some(dye) and position_of(dye, ingredients) is some(position) {
      edit leeway = ingredients[position].leeway
      match leeway {
        :usual => leeway = :own(read_tolerance(pairs[at + 1]))
        :own(_) => fail Problem { message: "{name} is named twice after except" }
        :rest => fail Problem { message: "{name} is the rest, so it can't have a tolerance" }
      }
    } else {
      fail Problem { message: "{name} is named after except, but isn't in this blend" }
    }
  }

  Target { ..target, ingredients }
}

fn read_weight(word: Str, in_percent: Bool) -> Int {
  if word.ends_with("%rel") {
    fail Problem { message: "{word} can't be an amount, since %rel is only for a tolerance" }
  }

  if word.ends_with("%") != in_percent {
    fail Problem { message: "a blend can't have both percentages and parts" }
  }

  if not in_percent { return read_count(word, "parts") }
  weight = read_percent(word)
  if weight == 0 {
    fail Problem { message: "leave a dye out instead of asking for 0% of it" }
  }

  weight
}

fn read_count(word: Str, unit: Str) -> Quantity {
  if word.parse_digits(10) is some(number) and Quantity.of(number) is some(count) { return count }
  fail Problem { message: "expected a whole number of {unit} from 1 to 10^18, but found {word}" }
}

fn read_percent(word: Str) -> Int { numbers.read_percent(word) else fail bad_percent(word) }

fn read_tolerance(word: Str) -> Tolerance {
  numbers.read_tolerance(word) else fail bad_percent(word)
}

fn bad_percent(word: Str) -> Problem {
  Problem { message: "expected 0% to 100%, with at most 16 decimal places, but found {word}" }
}

// Names are printed in the plan, where they mustn't be able to control the terminal.
fn check_name(name: Str) {
  if name.chars.any(c => c.is_unsafe_to_print()) {
    fail Problem { message: "a name can't have a control character" }
  }
}

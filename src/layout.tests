// Writes orders in every layout, and checks that none is read as an order that wasn't written. The
// proofs start at the order as it was read, so a line that's lost here would go unnoticed.
import ./blend { Blend, Weight }
import ./order { Order }
import ./samples { percent, pieces, target }

// These are all that Unicode counts as ending a line, so a user's editor may show any as one.
table Ending          | chars: Str | must_be_read: Bool {
  lf                  | "\n"       | true
  cr_lf               | "\r\n"     | true
  cr_cr_lf            | "\r\r\n"   | true
  cr                  | "\r"       | false
  vertical_tab        | "\u{b}"    | false
  form_feed           | "\u{c}"    | false
  next_line           | "\u{85}"   | false
  line_separator      | "\u{2028}" | false
  paragraph_separator | "\u{2029}" | false
}

table Gap | chars: Str {
  space   | " "
  tab     | "\t"
  wide    | "  \t "
}

table Comment | chars: Str {
  absent      | ""
  bare        | "#"
  spaced      | " # très pâle"
  doubled     | "\t## well #3"
  like_stock  | "# stock gold"
  like_blend  | " #blend old 1 drop d0 1 within 1%"
}

type FewDrops = Int where 1 <= it <= 1000
type WholePercent = Int where 0 <= it <= 100
data Recipe { drops: FewDrops, total: Weight, cuts: [u64; 2], tolerance: WholePercent }
type Statement = blank | stock | blend(Recipe)
data Line { statement: Statement, is_indented: Bool, gap: Gap, comment: Comment, ending: Ending }

// Adds the statement to the order, and returns the words that say it.
fn add_statement(edit dyes: List<Text>, edit blends: List<Blend>, statement: Statement) -> Text {
  match statement {
    :blank => ""
    :stock => {
      name = "d{dyes.size}"
      dyes.push(name)
      "stock {name}"
    }
    :blend(recipe) => {
      name = "b{blends.size}"
      weights = List.filled(dyes.size - 3, 0) + pieces(recipe.total, recipe.cuts)
      wanted = target(weights, recipe.tolerance * percent)
      blends.push(Blend { name, drops: recipe.drops, target: wanted })
      amounts = wanted.ingredients.map(ingredient => "d{ingredient.dye} {ingredient.weight}")
      "blend {name} {recipe.drops} drops {amounts.join(" ")} within {recipe.tolerance}%"
    }
  }
}

fn check_reading(lines: [Line]) {
  var text = "stock d0 d1 d2\n", dyes: List<Text> = ["d0", "d1", "d2"], blends = List<Blend>()
  for line in lines {
    if line.is_indented { text.add(line.gap.chars) }
    text.add(add_statement(edit dyes, edit blends, line.statement).replace(" ", line.gap.chars))
    text.add("{line.comment.chars}{line.ending.chars}")
  }

  read_back = order.parse(text) catch _ {
    expect lines.any(line => not line.ending.must_be_read)
    return
  }

  expect read_back == Order { dyes, blends }
}

test "an order is read as it was written, however it's spaced and commented" (lines: List<Line>) {
  check_reading(lines.map(line => {
    Line { ..line, ending: if line.ending.must_be_read { line.ending } else { :lf } }
  }))
}

test "with any kind of line break, it's read as it was written or else refused" (
  lines: List<Line>,
) {
  check_reading(lines)
}

test "no comment hides the next line, whatever it ends with" (first: Line, second: Line) {
  check_reading([Line { ..first, ending: each(Ending.all) }, second])
}

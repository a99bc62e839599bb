import ./report_helpers { pinned, report_for }
import ./samples { percent, target, with_leeways }

test "an order with every kind of line" {
  order = parse("""
    # A comment.
    stock red blue

    stock wäter  # It may be named in any language.
    blend pink 1 drop wäter 87.5% red 12.5% within 0.25%
    blend grey 30 drops red 1 blue 1 wäter 1 within 0%
    """)

  expect order.dyes == ["red", "blue", "wäter"]
  expect order.blends == [
    Blend {
      name: "pink",
      drops: 1,
      target: target([percent / 2 * 25, 0, percent / 2 * 175], percent / 4),
    },
    Blend { name: "grey", drops: 30, target: target([1, 1, 1], 0) },
  ]
}

test "an order may be empty" { expect parse("") == Order { dyes: [], blends: [] } }

test "names that look alike are different" {
  expect parse("stock caf\u{e9} cafe\u{301} red red\u{200b}").dyes.size == 4
}

test "the last line needs no line ending" {
  text = "stock a\nblend x 1 drop a 1 within 1%"
  expect parse(text).blends.size == 1 and parse(text) == parse("{text}\n")
}

test "a dye may have the name of a keyword" {
  expect parse("stock within\nblend blend 1 drop within 1 within 1%").blends.size == 1
}

fn target_in(stock: Str, recipe: Str) -> Target {
  parse("stock {stock}\nblend x 1 drop {recipe}").blends[0].target
}

test "dyes after except have their own tolerances, in any order" {
  expect target_in("a b c", "c 3 a 1 b 2 within 2% except c 1% a 5%rel")
    == with_leeways(target([1, 2, 3], 2 * percent), [
      :own(:relative(5 * percent)),
      :usual,
      :own(:points(percent)),
    ])
}

test "dyes that are called within and except aren't taken for the keywords" {
  amounts = each("within 25% except 75%", "except 75% within 25%")
  usual = target([25 * percent, 75 * percent], 2 * percent)
  own = blend.Leeway.own(:points(percent))
  expect target_in("within except", "{amounts} within 2%") == usual
  expect target_in("within except", "{amounts} within 2% except within 1%")
    == with_leeways(usual, [own, :usual])
  expect target_in("within except", "{amounts} within 2% except except 1%")
    == with_leeways(usual, [:usual, own])
  expect target_in("within except", "{amounts} within 2% except within 1% except 1%")
    == with_leeways(usual, [own, own])
}

test "the rest is what the others leave, in any position" {
  amounts = each("b rest a 30% c 0.5%", "a 30% b rest c 0.5%", "a 30% c 0.5% b rest")
  expect target_in("a b c", "{amounts} within 2%")
    == with_leeways(target([30 * percent, percent / 2 * 139, percent / 2], 2 * percent), [
      :usual,
      :rest,
      :usual,
    ])
}

test "a rest that's alone is 100%, and a dye may be called rest" {
  all = target([100 * percent], 0)
  expect target_in("rest", "rest rest within 0%") == with_leeways(all, [:rest])
  expect target_in("rest", "rest 100% within 0%") == all
}

fn mistake_in(line: Str) -> Text {
  _ = parse("stock a b\r\nblend first 1 drop a 1 within 0%\r\n{line}") catch mistake {
    expect mistake.line == 3
    return mistake.message
  }

  "no mistake"
}

test "a line with the wrong shape is refused" {
  expect mistake_in("mix a b") == "a line has to begin with stock or blend"
  expect mistake_in("stock") == "expected the names of some dyes"
  expect mistake_in("blend x 1 drop a 1").starts_with("expected a line like")
  expect mistake_in("blend x 1 drop within 1%").starts_with("expected a line like")
  expect mistake_in("blend x 1 drop a 1 b within 1%") == "each dye needs one amount"
}

test "a line break inside a line is refused, even in a comment" {
  line_break = each("\r", "\u{b}", "\u{c}", "\u{85}", "\u{2028}", "\u{2029}")
  before = each("stock c", "stock c # more", "#")
  expect mistake_in("{before}{line_break}blend x 1 drop a 1 within 1%")
    == "this has a line break that isn't LF or CR LF"
}

test "a page break or a stray CR at either end of a line is only a space" {
  expect mistake_in("{each("\u{c}", "\r")}stock c # more{each("\u{c}", "\r")}") == "no mistake"
}

test "a wrong name is refused" {
  expect mistake_in("stock c a") == "a is already in the stock"
  expect mistake_in("stock \u{1b}[2J") == "a name can't have a control character"
  expect mistake_in("blend \u{1b}[2J 1 drop a 1 within 1%")
    == "a name can't have a control character"
  expect mistake_in("blend first 1 drop a 1 within 1%") == "there's already a blend named first"
  expect mistake_in("blend x 1 drop c 1 within 1%") == "c isn't in the stock above"
  expect mistake_in("blend x 1 drop a 1 b 1 a 1 within 1%") == "a is in this blend twice"
}

test "a wrong number is refused" {
  expect mistake_in("blend x 0 drops a 1 within 1%")
    == "expected a whole number of drops from 1 to 10^18, but found 0"
  expect mistake_in("blend x {max_drops} drops a 1 within 1%")
    == "the order comes to more than 10^18 drops"
  expect mistake_in("blend x {max_drops - 1} drops a 1 within 1%") == "no mistake"
  expect mistake_in("blend x 1 drop a 1 within 1")
    == "expected 0% to 100%, with at most 16 decimal places, but found 1"
  expect mistake_in("blend x 1 drop a 1 within 101%rel")
    == "expected 0% to 100%, with at most 16 decimal places, but found 101%rel"
  expect mistake_in("blend x 1 drop a 100%rel within 1%")
    == "100%rel can't be an amount, since %rel is only for a tolerance"
  expect mistake_in("blend x 1 drop a 1.5 within 1%")
    == "expected a whole number of parts from 1 to 10^18, but found 1.5"
}

test "any amount that ends in %rel is named as such, in any kind of blend" {
  var amounts: List<Text> = each(
    ["20%", "30%", "50%"],
    ["rest", "30%", "50%"],
    ["20%", "rest", "50%"],
    ["20%", "30%", "rest"],
    ["2", "3", "5"],
  )

  // A second slip may follow, and the first is the one that's named.
  (first, slip) = (each(0..3), "{each("20", "0.5", "0", "101", "x", "")}%rel")
  amounts[each(first..3)] = "7%rel"
  amounts[first] = slip
  line = "blend x 1 drop a {amounts[0]} b {amounts[1]} c {amounts[2]} within 1%rel"
  expect parse("stock a b c\n{line}{each("", " except a 5%rel")}") fails Mistake {
    line: 2,
    message: "{slip} can't be an amount, since %rel is only for a tolerance",
  }
}

test "a dye's name may end in %rel" {
  expect target_in("5%rel", "5%rel 1 within 0%") == target([1], 0)
}

test "amounts that don't make a whole are refused" {
  expect mistake_in("blend x 1 drop a 30% b 69.9% within 1%") == "the amounts add up to only 99.9%"
  expect mistake_in("blend x 1 drop a 30% b 71% within 1%")
    == "the amounts add up to more than 100%"
  expect mistake_in("blend x 1 drop a {hundred_percent} b 1 within 1%")
    == "the amounts add up to more than 10^18 parts"
  expect mistake_in("blend x 1 drop a 30% b 7 within 1%")
    == "a blend can't have both percentages and parts"
  expect mistake_in("blend x 1 drop a 100% b 0% within 1%")
    == "leave a dye out instead of asking for 0% of it"
}

test "a wrong exception is refused" {
  start = "blend x 1 drop a 1 within 1% except"
  expect mistake_in(start) == "expected a dye and its tolerance after except"
  expect mistake_in("{start} a 1% a 1%") == "a is named twice after except"
  expect mistake_in("{start} b 1%") == "b is named after except, but isn't in this blend"
  expect mistake_in("{start} c 1%") == "c is named after except, but isn't in this blend"
  expect mistake_in("{start} a 1")
    == "expected 0% to 100%, with at most 16 decimal places, but found 1"
  expect mistake_in("{start} {each("a", "1%", "a 1% b", "a 1% except b 1%")}")
    == "expected a line like: blend pink 4 drops red 30% water 70% within 1% except red 5%rel"
}

test "a wrong rest is refused" {
  expect mistake_in("blend x 1 drop a rest b rest within 1%") == "only one dye can be the rest"
  expect mistake_in("blend x 1 drop a rest a 1% within 1%") == "a is in this blend twice"
  amounts = each("a rest b 1", "a 1 b rest", "a {hundred_percent} b rest")
  expect mistake_in("blend x 1 drop {amounts} within 1%") == "a blend of parts can't have a rest"
  expect mistake_in("blend x 1 drop a rest b 100% within 1%") == "nothing is left for the rest"
  expect mistake_in("blend x 1 drop a 30% b rest within 1% except b 1%")
    == "b is the rest, so it can't have a tolerance"
}

test "dyes may be called rest, within and except" {
  printed = report_for("""
    stock within except rest
    blend odd 2 drops rest rest within 25% except 25% within 0% except within 1%rel except 1%
    """)

  expect printed.contains("within 1/4 = 25% (wanted 25%, within 1%rel)")
  expect printed.contains("except 1/4 = 25% (wanted 25%, within 1%)")
  expect printed.contains("rest 1/2 = 50% (wanted 50%, the rest)")
  expect printed == pinned("keywords_as_dyes")
}

fn mistake_in_recipe(recipe: Str) -> Text {
  _ = parse("stock red water\nblend pink 1 drop {recipe}\n") catch mistake {
    expect mistake.line == 2
    return mistake.message
  }

  "no mistake"
}

test "of several mistakes in the pairs, the first is reported, unless an amount is missing" {
  expect mistake_in_recipe("gold 0% red within 1%") == "each dye needs one amount"
  expect mistake_in_recipe("gold 0% within 1%") == "gold isn't in the stock above"
  expect mistake_in_recipe("red rest water rest gold 1 within 1%") == "only one dye can be the rest"
  expect mistake_in_recipe("red 60% water 60% gold 1% within 1%")
    == "the amounts add up to more than 100%"
  expect mistake_in_recipe("red rest water 3 gold 1 within 1%") == "gold isn't in the stock above"
}

test "then come the rest and the total, a repeated dye, the tolerance and the exceptions" {
  expect mistake_in_recipe("water rest red 3 within 1%") == "a blend of parts can't have a rest"
  expect mistake_in_recipe("red rest red 3 within 200%") == "a blend of parts can't have a rest"
  expect mistake_in_recipe("red rest red 100% within 200%") == "nothing is left for the rest"
  expect mistake_in_recipe("red 30% red 60% within 200% except water 1%")
    == "the amounts add up to only 90%"
  expect mistake_in_recipe("water 1 water 1 red 1 red 1 within 200%")
    == "red is in this blend twice"
  expect mistake_in_recipe("red 1 within 200% except water 1%")
    == "expected 0% to 100%, with at most 16 decimal places, but found 200%"
}

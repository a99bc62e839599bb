import ./report_helpers { pinned, report_for }

test "a report, worked by hand" {
  expect report_for("""
    stock red blue water
    blend pink 3 drops red 30% water 70% within 5%
    blend wine 1 drop red 7 water 2 within 3%
    blend rinse 2 drops water 99% blue 1% within 1%
    """)
    == """
      Steps
        1. mix 1 x (red + water) -> 2 in #1: red 1/2, water 1/2
        2. mix 2 x (water + #1) -> 4 in #2: red 1/4, water 3/4
        3. deliver 3 from #2 as pink
        4. mix 1 x (red + water) -> 2 in #3: red 1/2, water 1/2
        5. mix 1 x (red + #3) -> 2 in #4: red 3/4, water 1/4
        6. deliver 1 from #4 as wine
        7. deliver 2 from water as rinse

      Delivered
        pink: 3 drops, within 5%
          red 1/4 = 25% (wanted 30%)
          water 3/4 = 75% (wanted 70%)
        wine: 1 drop, within 3%
          red 3/4 = 75% (wanted 7 in 9)
          water 1/4 = 25% (wanted 2 in 9)
        rinse: 2 drops, within 1%
          blue 0 = 0% (wanted 1%)
          water 1 = 100% (wanted 99%)

      Waste
        1 in #2: red 1/4, water 3/4
        1 in #3: red 1/2, water 1/2
        1 in #4: red 3/4, water 1/4

      Stock, in drops
        dye    used  delivered  wasted  if separate
        red       3      1 1/2   1 1/2            3
        blue      0          0       0            0
        water     6      4 1/2   1 1/2            6

      Used 9 drops of stock: 6 delivered and 3 wasted.
      Sharing saves 0 drops.
      Warning: left out of rinse: blue

      """
}

test "a section with nothing in it says so" {
  expect report_for("").starts_with("Steps\n  none\n\nDelivered\n  none\n\nWaste\n  none\n")
  expect report_for("stock a b\nblend x 2 drops a 1 b 1 within 0%").contains("Waste\n  none\n")
}

test "a blend for which sharing would take more of a dye is made separately" {
  printed = report_for("""
    stock red blue gold
    blend plum 6 drops red 616 blue 59 gold 558 within 2%
    blend moss 2 drops red 440 blue 651 gold 977 within 2%
    """)

  expect printed.ends_with("""
    Used 14 drops of stock: 8 delivered and 6 wasted.
    Sharing saves 0 drops.
    Made separately, since sharing would take more of some dye: moss

    """)
}

test "the totals, worked by hand" {
  expect report_for("stock a\nblend x 1 drop a 1 within 0%")
    .ends_with("Used 1 drop of stock: 1 delivered and 0 wasted.\nSharing saves 0 drops.\n")

  // Each of the ten mixes of 1/1024 leaves a spare, and the last of them is the second blend.
  faint = "1 drop a 1 b 1023 within 0%"
  expect report_for("stock a b\nblend x {faint}\nblend y {faint}")
    .ends_with("Used 11 drops of stock: 2 delivered and 9 wasted.\nSharing saves 11 drops.\n")

  // The three drops of y take one new mix and the spare of x, where they'd take two separately.
  expect report_for(
    "stock a b\nblend x 1 drop a 1 b 1 within 0%\nblend y 3 drops a 1 b 1 within 0%"
  ).ends_with("Used 4 drops of stock: 4 delivered and 0 wasted.\nSharing saves 2 drops.\n")
}

test "a small saving is exact, however large the totals are" {
  // Separately, each blend would mix one drop too many. Sharing gives the first one's to the
  // second.
  drops = each(1_000_001, 4_294_967_297, 499_999_999_999_999_999)
  printed = report_for("""
    stock gold water
    blend straw {drops} drops gold 1 water 1 within 0%
    blend sand {drops} drops gold 1 water 1 within 0%
    """)

  expect printed.ends_with("""
    Used {2 * drops} drops of stock: {2 * drops} delivered and 0 wasted.
    Sharing saves 2 drops.

    """)

  if drops == 1_000_001 { expect printed == pinned("million_drops") }
}

test "10^18 parts are shown as percentages, which say the same" {
  expect report_for("stock a b\nblend x 1 drop a 1 b 999999999999999999 within 1%")
    .contains("a 0 = 0% (wanted 0.0000000000000001%)\n    b 1 = 100% (wanted 99.9999999999999999%)")
}

test "10^18 parts are shown so even beside other parts in the same proportion" {
  printed = report_for("""
    stock red water
    blend pink 2 drops red 250000000000000000 water 750000000000000000 within 0%
    blend rose 2 drops red 25 water 75 within 0%
    """)

  expect printed.contains("pink: 2 drops, within 0%\n    red 1/4 = 25% (wanted 25%)\n")
  expect printed.contains("rose: 2 drops, within 0%\n    red 1/4 = 25% (wanted 25 in 100)\n")
  expect printed == pinned("parts_as_percentages")
}

test "the largest quantity is reported to its last digit" {
  expect report_for("stock a b\nblend x 999999999999999999 drops a 1 b 3 within 0%") == """
    Steps
      1. mix 250000000000000000 x (a + b) -> 500000000000000000 in #1: a 1/2, b 1/2
      2. mix 500000000000000000 x (b + #1) -> 1000000000000000000 in #2: a 1/4, b 3/4
      3. deliver 999999999999999999 from #2 as x

    Delivered
      x: 999999999999999999 drops, within 0%
        a 1/4 = 25% (wanted 1 in 4)
        b 3/4 = 75% (wanted 3 in 4)

    Waste
      1 in #2: a 1/4, b 3/4

    Stock, in drops
      dye                used               delivered  wasted         if separate
      a    250000000000000000  249999999999999999 3/4     1/4  250000000000000000
      b    750000000000000000  749999999999999999 1/4     3/4  750000000000000000

    Used 1000000000000000000 drops of stock: 999999999999999999 delivered and 1 wasted.
    Sharing saves 0 drops.

    """
}

test "two blends that are made separately are named on one line" {
  printed = report_for("""
    stock red blue water cyan lime gold
    blend plum 2 drops red 2 blue 1 water 1 within 0%
    blend mauve 1 drop red 3 blue 3 water 2 within 0%
    blend teal 2 drops cyan 2 lime 1 gold 1 within 0%
    blend moss 1 drop cyan 3 lime 3 gold 2 within 0%
    """)

  expect printed.ends_with(
    "Made separately, since sharing would take more of some dye: mauve moss\n"
  )
  expect printed == pinned("two_made_separately")
}

test "a dye that's left out gets a warning" {
  printed = report_for("""
    stock red water
    blend pink 2 drops red 1% water 99% within 1%
    """)

  expect printed.ends_with("Warning: left out of pink: red\n")
  expect printed == pinned("one_warning")
}

test "a blend has one warning, which names its dyes in the stock's order, even the rest" {
  printed = report_for("""
    stock red blue gold water
    blend sky 2 drops blue 25% red 0.5% water rest within 2%
    blend leaf 2 drops blue 1 gold 1 within 0%
    blend mud 1 drop water rest gold 49% blue 49% red 1% within 2%
    """)

  expect printed.ends_with("Warning: left out of sky: red\nWarning: left out of mud: red water\n")
  expect printed == pinned("two_warnings")
}

test "the warnings come after the blends that were made separately, and before the wells" {
  printed = report_for(
    """
      stock a b c
      blend p 2 drops a 3 b 5 c 8 within 0%
      blend q 1 drop a 3 b 7 c 6 within 0%
      blend r 2 drops a 5 b 15 c 12 within 0%
      blend tint 1 drop c 1 a 50 b 49 within 1%
      """,
    reuse_wells: true,
  )

  expect printed.ends_with("""
    Made separately, since sharing would take more of some dye: q r
    Warning: left out of tint: c
    Needs 13 wells.

    """)
  expect printed == pinned("every_closing_line")
}

test "with wells reused, the waste is listed by the new numbers" {
  printed = report_for(
    """
      stock red blue water
      blend sky 3 drops blue 50% water 50% within 1%
      blend mist 1 drop blue 12% water 88% within 1%
      """,
    reuse_wells: true,
  )

  expect printed.contains("Waste\n  1 in #1: blue 1/8, water 7/8\n  1 in #2: blue 1/4, water 3/4\n")
  expect printed == pinned("waste_by_new_numbers")
}

test "the count of wells comes after the blends that were made separately" {
  printed = report_for(
    """
      stock red blue water
      blend plum 2 drops red 2 blue 1 water 1 within 0%
      blend mauve 2 drops red 3 blue 3 water 2 within 0%
      blend sky 6 drops blue 1 water 1 within 0%
      """,
    reuse_wells: true,
  )

  expect printed.ends_with("of some dye: mauve\nNeeds 4 wells.\n")
  expect printed == pinned("well_count_comes_last")
}

test "a plan with no mixes needs no wells" {
  printed = report_for(
    """
      stock red blue water
      blend blank 3 drops water 100% within 0%
      """,
    reuse_wells: true,
  )

  expect printed.ends_with("Needs 0 wells.\n")
  expect printed == pinned("no_wells")
}

test "an empty order needs no wells" {
  printed = report_for("", reuse_wells: true)
  expect printed.ends_with("Sharing saves 0 drops.\nNeeds 0 wells.\n")
  expect printed == pinned("empty_order")
}

Steps
  1. mix 1 x (blue + water) -> 2 in #1: blue 1/2, water 1/2
  2. mix 1 x (red + #1) -> 2 in #2: red 1/2, blue 1/4, water 1/4
  3. deliver 2 from #2 as plum
  4. mix 1 x (red + blue) -> 2 in #3: red 1/2, blue 1/2
  5. mix 1 x (#3 + water) -> 2 in #4: red 1/4, blue 1/4, water 1/2
  6. mix 1 x (#3 + #4) -> 2 in #5: red 3/8, blue 3/8, water 1/4
  7. deliver 1 from #5 as mauve
  8. deliver 1 from #1 as sky

Delivered
  plum: 2 drops, within 1%rel
    red 1/2 = 50% (wanted 50%)
    blue 1/4 = 25% (wanted 25%)
    water 1/4 = 25% (wanted 25%, the rest)
  mauve: 1 drop, within 5%rel
    red 3/8 = 37.5% (wanted 37%)
    blue 3/8 = 37.5% (wanted 38%)
    water 1/4 = 25% (wanted 25%, the rest)
  sky: 1 drop, within 5%rel
    blue 1/2 = 50% (wanted 48%)
    water 1/2 = 50% (wanted 52%, the rest)

Waste
  1 in #4: red 1/4, blue 1/4, water 1/2
  1 in #5: red 3/8, blue 3/8, water 1/4

Stock, in drops
  dye    used  delivered  wasted  if separate
  red       2      1 3/8     5/8            2
  blue      2      1 3/8     5/8            3
  water     2      1 1/4     3/4            3

Used 6 drops of stock: 4 delivered and 2 wasted.
Sharing saves 2 drops.
Made separately, since sharing would take more of some dye: mauve

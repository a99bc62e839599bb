Steps
  1. mix 1 x (blue + water) -> 2 in #1: blue 1/2, water 1/2
  2. mix 1 x (red + #1) -> 2 in #2: red 1/2, blue 1/4, water 1/4
  3. deliver 2 from #2 as plum
  4. mix 1 x (red + blue) -> 2 in #2: red 1/2, blue 1/2
  5. mix 1 x (#2 + water) -> 2 in #3: red 1/4, blue 1/4, water 1/2
  6. mix 1 x (#2 + #3) -> 2 in #4: red 3/8, blue 3/8, water 1/4
  7. deliver 2 from #4 as mauve
  8. mix 3 x (blue + water) -> 6 in #1: blue 1/2, water 1/2
  9. deliver 6 from #1 as sky

Delivered
  plum: 2 drops, within 0%
    red 1/2 = 50% (wanted 2 in 4)
    blue 1/4 = 25% (wanted 1 in 4)
    water 1/4 = 25% (wanted 1 in 4)
  mauve: 2 drops, within 0%
    red 3/8 = 37.5% (wanted 3 in 8)
    blue 3/8 = 37.5% (wanted 3 in 8)
    water 1/4 = 25% (wanted 2 in 8)
  sky: 6 drops, within 0%
    blue 1/2 = 50% (wanted 1 in 2)
    water 1/2 = 50% (wanted 1 in 2)

Waste
  1 in #1: blue 1/2, water 1/2
  1 in #3: red 1/4, blue 1/4, water 1/2

Stock, in drops
  dye    used  delivered  wasted  if separate
  red       2      1 3/4     1/4            2
  blue      5      4 1/4     3/4            5
  water     5          4       1            5

Used 12 drops of stock: 10 delivered and 2 wasted.
Sharing saves 0 drops.
Made separately, since sharing would take more of some dye: mauve
Needs 4 wells.

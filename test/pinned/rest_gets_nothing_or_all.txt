Steps
  1. mix 1 x (blue + gold) -> 2 in #1: blue 1/2, gold 1/2
  2. mix 1 x (blue + #1) -> 2 in #2: blue 3/4, gold 1/4
  3. mix 1 x (blue + #2) -> 2 in #3: blue 7/8, gold 1/8
  4. mix 1 x (red + #3) -> 2 in #4: red 1/2, blue 7/16, gold 1/16
  5. deliver 2 from #4 as full
  6. deliver 1 from red as bold
  7. deliver 1 from water as clear

Delivered
  full: 2 drops, within 6%
    red 1/2 = 50% (wanted 49%)
    blue 7/16 = 43.75% (wanted 45%)
    gold 1/16 = 6.25% (wanted 5%, within 25%rel)
    water 0 = 0% (wanted 1%, the rest)
  bold: 1 drop, within 50%
    red 1 = 100% (wanted 50%)
    water 0 = 0% (wanted 50%, the rest)
  clear: 1 drop, within 0%
    water 1 = 100% (wanted 100%, the rest)

Waste
  1 in #1: blue 1/2, gold 1/2
  1 in #2: blue 3/4, gold 1/4
  1 in #3: blue 7/8, gold 1/8

Stock, in drops
  dye    used  delivered  wasted  if separate
  red       2          2       0            2
  blue      3        7/8   2 1/8            3
  gold      1        1/8     7/8            1
  water     1          1       0            1

Used 7 drops of stock: 4 delivered and 3 wasted.
Sharing saves 0 drops.
Warning: left out of full: water
Warning: left out of bold: water

Steps
  1. mix 1 x (blue + water) -> 2 in #1: blue 1/2, water 1/2
  2. mix 1 x (red + #1) -> 2 in #2: red 1/2, blue 1/4, water 1/4
  3. deliver 2 from #2 as plum
  4. mix 1 x (red + blue) -> 2 in #3: red 1/2, blue 1/2
  5. mix 1 x (#3 + water) -> 2 in #4: red 1/4, blue 1/4, water 1/2
  6. mix 1 x (#3 + #4) -> 2 in #5: red 3/8, blue 3/8, water 1/4
  7. deliver 1 from #5 as mauve
  8. mix 1 x (lime + gold) -> 2 in #6: lime 1/2, gold 1/2
  9. mix 1 x (cyan + #6) -> 2 in #7: cyan 1/2, lime 1/4, gold 1/4
  10. deliver 2 from #7 as teal
  11. mix 1 x (cyan + lime) -> 2 in #8: cyan 1/2, lime 1/2
  12. mix 1 x (#8 + gold) -> 2 in #9: cyan 1/4, lime 1/4, gold 1/2
  13. mix 1 x (#8 + #9) -> 2 in #10: cyan 3/8, lime 3/8, gold 1/4
  14. deliver 1 from #10 as moss

Delivered
  plum: 2 drops, within 0%
    red 1/2 = 50% (wanted 2 in 4)
    blue 1/4 = 25% (wanted 1 in 4)
    water 1/4 = 25% (wanted 1 in 4)
  mauve: 1 drop, within 0%
    red 3/8 = 37.5% (wanted 3 in 8)
    blue 3/8 = 37.5% (wanted 3 in 8)
    water 1/4 = 25% (wanted 2 in 8)
  teal: 2 drops, within 0%
    cyan 1/2 = 50% (wanted 2 in 4)
    lime 1/4 = 25% (wanted 1 in 4)
    gold 1/4 = 25% (wanted 1 in 4)
  moss: 1 drop, within 0%
    cyan 3/8 = 37.5% (wanted 3 in 8)
    lime 3/8 = 37.5% (wanted 3 in 8)
    gold 1/4 = 25% (wanted 2 in 8)

Waste
  1 in #1: blue 1/2, water 1/2
  1 in #4: red 1/4, blue 1/4, water 1/2
  1 in #5: red 3/8, blue 3/8, water 1/4
  1 in #6: lime 1/2, gold 1/2
  1 in #9: cyan 1/4, lime 1/4, gold 1/2
  1 in #10: cyan 3/8, lime 3/8, gold 1/4

Stock, in drops
  dye    used  delivered  wasted  if separate
  red       2      1 3/8     5/8            2
  blue      2        7/8   1 1/8            2
  water     2        3/4   1 1/4            2
  cyan      2      1 3/8     5/8            2
  lime      2        7/8   1 1/8            2
  gold      2        3/4   1 1/4            2

Used 12 drops of stock: 6 delivered and 6 wasted.
Sharing saves 0 drops.
Made separately, since sharing would take more of some dye: mauve moss

Steps
  1. mix 1 x (red + gold) -> 2 in #1: red 1/2, gold 1/2
  2. deliver 1 from #1 as amber
  3. deliver 1 from #1 as ochre
  4. mix 1 x (blue + water) -> 2 in #2: blue 1/2, water 1/2
  5. mix 1 x (red + #2) -> 2 in #3: red 1/2, blue 1/4, water 1/4
  6. deliver 2 from #3 as plum
  7. mix 1 x (red + blue) -> 2 in #4: red 1/2, blue 1/2
  8. mix 1 x (red + #4) -> 2 in #5: red 3/4, blue 1/4
  9. mix 1 x (#2 + #5) -> 2 in #6: red 3/8, blue 3/8, water 1/4
  10. deliver 1 from #6 as mauve
  11. mix 1 x (lime + gold) -> 2 in #7: lime 1/2, gold 1/2
  12. mix 1 x (cyan + #7) -> 2 in #8: cyan 1/2, lime 1/4, gold 1/4
  13. deliver 2 from #8 as teal
  14. mix 1 x (cyan + lime) -> 2 in #9: cyan 1/2, lime 1/2
  15. mix 1 x (#9 + gold) -> 2 in #10: cyan 1/4, lime 1/4, gold 1/2
  16. mix 1 x (#9 + #10) -> 2 in #11: cyan 3/8, lime 3/8, gold 1/4
  17. deliver 1 from #11 as moss

Delivered
  amber: 1 drop, within 0%
    red 1/2 = 50% (wanted 1 in 2)
    gold 1/2 = 50% (wanted 1 in 2)
  ochre: 1 drop, within 0%
    red 1/2 = 50% (wanted 1 in 2)
    gold 1/2 = 50% (wanted 1 in 2)
  plum: 2 drops, within 0%
    red 1/2 = 50% (wanted 2 in 4)
    blue 1/4 = 25% (wanted 1 in 4)
    water 1/4 = 25% (wanted 1 in 4)
  mauve: 1 drop, within 0%
    red 3/8 = 37.5% (wanted 3 in 8)
    blue 3/8 = 37.5% (wanted 3 in 8)
    water 1/4 = 25% (wanted 2 in 8)
  teal: 2 drops, within 0%
    cyan 1/2 = 50% (wanted 2 in 4)
    lime 1/4 = 25% (wanted 1 in 4)
    gold 1/4 = 25% (wanted 1 in 4)
  moss: 1 drop, within 0%
    cyan 3/8 = 37.5% (wanted 3 in 8)
    lime 3/8 = 37.5% (wanted 3 in 8)
    gold 1/4 = 25% (wanted 2 in 8)

Waste
  1 in #4: red 1/2, blue 1/2
  1 in #5: red 3/4, blue 1/4
  1 in #6: red 3/8, blue 3/8, water 1/4
  1 in #7: lime 1/2, gold 1/2
  1 in #10: cyan 1/4, lime 1/4, gold 1/2
  1 in #11: cyan 3/8, lime 3/8, gold 1/4

Stock, in drops
  dye    used  delivered  wasted  if separate
  red       4      2 3/8   1 5/8            4
  blue      2        7/8   1 1/8            2
  water     1        3/4     1/4            2
  cyan      2      1 3/8     5/8            2
  lime      2        7/8   1 1/8            2
  gold      3      1 3/4   1 1/4            4

Used 14 drops of stock: 8 delivered and 6 wasted.
Sharing saves 2 drops.
Made separately, since sharing would take more of some dye: moss

Steps
  1. mix 1 x (a + b) -> 2 in #1: a 1/2, b 1/2
  2. mix 1 x (a + #1) -> 2 in #2: a 3/4, b 1/4
  3. mix 1 x (b + #2) -> 2 in #3: a 3/8, b 5/8
  4. mix 1 x (c + #3) -> 2 in #4: a 3/16, b 5/16, c 1/2
  5. deliver 2 from #4 as p
  6. mix 1 x (b + c) -> 2 in #5: b 1/2, c 1/2
  7. mix 1 x (a + b) -> 2 in #6: a 1/2, b 1/2
  8. mix 1 x (a + #6) -> 2 in #7: a 3/4, b 1/4
  9. mix 1 x (#5 + #7) -> 2 in #8: a 3/8, b 3/8, c 1/4
  10. mix 1 x (#5 + #8) -> 2 in #9: a 3/16, b 7/16, c 3/8
  11. deliver 1 from #9 as q
  12. mix 1 x (b + c) -> 2 in #10: b 1/2, c 1/2
  13. mix 1 x (a + b) -> 2 in #11: a 1/2, b 1/2
  14. mix 1 x (b + #11) -> 2 in #12: a 1/4, b 3/4
  15. mix 1 x (a + #12) -> 2 in #13: a 5/8, b 3/8
  16. mix 1 x (#10 + #13) -> 2 in #14: a 5/16, b 7/16, c 1/4
  17. mix 1 x (#10 + #14) -> 2 in #15: a 5/32, b 15/32, c 3/8
  18. deliver 2 from #15 as r
  19. mix 1 x (#13 + #3) -> 2 in #11: a 1/2, b 1/2
  20. deliver 2 from #11 as x0

Delivered
  p: 2 drops, within 0%
    a 3/16 = 18.75% (wanted 3 in 16)
    b 5/16 = 31.25% (wanted 5 in 16)
    c 1/2 = 50% (wanted 8 in 16)
  q: 1 drop, within 0%
    a 3/16 = 18.75% (wanted 3 in 16)
    b 7/16 = 43.75% (wanted 7 in 16)
    c 3/8 = 37.5% (wanted 6 in 16)
  r: 2 drops, within 0%
    a 5/32 = 15.625% (wanted 5 in 32)
    b 15/32 = 46.875% (wanted 15 in 32)
    c 3/8 = 37.5% (wanted 12 in 32)
  x0: 2 drops, within 0%
    a 1/2 = 50% (wanted 1 in 2)
    b 1/2 = 50% (wanted 1 in 2)

Waste
  1 in #1: a 1/2, b 1/2
  1 in #2: a 3/4, b 1/4
  1 in #6: a 1/2, b 1/2
  1 in #7: a 3/4, b 1/4
  1 in #8: a 3/8, b 3/8, c 1/4
  1 in #9: a 3/16, b 7/16, c 3/8
  1 in #11: a 1/2, b 1/2
  1 in #12: a 1/4, b 3/4
  1 in #14: a 5/16, b 7/16, c 1/4

Stock, in drops
  dye  used  delivered  wasted  if separate
  a       6      1 7/8   4 1/8            7
  b       7          3       4            8
  c       3      2 1/8     7/8            3

Used 16 drops of stock: 7 delivered and 9 wasted.
Sharing saves 2 drops.
Made separately, since sharing would take more of some dye: q r

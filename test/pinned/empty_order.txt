Steps
  none

Delivered
  none

Waste
  none

Stock, in drops
  dye  used  delivered  wasted  if separate

Used 0 drops of stock: 0 delivered and 0 wasted.
Sharing saves 0 drops.
Needs 0 wells.

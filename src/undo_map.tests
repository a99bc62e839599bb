type SmallKey = Int where 0 <= it <= 5
type Action = put(SmallKey, u8) | remove(SmallKey) | commit | roll_back

test "it agrees with a Map that's copied at each commit, in its order too" (actions: List<Action>) {
  var map = UndoMap.new<Int, u8>(), plain = Map<Int, u8>(), saved = Map<Int, u8>()
  for action in actions + [Action.roll_back] {
    match action {
      :put(key, value) => {
        map.put(key, value)
        plain.put(key, value)
      }
      :remove(key) => {
        map.swap_remove(key)
        plain.swap_remove(key)
      }
      :commit => {
        map.commit()
        saved = plain
      }
      :roll_back => {
        map.roll_back()
        plain = saved
      }
    }

    expect map.entries.entry_list() == plain.entry_list()
  }
}

test "entries that were removed go back to their places" {
  var map = UndoMap.new<Int, Int>()
  for key in 0..4 { map.put(key, 10 * key) }
  map.commit()

  for _ in 0..3 {
    key = each(0..5)
    if each(true, false) { map.swap_remove(key) } else { map.put(key, -1) }
  }

  map.roll_back()
  expect map.entries.keys() == [0, 1, 2, 3] and map.entries.values() == [0, 10, 20, 30]
}

// A Map whose latest changes can be undone, in time that depends on the changes and not on its
// size. Undoing restores the order of the entries too.
part undo_map_rules

type Change<K, V> = added | replaced(at: Size, value: V) | removed(at: Size, key: K, value: V)

pub type UndoMap<K: Key + Copy + Owned, V> {
  pub readonly entries: Map<K, V>,
  changes: List<Change<K, V>>,  // since the last commit
}
  claim can_undo_all(@entries.entry_list(), @changes)

// `room` is how many entries to allocate memory for at once.
pub fn UndoMap.new<K, V>(room: Size = 0) -> UndoMap<K, V> {
  claim result.entries.is_empty() and result.committed().size == 0

  var entries = Map<K, V>(), changes = List<Change<K, V>>()
  entries.reserve(room)
  changes.reserve(room)
  UndoMap { entries, changes }
}

pub fn UndoMap.put<K, V>(edit self, take key: K, take value: V) {
  claim never panics
  claim identical(
    @entries.entry_list(),
    map_with_entry((old @entries).entry_list(), old key, old value),
  )

  claim identical(@committed(), (old self).committed())

  if @entries.position(key) is some(at) {
    @changes.push(:replaced(at, replace(edit @entries.value_at(at), value)))
  } else {
    _ = @entries.put(key, value)
    @changes.push(:added)
  }
}

// The last entry moves into the gap.
pub fn UndoMap.swap_remove<K, V>(edit self, key: K) {
  claim never panics
  claim identical(@entries.entry_list(), map_without_key((old @entries).entry_list(), key))
  claim identical(@committed(), (old self).committed())

  at = @entries.position(key) else return
  value = @entries.swap_remove(key) else panic("it has a position")
  @changes.push(:removed(at, key, value))
}

// Keeps the changes so far for good.
pub fn UndoMap.commit<K, V>(edit self) {
  claim identical(@entries, old @entries) and identical(@committed(), @entries.entry_list())

  @changes.clear()
}

// Undoes the changes since the last commit.
pub fn UndoMap.roll_back<K, V>(edit self) {
  claim never panics
  claim terminates
  claim identical(@entries.entry_list(), (old self).committed())
  claim identical(@committed(), (old self).committed())

  while not @changes.is_empty() {
    invariant identical(all_undone(@entries.entry_list(), @changes), (old self).committed())
    decreases @changes.size

    undo(edit @entries, @changes.remove(@changes.size - 1))
  }
}

fn undo<K: Key + Copy + Owned, V>(edit entries: Map<K, V>, take change: Change<K, V>) {
  proved require can_undo(entries.entry_list(), change)
  claim never panics
  claim identical(entries.entry_list(), undone((old entries).entry_list(), old change))

  match take change {
    :added => _ = entries.swap_remove(entries.key_at(entries.size - 1))
    :replaced(at, value) => entries.value_at(at) = value
    :removed(at, key, value) => {
      _ = entries.put(key, value)
      if at < entries.size - 1 { swap_with_last(edit entries, at) }
    }
  }
}

fn swap_with_last<K: Key + Copy + Owned, V>(edit entries: Map<K, V>, at: Size) {
  key = copy entries.key_at(at)
  value = entries.swap_remove(key) else panic("it's one of the keys")
  _ = entries.put(key, value)
}

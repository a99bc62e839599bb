// A Map whose latest changes can be undone, in time that depends on the changes and not on its
// size. Undoing restores the order of the entries too.

type Change<K, V> = added | replaced(at: Size, value: V) | removed(at: Size, key: K, value: V)

pub type UndoMap<K: Key + Copy + Owned, V> {
  pub readonly entries: Map<K, V>,
  changes: List<Change<K, V>>,  // since the last commit
}

pub fn UndoMap.new<K, V>() -> UndoMap<K, V> { UndoMap { entries: Map(), changes: [] } }

pub fn UndoMap.put<K, V>(edit self, take key: K, take value: V) {
  if @entries.position(key) is some(at) {
    @changes.push(:replaced(at, replace(edit @entries.value_at(at), value)))
  } else {
    _ = @entries.put(key, value)
    @changes.push(:added)
  }
}

// The last entry moves into the gap.
pub fn UndoMap.swap_remove<K, V>(edit self, key: K) {
  at = @entries.position(key) else return
  value = @entries.swap_remove(key) else panic("it has a position")
  @changes.push(:removed(at, key, value))
}

// Keeps the changes so far for good.
pub fn UndoMap.commit<K, V>(edit self) { @changes.clear() }

// Undoes the changes since the last commit.
pub fn UndoMap.roll_back<K, V>(edit self) {
  while @changes.pop() is some(change) { undo(edit @entries, change) }
}

fn undo<K: Key + Copy + Owned, V>(edit entries: Map<K, V>, take change: Change<K, V>) {
  match take change {
    :added => _ = entries.swap_remove(entries.key_at(entries.size - 1))
    :replaced(at, value) => entries.value_at(at) = value
    :removed(at, key, value) => {
      _ = entries.put(key, value)
      if at < entries.size - 1 { swap_with_last(edit entries, at) }
    }
  }
}

fn swap_with_last<K: Key + Copy + Owned, V>(edit entries: Map<K, V>, at: Size) {
  key = copy entries.key_at(at)
  value = entries.swap_remove(key) else panic("it's one of the keys")
  _ = entries.put(key, value)
}

// The terms that the claims about an UndoMap are written in. None of this runs.
part of undo_map

// The entries as they were at the last commit, in order.
pub spec fn UndoMap.committed<K, V>(self) -> [MapEntry<K, V>] {
  all_undone(@entries.entry_list(), @changes)
}

spec fn all_undone<K: Key, V>(
  entries: [MapEntry<K, V>],
  changes: [Change<K, V>],
) -> [MapEntry<K, V>] {
  decreases changes.size

  last = changes.last() else return entries
  all_undone(undone(entries, last), changes[..changes.size - 1])
}

spec fn can_undo_all<K: Key, V>(entries: [MapEntry<K, V>], changes: [Change<K, V>]) -> Bool {
  decreases changes.size

  last = changes.last() else return true
  can_undo(entries, last) and can_undo_all(undone(entries, last), changes[..changes.size - 1])
}

spec fn undone<K: Key, V>(entries: [MapEntry<K, V>], change: Change<K, V>) -> [MapEntry<K, V>] {
  if not can_undo(entries, change) { return entries }
  match change {
    :added => entries[..entries.size - 1]
    :replaced(at, value) => entries.with_item_at(at, MapEntry { key: entries[at].key, value })
    :removed(at, key, value) => {
      entry = MapEntry { key, value }
      if at == entries.size {
        entries + [entry]
      } else {
        entries.with_item_at(at, entry) + [entries[at]]
      }
    }
  }
}

spec fn can_undo<K: Key, V>(entries: [MapEntry<K, V>], change: Change<K, V>) -> Bool {
  match change {
    :added => entries.size > 0
    :replaced(at, _) => at < entries.size
    :removed(at, key, _) => at <= entries.size and every entry in entries { entry.key != key }
  }
}

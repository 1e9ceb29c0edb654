// Lists of the items that may matter, for finding who holds whom up.
//
// An item that's found not to matter is set aside until it's restored. So however often a list is
// searched, such an item is only passed over once.
import sorted { SortedSet }

pub type Shortlists<K: Key + Ordered + Copy + Owned, V: Key + Ordered + Copy + Owned> {
  listed: Map<K, SortedSet<V>> = Map(),
  set_aside: Map<V, SortedSet<K>> = Map(),  // for each item, the lists that it was taken from
}

pub fn Shortlists.new() -> Shortlists<K, V> { Shortlists {} }

// The item mustn't be on the list already, or set aside from it.
pub fn Shortlists.add(edit self, list: K, item: V) {
  _ = @listed.get_or_insert(list, SortedSet()).add(item)
}

pub fn Shortlists.remove(edit self, list: K, item: V) {
  if not unlink(edit @listed, list, item) { _ = unlink(edit @set_aside, item, list) }
}

// Puts an item back on its lists, since it may have begun to matter. Returns those lists.
pub fn Shortlists.restore(edit self, item: V) -> ignorable List<K> {
  lists = (@set_aside.swap_remove(item) else return []).keys()
  for list in lists { @add(list, item) }
  lists
}

// Returns the list's items that matter, from the highest down, and no more than `most`.
pub fn Shortlists.find(edit self, list: K, most: Int, matters: fn(V) -> Bool) -> List<V> {
  var found = List<V>(), passed = List<V>()
  items = @listed.get(list) else return found
  for item in items.iter().descending() {
    if found.size >= most { break }
    if matters(item) { found.push(item) } else { passed.push(item) }
  }

  for item in passed {
    _ = unlink(edit @listed, list, item)
    _ = @set_aside.get_or_insert(item, SortedSet()).add(list)
  }

  found
}

// Returns whether the item was in the key's set. An empty set isn't kept.
fn unlink<K: Key, V: Key + Ordered>(edit sets: Map<K, SortedSet<V>>, key: K, item: V) -> Bool {
  edit items = sets.get(key) else return false
  was_there = items.remove(item)
  if items.is_empty() { _ = sets.swap_remove(key) }
  was_there
}

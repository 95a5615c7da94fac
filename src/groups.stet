// Sets of tasks, each under a key.

import ./line { TaskId }

// A set is dropped when its last task leaves.
pub type Groups<K: Key + Plain> { sets: Map<K, Set<TaskId>> }

pub fn Groups.new() -> Groups<K> { Groups { sets: Map() } }

pub fn Groups.has_any(self, key: K) -> Bool { @sets.has(key) }

// Returns a group's tasks, in no particular order.
pub fn Groups.members(self, key: K) -> List<TaskId> { @sets.get(key)?.keys() else [] }

pub fn Groups.add(edit self, key: K, id: TaskId) { @sets.get_or_insert(key, Set()).add(id) }

pub fn Groups.remove(edit self, key: K, id: TaskId) {
  edit set = @sets.get(key) else return
  set.swap_remove(id)
  if set.is_empty() { @sets.swap_remove(key) }
}

// Sets of tasks, each under a key.

import ./task { TaskId }

// A set is dropped when its last task leaves.
pub type Groups<K: Key + Plain> { sets: Map<K, Set<TaskId>> }
  claim every _, set in @sets { set.size > 0 }

pub fn Groups.new() -> Groups<K> {
  claim every key: K {
    every id: TaskId { not result.has(key, id) }
  }

  Groups { sets: Map() }
}

pub fn Groups.has_any(self, key: K) -> Bool {
  claim result == any id: TaskId { @has(key, id) }

  @sets.has(key)
}

// Returns a group's tasks, in no particular order.
pub fn Groups.members(self, key: K) -> List<TaskId> {
  claim every id: TaskId { result.has(id) == @has(key, id) }

  @sets.get(key)?.keys() else []
}

pub fn Groups.add(edit self, key: K, id: TaskId) {
  claim every other_key: K {
    every other: TaskId {
      @has(other_key, other)
        == ((old self).has(other_key, other) or (other_key == key and other == id))
    }
  }

  @sets.get_or_insert(key, Set()).add(id)
}

pub fn Groups.remove(edit self, key: K, id: TaskId) {
  claim every other_key: K {
    every other: TaskId {
      @has(other_key, other)
        == ((old self).has(other_key, other) and not (other_key == key and other == id))
    }
  }

  edit set = @sets.get(key) else return
  set.swap_remove(id)
  if set.is_empty() { @sets.swap_remove(key) }
}

pub spec fn Groups.has(self, key: K, id: TaskId) -> Bool {
  opaque

  @sets.get(key) is some(set) and set.has(id)
}

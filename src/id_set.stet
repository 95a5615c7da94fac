// A set of tasks, with a bit for each.
//
// Ids are given out in order, so neighbors share a word. A plain Set would miss the processor's
// cache under a large backlog, and make a short task cost half as much again.

import ./task { TaskId }

// A word is dropped when its last task leaves.
pub type IdSet { words: Map<Int, u64> }

pub fn IdSet.new() -> IdSet {
  claim every id: TaskId { not result.has(id) }

  IdSet { words: Map() }
}

pub fn IdSet.has(self, id: TaskId) -> Bool {
  @words.get(word_of(id)) is some(word) and (word & bit_of(id)) != 0
}

pub fn IdSet.add(edit self, id: TaskId) {
  claim every other: TaskId { @has(other) == ((old self).has(other) or other == id) }

  @words.get_or_insert(word_of(id), 0) |= bit_of(id)
}

pub fn IdSet.remove(edit self, id: TaskId) {
  claim every other: TaskId { @has(other) == ((old self).has(other) and other != id) }

  edit word = @words.get(word_of(id)) else return
  word &= ~bit_of(id)
  if word == 0 { @words.swap_remove(word_of(id)) }
}

pub fn IdSet.clear(edit self) {
  claim every id: TaskId { not @has(id) }

  @words.clear()
}

fn word_of(id: TaskId) -> Int { Int(id).floor_div(64) }

fn bit_of(id: TaskId) -> u64 { u64(1) << Int(id).floor_mod(64) }

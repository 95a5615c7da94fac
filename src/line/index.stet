// Finds a task in line by its id. The index gives its turn, and a lane is in order of turns.

part of line

fn Line.update_index(edit self) {
  proved require every id: TaskId { @copies(id) <= 1 }

  claim identical(self, Line { ..old self, turns: @turns, indexed_to: @next_turn })

  proof ids_tell_turns(self)

  // It starts over once it's mostly of tasks that have left.
  if @turns.size > 2 * @task_count() { (@turns, @indexed_to) = (Map(), 0) }
  for lane_at, lane in @lanes {
    invariant every i, each in @lanes {
      each.is_indexed_in(@turns, if i < lane_at { @next_turn } else { @indexed_to })
    }

    for at in lane.count_before(@indexed_to)..lane.waiters.size {
      invariant every i, each in @lanes {
        each.is_indexed_in(@turns, if i < lane_at { @next_turn } else { @indexed_to })
      }

      invariant every i, waiter in lane.waiters {
        if i < at { @turns.get(waiter.id) == waiter.turn }
      }

      @turns[lane.waiters[at].id] = lane.waiters[at].turn
    }
  }

  @indexed_to = @next_turn
}

// Returns the position of a task's lane, and its position in that lane.
fn Line.position_of(self, id: TaskId) -> (Int, Int)? {
  claim if result is some((lane_at, at)) {
    0 <= lane_at < @lanes.size
      and 0 <= at < @lanes[lane_at].waiters.size
      and @lanes[lane_at].waiters[at].id == id
  }

  for lane_at, lane in @lanes {
    if lane.position_of(id, @turns) is some(at) { return (lane_at, at) }
  }

  none
}

fn Lane.position_of(self, id: TaskId, turns: Map<TaskId, Int>) -> Int? {
  claim if result is some(at) { 0 <= at < @waiters.size and @waiters[at].id == id }
  claim every at, waiter in @waiters {
    if @is_in_turn() and waiter.id == id and turns.get(id) == waiter.turn { result == at }
  }

  at = @count_before(try turns.get(id))
  if @waiters.get(at)?.id == id { at } else { none }
}

// The tasks that are ready to run, in order of urgency and then of arrival.
//
// Tasks of one kind and urgency either all fit or all don't, so they share a lane, and choosing a
// step only looks at the front of each lane, however many tasks are waiting.

part line/lanes, line/index, line/moving, line/terms, line/lemmas

import ./kinds { Kind }
import ./loans { Borrowers, movable_urgencies }
import ./task { StepStart, Task, TaskId, Urgency }

// All that the line knows about one task. Claims use it, so that they needn't speak of lanes.
pub data Place<Work: Owned> { task: Task<Work>, turn: Int, since: Int }

// A lane is dropped when its last task leaves.
pub type Line<Work: Owned> {
  pub readonly lanes: List<Lane<Work>>,
  pub readonly next_turn: Int,
  // The turn of each task that came before `indexed_to`, and of some that have left. It's only
  // brought up to date when a task has to be found, so that steps don't pay for it.
  turns: Map<TaskId, Int> = Map(),
  indexed_to: Int = 0,
}
  claim every lane in @lanes {
    every waiter in lane.waiters { waiter.turn >= 0 }
  }
  claim @next_turn >= 0
  claim every lane in @lanes { lane.waiters.size > 0 }
  claim every lane in @lanes { lane.is_in_turn_before(@next_turn) }
  claim every lane in @lanes { lane.is_counted() }
  claim @indexed_to <= @next_turn
  claim every lane in @lanes { lane.is_indexed_in(@turns, @indexed_to) }
  claim every at, lane in @lanes {
    every other in 0..at {
      @lanes[other].urgency != lane.urgency or @lanes[other].kind != lane.kind
    }
  }

pub fn Line.new() -> Line<Work> { Line { lanes: [], next_turn: 0 } }

pub fn Line.task_count(self) -> Int { @lanes.sum(lane => lane.waiters.size) }

// Puts a task behind all the others that are as urgent.
pub fn Line.push(edit self, take task: Task<Work>, frame_number: Int) {
  claim @has_added([old task], old self, frame_number)
  claim every place: Place<Work> {
    if place.turn < old @next_turn { @peers_ahead_of(place) == (old self).peers_ahead_of(place) }
  }

  claim every other: TaskId {
    @copies(other) == (old self).copies(other) + Int(other == old task.id)
  }

  (urgency, is_midway) = (task.urgency, task.is_midway)
  (waiter, kind) = into_waiter(task, turn: @next_turn, since: frame_number)
  @next_turn += 1

  match @lanes.find_where(lane => lane.urgency == urgency and lane.kind == kind) {
    some(at) => {
      @lanes[at].waiters.push_back(waiter)
      @lanes[at].midway_count += Int(is_midway)
    }
    none => {
      @lanes.push(Lane { kind, urgency, waiters: Deque.of([waiter]), midway_count: Int(is_midway) })
    }
  }
}

// Takes the task at the front of a lane. The other lanes' positions may change.
pub fn Line.pop(edit self, at: Int) -> Task<Work> {
  require 0 <= at < @lanes.size

  spec left = old @lanes[at]

  claim identical(result, left.first_place().task)
  claim @has_removed(left.first_place(), old self)
  claim every place: Place<Work> {
    @peers_ahead_of(place)
      == (old self).peers_ahead_of(place)
        - Int(left.urgency == place.task.urgency and left.first_place().turn < place.turn)
  }

  claim every other: TaskId {
    @copies(other) == (old self).copies(other) - Int(other == result.id)
  }

  Place { task, .. } = @remove(at, 0)
  task
}

fn Line.remove(edit self, lane_at: Int, at: Int) -> Place<Work> {
  require 0 <= lane_at < @lanes.size and 0 <= at < @lanes[lane_at].waiters.size

  claim identical(result, (old self).place_at(lane_at, at))
  claim @has_removed(result, old self)
  claim every place: Place<Work> {
    @peers_ahead_of(place)
      == (old self).peers_ahead_of(place)
        - Int(result.task.urgency == place.task.urgency and result.turn < place.turn)
  }

  claim every other: TaskId {
    @copies(other) == (old self).copies(other) - Int(other == result.task.id)
  }

  edit lane = @lanes[lane_at]
  place = lane.remove(at)
  if lane.waiters.is_empty() { _ = @lanes.swap_remove(lane_at) }
  place
}

// Drops the tasks that match, and returns their ids.
pub fn Line.remove_where(edit self, matches: pure fn(TaskId, Work) -> Bool) -> List<TaskId> {
  claim every id: TaskId {
    @copies(id) + result.count(each => each == id) == (old self).copies(id)
  }

  claim @next_turn == old @next_turn
  claim every place: Place<Work> { @peers_ahead_of(place) <= (old self).peers_ahead_of(place) }
  claim every place: Place<Work> {
    @has(place) == ((old self).has(place) and not matches(place.task.id, place.task.work))
  }

  var removed = List<TaskId>()
  for edit lane in @lanes { removed.append(lane.remove_where(matches)) }
  @lanes.retain(lane => not lane.waiters.is_empty())
  removed
}

// Returns the position of the lane whose front task is first in line, among those that qualify.
pub fn Line.first_where(self, qualifies: fn(Int, Lane<Work>) -> Bool) -> Int? {
  claim if result is some(at) { 0 <= at < @lanes.size and qualifies(at, @lanes[at]) }
  claim every other_at, other in @lanes {
    if qualifies(other_at, other) { result is some(at) and not other.is_ahead_of(@lanes[at]) }
  }

  var first: Int? = none
  for at, lane in @lanes {
    // No lane so far that qualifies is ahead of the one that's been picked.
    invariant every i in 0..at {
      if qualifies(i, @lanes[i]) {
        first is some(best) and not @lanes[i].is_ahead_of(@lanes[best])
      }
    }

    if first is some(best) and not lane.is_ahead_of(@lanes[best]) { continue }
    if qualifies(at, lane) { first = at }
  }

  first
}

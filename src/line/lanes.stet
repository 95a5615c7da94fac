// A lane, which has the tasks in line of one kind and urgency, in the order that they arrived.

part of line

pub data Lane<Work: Owned> {
  kind: Kind,
  urgency: Urgency,
  waiters: Deque<Waiter<Work>>,
  // A midway task needn't be at the front, and this saves looking for one.
  midway_count: Int,
}

// A task as it's kept in a lane. This repeats `Task`'s fields, and doesn't hold one, for speed: the
// lane has the kind and the urgency, so a backlog needs no copy of a kind's name for each task, and
// there's less to shift when a gap is closed. Only the next two functions convert between them.
pub data Waiter<Work: Owned> {
  id: TaskId,
  // Each arrival gets a higher turn than the one before.
  turn: Int,
  // The number of the last frame that had begun when it arrived.
  since: Int,
  own_urgency: Urgency,
  last_step: StepStart?,
  is_midway: Bool,
  waits_lost: u8,
  work: Work,
}

// Returns what a lane keeps of a task, and the task's kind.
fn into_waiter<Work: Owned>(take task: Task<Work>, turn: Int, since: Int) -> (Waiter<Work>, Kind) {
  Task { id, kind, own_urgency, last_step, is_midway, waits_lost, work, .. } = take task
  (Waiter { id, turn, since, own_urgency, last_step, is_midway, waits_lost, work }, kind)
}

fn Waiter.into_place(take self, take kind: Kind, urgency: Urgency) -> Place<Work> {
  Waiter { id, turn, since, own_urgency, last_step, is_midway, waits_lost, work } = take self
  Place {
    task: Task { id, kind, urgency, own_urgency, last_step, is_midway, waits_lost, work },
    turn,
    since,
  }
}

pub fn Lane.front(self) -> read Waiter<Work> { @waiters[0] }

pub fn Lane.is_ahead_of(self, other: Lane<Work>) -> Bool {
  if @urgency != other.urgency { return @urgency.is_above(other.urgency) }
  @front().turn < other.front().turn
}

// Returns how many of this lane's tasks are ahead of the front task of another.
pub fn Lane.count_ahead_of(self, other: Lane<Work>) -> Int {
  claim if @is_in_turn() and other.waiters.size > 0 {
    result == @tasks_ahead_of(other.first_place())
  }

  if not @is_ahead_of(other) { return 0 }
  if @urgency != other.urgency { return @waiters.size }
  @count_before(other.front().turn)
}

// Returns how many of this lane's tasks have earlier turns.
fn Lane.count_before(self, turn: Int) -> Int {
  claim 0 <= result <= @waiters.size
  claim if @is_in_turn() {
    every at, waiter in @waiters { (waiter.turn < turn) == (at < result) }
  }

  // A lane is in order of turns, so this is a binary search.
  var low = 0, high = @waiters.size
  while low < high {
    invariant if @is_in_turn() {
      every at, waiter in @waiters {
        if waiter.turn < turn { at < high } else { at >= low }
      }
    }

    middle = low + (high - low) / 2
    if @waiters[middle].turn < turn { low = middle + 1 } else { high = middle }
  }

  low
}

fn Lane.remove(edit self, at: Int) -> Place<Work> {
  require 0 <= at < @waiters.size

  claim @is_part_of(old self)
  claim identical(@waiters.items(), (old @waiters).items().without(at))
  claim identical(result, @place_of((old @waiters).items()[at]))

  waiter = @waiters.remove(at)
  @midway_count -= Int(waiter.is_midway)
  waiter.into_place(@kind, @urgency)
}

fn Lane.remove_where(edit self, matches: pure fn(TaskId, Work) -> Bool) -> List<TaskId> {
  claim @is_part_of(old self)
  claim every id: TaskId {
    @copies(id) + result.count(each => each == id) == (old self).copies(id)
  }

  claim every place: Place<Work> {
    @has(place) == ((old self).has(place) and not matches(place.task.id, place.task.work))
  }

  removed = @extract_where(waiter => matches(waiter.id, waiter.work))

  removed.map(waiter => waiter.id)
}

// Takes out the tasks that match, in one pass.
fn Lane.extract_where(edit self, matches: pure fn(Waiter<Work>) -> Bool) -> List<Waiter<Work>> {
  spec all = (old @waiters).items()

  claim @is_part_of(old self)
  claim identical(@waiters.items(), all.filter(waiter => not matches(waiter)))
  claim identical(result, all.filter(waiter => matches(waiter)))
  claim every id: TaskId {
    @copies(id) + result.count(waiter => waiter.id == id) == (old self).copies(id)
  }

  var taken = List<Waiter<Work>>()
  for at in 0..@waiters.size {
    invariant identical(@waiters.items(), all[at..] + all[..at].filter(each => not matches(each)))
    invariant identical(taken, all[..at].filter(each => matches(each)))
    invariant every id: TaskId {
      @copies(id) + taken.count(each => each.id == id) == (old self).copies(id)
    }

    invariant @waiters.items().count(each => each.is_midway) + taken.count(each => each.is_midway)
      == all.count(each => each.is_midway)

    waiter = @waiters.pop_front() else panic("there's a task for each pass")
    if matches(waiter) { taken.push(waiter) } else { @waiters.push_back(waiter) }
  }

  @midway_count -= taken.count(waiter => waiter.is_midway)
  proof filtering_keeps_the_rest(old self, self, each => not matches(each))
  taken
}

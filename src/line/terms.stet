// The claims about the line are written in these terms, which are never built.

part of line

pub spec fn Line.has(self, place: Place<Work>) -> Bool {
  opaque

  claim if result { place.turn < @next_turn }

  any lane in @lanes { lane.has(place) }
}

spec fn Lane.has(self, place: Place<Work>) -> Bool {
  any waiter in @waiters { identical(place, @place_of(waiter)) }
}

pub spec fn Lane.first_place(self) -> Place<Work> {
  require @waiters.size > 0

  @place_of(@waiters.items()[0])
}

spec fn Lane.place_of(self, waiter: Waiter<Work>) -> Place<Work> {
  Waiter { id, turn, since, own_urgency, last_step, is_midway, waits_lost, work } = waiter
  task = Task {
    id,
    kind: @kind,
    urgency: @urgency,
    own_urgency,
    last_step,
    is_midway,
    waits_lost,
    work,
  }

  Place { task, turn, since }
}

spec fn Line.place_at(self, lane_at: Int, at: Int) -> Place<Work> {
  require 0 <= lane_at < @lanes.size and 0 <= at < @lanes[lane_at].waiters.size

  @lanes[lane_at].place_of(@lanes[lane_at].waiters.items()[at])
}

pub spec fn Place.with_own(self, own_urgency: Urgency) -> Place<Work> {
  Place { ..self, task: Task { ..@task, own_urgency } }
}

// This task as it goes to the back of another urgency's line.
pub spec fn Place.as_moved(self, urgency: Urgency, frame_number: Int) -> Task<Work> {
  if @since >= frame_number or @task.waits_lost >= 100 { return Task { ..@task, urgency } }
  Task { ..@task, urgency, waits_lost: @task.waits_lost + 1 }
}

// Where this task is once its own urgency has been set, if it's lent that much.
pub spec fn Place.as_set(
  self,
  own_urgency: Urgency,
  lent: Urgency,
  next_turn: Int,
  frame_number: Int,
) -> Place<Work> {
  if own_urgency == @task.own_urgency { return self }
  urgency = if Int(lent) < Int(own_urgency) { lent } else { own_urgency }
  is_kept_up = @task.waits_lost >= 100 and Int(urgency) > Int(@task.urgency)
  if urgency == @task.urgency or is_kept_up { return @with_own(own_urgency) }
  task = @with_own(own_urgency).as_moved(urgency, frame_number)
  Place { task, turn: next_turn, since: frame_number }
}

// The most times that this task's wait can start again before its next step. Once it can't be moved
// down, it can only be raised twice.
pub spec fn Place.restarts_left(self) -> Int {
  if @task.waits_lost < 100 { 102 - Int(@task.waits_lost) } else { Int(@task.urgency) }
}

pub spec fn Place.is_ahead_of(self, other: Place<Work>) -> Bool {
  if @task.urgency == other.task.urgency { return @turn < other.turn }
  @task.urgency == :high or other.task.urgency == :low
}

// Whether this task has a loan that points away from its urgency.
spec fn Place.is_reached_by(self, borrowers: Borrowers) -> Bool {
  borrowers.get(@task.id) is some(loan) and loan.can_move(@task.urgency)
}

pub spec fn Place.falls_if_lent(self, lent: Urgency) -> Bool {
  @task.urgency.is_above(@task.own_urgency)
    and @task.urgency.is_above(lent)
    and @task.waits_lost < 100
}

pub spec fn Place.is_moved_by(self, borrowers: Borrowers) -> Bool {
  loan = borrowers.get(@task.id) else return false
  if loan.is_lessened { @falls_if_lent(loan.urgency) } else { loan.urgency.is_above(@task.urgency) }
}

pub spec fn Place.as_moved_by(self, borrowers: Borrowers, frame_number: Int) -> Task<Work> {
  @as_moved(@task.own_urgency.at_least(borrowers.get(@task.id)?.urgency else :low), frame_number)
}

// Whether this line is `before` with these tasks behind it, in order, and waiting since this frame.
pub spec fn Line.has_added(
  self,
  tasks: [Task<Work>],
  before: Line<Work>,
  frame_number: Int,
) -> Bool {
  @next_turn == before.next_turn + tasks.size and every place: Place<Work> {
    @has(place)
      == if tasks.get(place.turn - before.next_turn) is some(task) {
        identical(place.task, task) and place.since == frame_number
      } else {
        before.has(place)
      }
  }
}

// Whether this line is `before` without one of its places.
pub spec fn Line.has_removed(self, removed: Place<Work>, before: Line<Work>) -> Bool {
  @next_turn == before.next_turn and before.has(removed) and every place: Place<Work> {
    @has(place) == (before.has(place) and not identical(place, removed))
  }
}

// Whether this line is `before` with another place for one of its own.
pub spec fn Line.has_replaced(
  self,
  former: Place<Work>,
  latter: Place<Work>,
  before: Line<Work>,
) -> Bool {
  before.has(former) and every place: Place<Work> {
    @has(place)
      == (identical(place, latter) or (before.has(place) and not identical(place, former)))
  }
}

// Whether no two tasks share a turn, an earlier turn never has a shorter wait, and no wait starts
// after this frame.
pub spec fn Line.is_in_order_at(self, frame_number: Int) -> Bool {
  every place: Place<Work> {
    if @has(place) {
      place.since <= frame_number and every other: Place<Work> {
        if @has(other) and other.turn <= place.turn {
          other.since <= place.since and (other.turn < place.turn or identical(other, place))
        }
      }
    }
  }
}

// How many equally urgent tasks have earlier turns.
pub spec fn Line.peers_ahead_of(self, place: Place<Work>) -> Int {
  opaque

  claim result >= 0

  @lanes.sum(lane => lane.peers_ahead_of(place))
}

spec fn Lane.peers_ahead_of(self, place: Place<Work>) -> Int {
  if @urgency != place.task.urgency { return 0 }
  @waiters.items().count(waiter => waiter.turn < place.turn)
}

// How many times a task is in line.
pub spec fn Line.copies(self, id: TaskId) -> Int {
  claim result >= 0

  @lanes.sum(lane => lane.copies(id))
}

spec fn Lane.copies(self, id: TaskId) -> Int { @waiters.items().count(waiter => waiter.id == id) }

pub spec fn Lane.tasks_ahead_of(self, place: Place<Work>) -> Int {
  @waiters.items().count(waiter => @place_of(waiter).is_ahead_of(place))
}

// Whether this lane is `before` with none or some of its tasks taken out.
spec fn Lane.is_part_of(self, before: Lane<Work>) -> Bool {
  @kind == before.kind
    and @urgency == before.urgency
    and (if before.is_counted() { @is_counted() } else { true })
    and (if before.is_in_turn() { @is_in_turn() } else { true })
    and (every waiter in @waiters {
      any other in before.waiters { identical(other, waiter) }
    })
    and every place: Place<Work> { @peers_ahead_of(place) <= before.peers_ahead_of(place) }
}

spec fn Lane.is_indexed_in(self, turns: Map<TaskId, Int>, indexed_to: Int) -> Bool {
  every waiter in @waiters {
    if waiter.turn < indexed_to { turns.get(waiter.id) == waiter.turn }
  }
}

spec fn Lane.is_counted(self) -> Bool {
  @midway_count == @waiters.items().count(waiter => waiter.is_midway)
}

spec fn Lane.is_in_turn(self) -> Bool {
  spec waiters = @waiters.items()
  every i in 0..waiters.size {
    every j in 0..i { waiters[j].turn < waiters[i].turn }
  }
}

spec fn Lane.is_in_turn_before(self, next_turn: Int) -> Bool {
  @is_in_turn() and every waiter in @waiters { waiter.turn < next_turn }
}

// Moves tasks whose urgencies change. A moved task goes to the back, and its wait starts again.

part of line

// A pass over a lane costs about as much as moving each of its tasks this many times.
const moves_per_pass = 4

// Moving a task starts its wait again, so one that kept moving would never be overdue. Once it has
// lost this many waits with no step between, it isn't moved down until it has had one.
const max_waits_lost = 100

// Sets the own urgency of a task that's in line. If that and what's lent to it now come to another
// urgency than it has, it moves to the back of that one's line.
pub fn Line.set_own_urgency(
  edit self,
  id: TaskId,
  own_urgency: Urgency,
  lent: Urgency,
  frame_number: Int,
) {
  proved require @copies(id) > 0 and every other: TaskId { @copies(other) <= 1 }
  proved require @is_in_order_at(frame_number)

  claim every other: TaskId { @copies(other) == (old self).copies(other) }
  claim @next_turn >= old @next_turn and @is_in_order_at(frame_number)
  claim every place: Place<Work> {
    if place.turn < old @next_turn { @peers_ahead_of(place) <= (old self).peers_ahead_of(place) }
  }

  claim any former: Place<Work> {
    former.task.id == id
      and @has_replaced(
        former,
        former.as_set(own_urgency, lent, old @next_turn, frame_number),
        old self,
      )
  }

  @update_index()
  (lane_at, at) = @position_of(id) else panic("the task is in line")
  spec former = @place_at(lane_at, at)
  prove (old self).has(former) and former.task.id == id
  if @lanes[lane_at].waiters[at].own_urgency == own_urgency { return }
  @set_in_place(lane_at, at, own_urgency)

  if @lanes[lane_at].urgency_for(at, lent) == @lanes[lane_at].urgency { return }
  place = @remove(lane_at, at)
  @put_back(place, lent, frame_number)
}

// Moves those of these tasks that are in line, if their loans raise them or let them fall.
pub fn Line.move_borrowers(edit self, take borrowers: Borrowers, frame_number: Int) {
  proved require @is_in_order_at(frame_number) and every id: TaskId { @copies(id) <= 1 }

  claim every id: TaskId { @copies(id) == (old self).copies(id) }
  claim @next_turn >= old @next_turn and @is_in_order_at(frame_number)
  claim if (old borrowers).is_empty() { identical(self, old self) }
  claim every place: Place<Work> {
    if (old self).has(place) { @peers_ahead_of(place) <= (old self).peers_ahead_of(place) }
  }

  // The others keep their places, and a moved task keeps all but its urgency, turn and wait.
  claim every place: Place<Work> {
    if place.turn < old @next_turn {
      @has(place) == ((old self).has(place) and not place.is_moved_by(old borrowers))
    } else if @has(place) {
      place.since == frame_number and any former: Place<Work> {
        (old self).has(former)
          and former.is_moved_by(old borrowers)
          and identical(place.task, former.as_moved_by(old borrowers, frame_number))
      }
    }
  }

  if borrowers.is_empty() { return }

  // Only the lanes that some loan can move a task from are searched, and if there are none, the
  // line needn't be indexed.
  is_movable = movable_urgencies(borrowers)
  if not @lanes.any(lane => is_movable[Int(lane.urgency)]) { return }
  @update_index()
  @drop_idle_loans(edit borrowers, frame_number)
  moved = @take_out(borrowers, is_movable)
  spec all_moved = moved
  spec before = self
  prove every place in all_moved { (old self).has(place) and place.is_moved_by(old borrowers) }
  for at, place in take moved {
    invariant @has_added(
      all_moved[..at].map(each => each.as_moved_by(old borrowers, frame_number)),
      before,
      frame_number,
    )
    invariant every id: TaskId {
      @copies(id) == before.copies(id) + all_moved[..at].count(each => each.task.id == id)
    }

    lent = borrowers[place.task.id].urgency
    @put_back(place, lent, frame_number)
  }
}

// Every move ends here. A task that has been taken out of line goes to the back, with the higher of
// its own urgency and what's lent to it.
fn Line.put_back(edit self, take place: Place<Work>, lent: Urgency, frame_number: Int) {
  var task = take place.task
  task.urgency = task.own_urgency.at_least(lent)
  if place.since < frame_number and task.waits_lost < max_waits_lost { task.waits_lost += 1 }
  @push(task, frame_number)
}

// Returns the urgency that the task at this position should have, if it's lent that much.
fn Lane.urgency_for(self, at: Int, lent: Urgency) -> Urgency {
  require 0 <= at < @waiters.size

  urgency = @waiters[at].own_urgency.at_least(lent)
  if @waiters[at].waits_lost >= max_waits_lost { urgency.at_least(@urgency) } else { urgency }
}

// Leaves out the lessened loans that don't make their tasks fall. A task's lane is enough to tell
// whether a loan raises it, but whether it falls depends on the task.
fn Line.drop_idle_loans(self, edit borrowers: Borrowers, frame_number: Int) {
  proved require @indexed_to == @next_turn and @is_in_order_at(frame_number)
  proved require every id: TaskId { @copies(id) <= 1 }

  claim every id: TaskId {
    not borrowers.has(id) or borrowers.get(id) == (old borrowers).get(id)
  }

  claim every place: Place<Work> {
    if @has(place) {
      place.is_reached_by(borrowers) == place.is_moved_by(old borrowers)
    }
  }

  proof ids_tell_places(self, frame_number)
  proof counted_tasks_have_places(self)
  borrowers.retain((id, loan) => not loan.is_lessened or @would_fall(id, loan.urgency))
  prove every id: TaskId {
    borrowers.get(id)
      == if (old borrowers).get(id) is some(loan)
          and (not loan.is_lessened or @would_fall(id, loan.urgency)) {
            some(loan)
          } else {
            none
          }
  }

  prove every place: Place<Work> {
    every lent: Urgency {
      if @has(place) {
        @would_fall(place.task.id, lent) == place.falls_if_lent(lent)
      }
    }
  }
}

fn Line.would_fall(self, id: TaskId, lent: Urgency) -> Bool {
  claim if result {
    any place: Place<Work> {
      @has(place) and place.task.id == id and place.falls_if_lent(lent)
    }
  }

  claim if not result and @indexed_to == @next_turn and @copies(id) > 0 {
    any place: Place<Work> {
      @has(place) and place.task.id == id and not place.falls_if_lent(lent)
    }
  }

  (lane_at, at) = @position_of(id) else return false
  prove @has(@place_at(lane_at, at))
  lane = @lanes[lane_at]
  lane.urgency.is_above(lane.urgency_for(at, lent))
}

fn Line.set_in_place(edit self, lane_at: Int, at: Int, own_urgency: Urgency) {
  require 0 <= lane_at < @lanes.size and 0 <= at < @lanes[lane_at].waiters.size

  spec former = (old self).place_at(lane_at, at)

  claim @next_turn == old @next_turn and @lanes.size == old @lanes.size
  claim @lanes[lane_at].waiters.size == (old @lanes)[lane_at].waiters.size
  claim identical(@place_at(lane_at, at), former.with_own(own_urgency))
  claim @has_replaced(former, former.with_own(own_urgency), old self)
  claim every other: TaskId { @copies(other) == (old self).copies(other) }
  claim every place: Place<Work> { @peers_ahead_of(place) == (old self).peers_ahead_of(place) }

  @lanes[lane_at].waiters[at].own_urgency = own_urgency
}

// Takes out those of these tasks whose loans can move them, in the order that they stood.
fn Line.take_out(edit self, borrowers: Borrowers, is_movable: [Bool; 3]) -> List<Place<Work>> {
  proved require @indexed_to == @next_turn
  proved require every place: Place<Work> {
    if place.is_reached_by(borrowers) { is_movable[Int(place.task.urgency)] }
  }

  claim @next_turn == old @next_turn
  claim every id: TaskId {
    @copies(id) + result.count(place => place.task.id == id) == (old self).copies(id)
  }

  claim every place: Place<Work> { @peers_ahead_of(place) <= (old self).peers_ahead_of(place) }
  claim every place: Place<Work> {
    @has(place) == ((old self).has(place) and not place.is_reached_by(borrowers))
  }

  claim every place in result { (old self).has(place) and place.is_reached_by(borrowers) }

  claim every j in 0..result.size {
    every i in 0..j { not result[j].is_ahead_of(result[i]) }
  }

  var taken = List<Place<Work>>()
  for at, edit lane in @lanes {
    invariant every i, each in @lanes {
      every place: Place<Work> {
        each.has(place)
          == ((old @lanes)[i].has(place) and not (i < at and place.is_reached_by(borrowers)))
      }
    }

    invariant every place in taken { (old self).has(place) and place.is_reached_by(borrowers) }

    invariant every place: Place<Work> {
      @lanes.sum(each => each.peers_ahead_of(place))
        <= (old @lanes).sum(each => each.peers_ahead_of(place))
    }

    spec before = lane
    prove every place: Place<Work> {
      if before.has(place) {
        (old self).has(place) and place.task.urgency == before.urgency
      }
    }

    if is_movable[Int(lane.urgency)] { taken.append(lane.take_out(borrowers, @turns)) }
  }

  @lanes.retain(lane => not lane.waiters.is_empty())
  taken.sort_by(place => (Int(place.task.urgency), place.turn))
  taken
}

// The same, for one lane. Closing a gap moves the tasks between it and the nearer end, so for many
// tasks far from the ends, one pass over the lane is quicker.
fn Lane.take_out(edit self, borrowers: Borrowers, turns: Map<TaskId, Int>) -> List<Place<Work>> {
  proved require @is_in_turn() and every waiter in @waiters { turns.get(waiter.id) == waiter.turn }

  claim @is_part_of(old self)
  claim every id: TaskId {
    @copies(id) + result.count(place => place.task.id == id) == (old self).copies(id)
  }

  claim every place: Place<Work> {
    @has(place) == ((old self).has(place) and not place.is_reached_by(borrowers))
  }

  claim every place in result { (old self).has(place) and place.is_reached_by(borrowers) }

  urgency = @urgency
  positions = borrowers.filter_map((id, loan) => {
    if loan.can_move(urgency) { @position_of(id, turns) } else { none }
  })

  if positions.is_empty() { return [] }
  if positions.sum(at => min(at, @waiters.size - at)) > moves_per_pass * @waiters.size {
    var extracted = List<Place<Work>>()
    waiters =
      @extract_where(waiter => borrowers.get(waiter.id) is some(loan) and loan.can_move(urgency))
    spec all = waiters
    for at, waiter in take waiters {
      invariant identical(extracted, all[..at].map(each => @place_of(each)))

      extracted.push(waiter.into_place(@kind, @urgency))
    }

    return extracted
  }

  var taken = List<Place<Work>>()
  for id, loan in borrowers {
    invariant @is_part_of(old self) and @is_in_turn()
    invariant every other: TaskId {
      @copies(other) + taken.count(place => place.task.id == other) == (old self).copies(other)
    }

    invariant every place: Place<Work> {
      @has(place)
        == ((old self).has(place)
          and (not place.is_reached_by(borrowers) or _rest.has(place.task.id)))
    }

    invariant every place in taken { (old self).has(place) and place.is_reached_by(borrowers) }

    if loan.can_move(urgency) and @position_of(id, turns) is some(at) { taken.push(@remove(at)) }
  }

  taken
}

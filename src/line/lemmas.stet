// Lemmas about the line, which tie its lanes and its counts of ids to the claims about places.

part of line

// Ties the claims that count ids to those about places.
pub proof fn counted_tasks_have_places<Work: Owned>(line: Line<Work>) {
  claim every place: Place<Work> {
    if line.has(place) { line.copies(place.task.id) > 0 }
  }

  claim every id: TaskId {
    if line.copies(id) > 0 {
      any place: Place<Work> { line.has(place) and place.task.id == id }
    }
  }

  prove every lane in line.lanes {
    every waiter in lane.waiters { line.has(lane.place_of(waiter)) }
  }
}

proof fn filtering_keeps_the_rest<Work: Owned>(
  before: Lane<Work>,
  lane: Lane<Work>,
  keeps: fn(Waiter<Work>) -> Bool,
) {
  require lane.kind == before.kind and lane.urgency == before.urgency
  require identical(lane.waiters.items(), before.waiters.items().filter(keeps))
  require if before.is_counted() { lane.is_counted() }

  claim lane.is_part_of(before)
}

// If no task is in line twice, each id has just one turn.
proof fn ids_tell_turns<Work: Owned>(line: Line<Work>) {
  require every id: TaskId { line.copies(id) <= 1 }

  claim every lane in line.lanes {
    every other_lane in line.lanes {
      every waiter in lane.waiters {
        every other in other_lane.waiters {
          if waiter.id == other.id { waiter.turn == other.turn }
        }
      }
    }
  }

  prove every i, lane in line.lanes {
    every j, other_lane in line.lanes {
      every id: TaskId {
        if i != j { lane.copies(id) + other_lane.copies(id) <= line.copies(id) }
      }
    }
  }

  prove every lane in line.lanes {
    every id: TaskId { lane.copies(id) <= 1 }
  }

  prove every lane in line.lanes {
    every waiter in lane.waiters { lane.copies(waiter.id) > 0 }
  }
}

// Ties each lane's count of midway tasks to the claims about places.
pub proof fn midway_tasks_are_counted<Work: Owned>(line: Line<Work>) {
  claim every lane in line.lanes {
    if lane.midway_count > 0 {
      any place: Place<Work> { line.has(place) and place.task.is_midway and lane.has(place) }
    }
  }

  prove every lane in line.lanes {
    every waiter in lane.waiters { line.has(lane.place_of(waiter)) }
  }
}

// This is why a choice need only look at the front of each lane.
pub proof fn fronts_stand_for_all<Work: Owned>(line: Line<Work>) {
  claim every lane in line.lanes { line.has(lane.first_place()) }
  claim every place: Place<Work> {
    if line.has(place) {
      any lane in line.lanes {
        lane.kind == place.task.kind
          and lane.urgency == place.task.urgency
          and lane.first_place().turn <= place.turn
      }
    }
  }
}

// If no task is in line twice, each id has just one place.
pub proof fn ids_tell_places<Work: Owned>(line: Line<Work>, frame_number: Int) {
  require line.is_in_order_at(frame_number) and every id: TaskId { line.copies(id) <= 1 }

  claim every place: Place<Work> {
    every other: Place<Work> {
      if line.has(place) and line.has(other) and place.task.id == other.task.id {
        identical(place, other)
      }
    }
  }

  ids_tell_turns(line)
}

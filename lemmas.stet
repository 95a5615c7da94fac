// The lemmas that the proofs in interframe.stet and proved.stet use.

part of interframe

internal proof fn tasks_in_line_have_places<Work: Owned>(queue: Queue<Work>) {
  claim every id: TaskId {
    (queue.has(id)
        and not queue.is_held(id)
        and not queue.is_running(id)
        and not queue.is_blocked(id))
      == any place: Place<Work> { queue.is_waiting(place) and place.task.id == id }
  }

  counted_tasks_have_places(queue.line)
}

internal proof fn tasks_in_line_have_one_place<Work: Owned>(queue: Queue<Work>) {
  claim every place: Place<Work> {
    every other: Place<Work> {
      if queue.is_waiting(place) and queue.is_waiting(other) and place.task.id == other.task.id {
        identical(place, other)
      }
    }
  }

  ids_tell_places(queue.line, queue.frames_begun)
}

// Ties the claims about the place that a task now has to those about the one that it had.
internal proof fn places_are_kept<Work: Owned>(
  queue: Queue<Work>,
  before: Queue<Work>,
  place: Place<Work>,
) {
  claim queue.peers_ahead_of(queue.as_now(place)) == queue.peers_ahead_of(place)
  claim queue.peers_ahead_of(before.as_now(place)) == queue.peers_ahead_of(place)
  claim before.peers_ahead_of(queue.as_now(place)) == before.peers_ahead_of(place)
  claim before.peers_ahead_of(before.as_now(place)) == before.peers_ahead_of(place)
  claim if before.is_still_at(queue.as_now(place)) { before.is_still_at(place) }
}

// Ties what the waits claim of their borrowers to what the line claims of moving them.
proof fn borrowers_are_those_that_move<Work: Owned>(
  before: Queue<Work>,
  waits: Waits<Work>,
  borrowers: Borrowers,
  urgency: Urgency,
) {
  require waits.has_lent_more(borrowers, urgency, before.waits)
    or waits.has_lent_less(borrowers, before.waits)
  require every id: TaskId {
    if before.line.copies(id) > 0 { not waits.is_blocked(id) }
  }

  claim every place: Place<Work> {
    if before.is_waiting(place) {
      due = waits.urgency_for(place.task)
      rises = waits.lent_to(place.task.id).is_above(place.task.urgency)
      falls = before.waits.lent_to(place.task.id).is_above(waits.lent_to(place.task.id))
        and place.task.urgency.is_above(due)
        and place.task.waits_lost < 100
      place.is_moved_by(borrowers) == (rises or falls)
        and (not rises or due == urgency)
        and if rises or falls {
          place.as_moved_by(borrowers, before.frames_begun).urgency == due
        } else {
          not due.is_above(place.task.urgency)
        }
    }
  }

  counted_tasks_have_places(before.line)
}

// Wherever a task is, the urgency that it was last given is the own urgency that it has there. This
// is why `set_urgency` changes nothing if it's given that one again.
proof fn a_task_has_one_own_urgency<Work: Owned>(queue: Queue<Work>, id: TaskId, urgency: Urgency) {
  claim every place: Place<Work> {
    if queue.is_waiting(place) { queue.line.copies(place.task.id) > 0 }
  }

  claim every place: Place<Work> {
    if queue.was_last_given(id, urgency) and queue.is_waiting(place) and place.task.id == id {
      place.task.own_urgency == urgency
    }
  }

  claim if queue.is_blocked(id) and queue.was_last_given(id, urgency) {
    queue.own_urgency_of(id) == urgency
  }

  ids_tell_places(queue.line, queue.frames_begun)
}

// Only tasks that were blocked join the line or the held work when others are freed, and work for
// the next frame is held. This is why freeing them disturbs no other task's turn or wait.
proof fn only_blocked_tasks_are_freed<Work: Owned>(
  freed: List<Blocked<Work>>,
  line: Line<Work>,
  held: Held<Work>,
  waits: Waits<Work>,
  before: Queue<Work>,
) {
  spec frame_number = before.frames_begun

  require waits.has_freed(freed, before.waits)
  require line.has_added(waits.joining_in(frame_number, freed), before.line, frame_number)
  require identical(held.tasks, before.held.tasks + held_in(frame_number, freed))
  require every each in freed {
    if each.first_frame > frame_number { held.copies(each.task.id) > 0 }
  }

  claim every place: Place<Work> {
    if line.has(place) { before.is_waiting(place) or before.is_blocked(place.task.id) }
  }

  claim every task in held.tasks {
    before.is_blocked(task.id) or any other in before.held.tasks { identical(other, task) }
  }

  claim every id: TaskId {
    if before.is_for_next_frame(id) {
      held.copies(id) > 0
        or (waits.as_added(id) is some(blocked) and blocked.first_frame > frame_number)
    }
  }

  prove every task in held_in(frame_number, freed) { before.is_blocked(task.id) }
  prove every task in waits.joining_in(frame_number, freed) { before.is_blocked(task.id) }
  prove every id: TaskId {
    if before.is_blocked(id) and not waits.is_blocked(id) {
      any each in freed { each.task.id == id }
    }
  }
}

// If no task has joined the line with an earlier turn, or gone ahead of another, then none has lost
// ground, even if its own urgency has been set. The laws on starvation need this of `set_urgency`.
proof fn no_ground_is_lost<Work: Owned>(queue: Queue<Work>, before: Queue<Work>) {
  require queue.has_set_no_task_back(before)
  require every place: Place<Work> {
    if queue.is_waiting(place) and place.turn < before.next_turn() { before.is_still_at(place) }
  }

  claim every place: Place<Work> {
    if queue.is_still_at(place) and place.turn < before.next_turn() {
      before.is_still_at(place) and queue.peers_ahead_of(place) <= before.peers_ahead_of(place)
    }
  }
}

internal proof fn urgency_is_lent_down_a_chain<Work: Owned>(queue: Queue<Work>, chain: [TaskId]) {
  require chain.size >= 2 and queue.has_chain(chain)

  claim queue.own_urgency_of(chain[0]) is some(urgency)
    and not urgency.is_above(queue.waits.lent_to(chain[chain.size - 1]))

  if chain.size > 2 { urgency_is_lent_down_a_chain(queue, chain[..chain.size - 1]) }
}

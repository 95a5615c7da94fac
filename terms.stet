// The claims in interframe.stet and proved.stet are written in these terms, which are never built.

part of interframe

spec fn Queue.copies(self, id: TaskId) -> Int {
  @line.copies(id) + @held.copies(id) + Int(@is_running(id)) + Int(@waits.is_blocked(id))
}

pub spec fn Queue.has(self, id: TaskId) -> Bool { @copies(id) > 0 }

internal spec fn Queue.is_waiting(self, place: Place<Work>) -> Bool { @line.has(place) }

// Whether this task is in that place, even if its own urgency has since been set without moving it.
internal spec fn Queue.is_still_at(self, place: Place<Work>) -> Bool { @is_waiting(@as_now(place)) }

// That place, with the own urgency that its task now has.
internal spec fn Queue.as_now(self, place: Place<Work>) -> Place<Work> {
  opaque

  claim identical(result, place.with_own(result.task.own_urgency))
  claim every own: Urgency {
    if @is_waiting(place.with_own(own)) { identical(result, place.with_own(own)) }
  }

  claim if @is_waiting(place) { identical(result, place) }

  if @is_waiting(place.with_own(:high)) { return place.with_own(:high) }
  if @is_waiting(place.with_own(:normal)) { place.with_own(:normal) } else { place.with_own(:low) }
}

pub spec fn Queue.is_held(self, id: TaskId) -> Bool { @held.copies(id) > 0 }

pub spec fn Queue.is_running(self, id: TaskId) -> Bool { @running?.task == id }

pub spec fn Queue.is_blocked(self, id: TaskId) -> Bool { @waits.is_blocked(id) }

// Whether `waiter` named `other`, and is still waiting for it.
pub spec fn Queue.waits_for(self, waiter: TaskId, other: TaskId) -> Bool {
  @waits.waits_for(waiter, other)
}

// Whether this task is held, or would be if it were freed now.
internal spec fn Queue.is_for_next_frame(self, id: TaskId) -> Bool {
  @is_held(id)
    or (@frame is not none
      and @waits.as_added(id) is some(blocked)
      and blocked.first_frame > @frames_begun)
}

// The urgency that a blocked task was added with or last set to.
internal spec fn Queue.own_urgency_of(self, id: TaskId) -> Urgency? {
  @waits.as_added(id)?.task.own_urgency
}

internal spec fn Queue.running_kind(self) -> Kind? { @running?.kind }

internal spec fn Queue.running_urgency(self) -> Urgency? { @running?.urgency }

internal spec fn Queue.is_running_overdue(self) -> Bool {
  @running is not none and @overdue.stage == :given
}

internal spec fn Queue.last_served(self) -> Urgency { @overdue.last_served }

internal spec fn Queue.frame_number(self) -> Int { @frames_begun }

internal spec fn Queue.next_turn(self) -> Int { @line.next_turn }

// Whether a task, wherever it is now, comes after this turn, and has had a step since it was given.
internal spec fn Queue.is_behind(self, id: TaskId, turn: Int) -> Bool {
  opaque

  Int(id) < @tasks_added
    and not @is_blocked(id)
    and (if @running is some(ran) and ran.task == id { ran.start.next_turn > turn } else { true })
    and (every task in @held.tasks {
      if task.id == id { task.has_run_since(turn) }
    })
    and every place: Place<Work> {
      if @is_waiting(place) and place.task.id == id {
        place.turn > turn and place.task.has_run_since(turn)
      }
    }
}

internal spec fn Queue.has_kept_tasks_behind(self, before: Queue<Work>) -> Bool {
  every id: TaskId {
    every turn: Int {
      if turn < before.next_turn() and before.is_behind(id, turn) { @is_behind(id, turn) }
    }
  }
}

internal spec fn Queue.has_kept_work_for_next_frame(self, before: Queue<Work>) -> Bool {
  every id: TaskId {
    if before.is_for_next_frame(id) { @is_for_next_frame(id) or @is_gone(id) }
  }
}

// Whether this task was added, and has since been done or dropped.
pub spec fn Queue.is_gone(self, id: TaskId) -> Bool { Int(id) < @tasks_added and not @has(id) }

// Whether these tasks have joined the back of the line, with what's lent to them and with their
// waits counted from the latest frame, and the others have kept their places.
spec fn Queue.has_lined_up(self, tasks: [Task<Work>], before: Queue<Work>) -> Bool {
  @line.has_added(tasks.map(task => @waits.as_joining(task)), before.line, @frames_begun)
}

spec fn Queue.has_queued(self, task: Task<Work>, before: Queue<Work>, is_held: Bool) -> Bool {
  if is_held {
    identical(@held.tasks, before.held.tasks + [task]) and identical(@line, before.line)
  } else {
    identical(@held, before.held) and @has_lined_up([task], before)
  }
}

spec fn Queue.awaits_only_unfinished_tasks(self) -> Bool {
  opaque

  every waiter: TaskId {
    every other: TaskId {
      if @waits_for(waiter, other) { @unfinished_ids.has(other) }
    }
  }
}

spec fn Queue.is_line_urgent_enough(self) -> Bool {
  opaque

  every place: Place<Work> {
    if @is_waiting(place) {
      not @waits.urgency_for(place.task).is_above(place.task.urgency)
    }
  }
}

// Whether each task that's blocked is either new, or the same as it was.
spec fn Queue.has_kept_blocked_tasks(self, before: Queue<Work>) -> Bool {
  opaque

  every id: TaskId {
    if @is_blocked(id) and Int(id) < before.tasks_added {
      identical(@waits.as_added(id), before.waits.as_added(id))
    }
  }
}

// Whether each earlier task that's still in the queue waits for just what it did.
internal spec fn Queue.has_kept_waits(self, before: Queue<Work>) -> Bool {
  every waiter: TaskId {
    every other: TaskId {
      if before.has(waiter) and @has(waiter) {
        @waits_for(waiter, other) == before.waits_for(waiter, other)
      }
    }
  }
}

spec fn Queue.has_lost_an_awaited_task(self, id: TaskId, before: Queue<Work>) -> Bool {
  any other: TaskId { before.waits_for(id, other) and not @has(other) }
}

// Whether these are the tasks that have been taken from the line or the held work, and the blocked
// ones that match.
spec fn Queue.has_taken_matches(
  self,
  ids: [TaskId],
  matches: pure fn(TaskId, Work) -> Bool,
  before: Queue<Work>,
) -> Bool {
  every id: TaskId {
    ids.has(id)
      == (@line.copies(id) < before.line.copies(id)
        or @held.copies(id) < before.held.copies(id)
        or (before.waits.as_added(id) is some(blocked) and matches(id, blocked.task.work)))
  }
}

// Whether just these tasks have left the queue, along with the waiters that were dropped with them.
spec fn Queue.has_lost_just_what_was_dropped(self, ids: [TaskId], before: Queue<Work>) -> Bool {
  every id: TaskId {
    @has(id) == (before.has(id) and not @waits.has_dropped(id, ids, before.waits))
  }
}

// Whether there's one new task, which waits for just those of `ids` that were in the queue.
spec fn Queue.has_added_after(self, ids: [TaskId], added: TaskId, before: Queue<Work>) -> Bool {
  Int(added) == before.tasks_added and @tasks_added == before.tasks_added + 1 and every id: TaskId {
    @has(id) == (before.has(id) or id == added)
      and @waits_for(added, id) == (ids.has(id) and before.has(id))
  }
}

// Whether this new task is blocked by those of `ids` that were in the queue, or else has been
// queued like any other, and nothing but the tasks has changed.
spec fn Queue.has_queued_after(
  self,
  ids: [TaskId],
  task: Task<Work>,
  before: Queue<Work>,
  is_for_next_frame: Bool,
) -> Bool {
  is_in_place = if @is_blocked(task.id) {
    @has_blocked(Blocked { task, first_frame: @frames_begun + Int(is_for_next_frame) }, before)
  } else {
    @has_queued(task, before, is_held: is_for_next_frame and @frame is not none)
  }

  @has_added_after(ids, task.id, before) and is_in_place and identical(self, Queue {
    ..before,
    line: @line,
    held: @held,
    waits: @waits,
    unfinished_ids: @unfinished_ids,
    tasks_added: @tasks_added,
  })
}

spec fn Queue.has_blocked(self, blocked: Blocked<Work>, before: Queue<Work>) -> Bool {
  identical(@waits.as_added(blocked.task.id), some(blocked))
    and identical(@held, before.held)
    and @has_raised_to(blocked.task.urgency, before)
}

// Whether just those in line that are now lent more than they had are raised. They're at the back
// with new waits, and are otherwise as they were.
spec fn Queue.has_raised_to(self, urgency: Urgency, before: Queue<Work>) -> Bool {
  @next_turn() >= before.next_turn() and every place: Place<Work> {
    if place.turn < before.next_turn() {
      @is_waiting(place)
        == (before.is_waiting(place)
          and not @waits.lent_to(place.task.id).is_above(place.task.urgency))
    } else if @is_waiting(place) {
      place.since == @frames_begun and any former: Place<Work> {
        before.is_waiting(former)
          and urgency.is_above(former.task.urgency)
          and identical(place.task, former.as_moved(urgency, @frames_begun))
      }
    }
  }
}

// Whether just those in line that are now lent less have fallen, unless they couldn't. They're at
// the back with new waits, and are otherwise as they were.
spec fn Queue.has_lowered(self, before: Queue<Work>) -> Bool {
  @next_turn() >= before.next_turn() and every place: Place<Work> {
    if place.turn < before.next_turn() {
      @is_waiting(place) == (before.is_waiting(place) and not @has_to_fall(place, before))
    } else if @is_waiting(place) {
      place.since == @frames_begun and any former: Place<Work> {
        before.is_waiting(former)
          and @has_to_fall(former, before)
          and identical(place.task, former.as_moved(@waits.urgency_for(former.task), @frames_begun))
      }
    }
  }
}

// Whether the line has followed a blocked task's new own urgency.
spec fn Queue.has_passed_on(self, id: TaskId, urgency: Urgency, before: Queue<Work>) -> Bool {
  if before.waits.urgency_of(id) is some(former) and urgency.is_above(former) {
    @has_raised_to(urgency, before)
  } else {
    @has_lowered(before)
  }
}

// Whether each task in line that's now lent less has kept none of the rest, unless it has lost 100
// waits.
spec fn Queue.has_taken_back_loans(self, before: Queue<Work>) -> Bool {
  every place: Place<Work> {
    if @is_waiting(place) and @is_lent_less(place.task.id, before) and place.task.waits_lost < 100 {
      place.task.urgency == @waits.urgency_for(place.task)
    }
  }
}

spec fn Queue.has_to_fall(self, place: Place<Work>, before: Queue<Work>) -> Bool {
  @is_lent_less(place.task.id, before)
    and place.task.urgency.is_above(@waits.urgency_for(place.task))
    and place.task.waits_lost < 100
}

spec fn Queue.is_lent_less(self, id: TaskId, before: Queue<Work>) -> Bool {
  before.waits.lent_to(id).is_above(@waits.lent_to(id))
}

// Whether this task, which was in line, is where that own urgency puts it, and the others have kept
// their places.
spec fn Queue.has_set_in_line(self, id: TaskId, urgency: Urgency, before: Queue<Work>) -> Bool {
  any former: Place<Work> {
    latter = former.as_set(urgency, @waits.lent_to(id), before.next_turn(), @frames_begun)
    former.task.id == id and @line.has_replaced(former, latter, before.line)
  }
}

// Whether this task is in the queue, and that's the urgency that it was added with or last set to.
spec fn Queue.was_last_given(self, id: TaskId, urgency: Urgency) -> Bool {
  (@running is some(ran) and ran.task == id and ran.own_urgency == urgency)
    or @own_urgency_of(id) == urgency
    or (any task in @held.tasks { task.id == id and task.own_urgency == urgency })
    or any place: Place<Work> {
      @is_waiting(place) and place.task.id == id and place.task.own_urgency == urgency
    }
}

// Whether the task that ran has gone where its outcome says. What's left of it keeps its id, kind
// and own urgency, and is midway just after `:more`.
spec fn Queue.has_followed(
  self,
  outcome: Outcome<Work>,
  ran: Running,
  before: Queue<Work>,
) -> Bool {
  match outcome {
    :done => @has_freed_waiters_of(ran.task, before)
    :more(work) => @has_queued(rest_of(ran, work, is_midway: true), before, is_held: false)
    :next_frame(work) => @has_queued(rest_of(ran, work, is_midway: false), before, is_held: true)
    :give_up => identical(@line, before.line) and identical(@held, before.held)
  }
}

// Whether a task has left the queue just if it's done or gave up, or waited for one that was
// dropped.
spec fn Queue.has_lost_just_what_ended(self, outcome: Outcome<Work>, before: Queue<Work>) -> Bool {
  every id: TaskId {
    has_ended = match outcome {
      :done => before.is_running(id)
      :give_up => before.is_running(id) or @has_lost_an_awaited_task(id, before)
      :more(_) | :next_frame(_) => false
    }

    @has(id) == (before.has(id) and not has_ended)
  }
}

// Whether the waits for this task have ended, and the tasks that had no others have joined the line
// or the held work, oldest first.
spec fn Queue.has_freed_waiters_of(self, done: TaskId, before: Queue<Work>) -> Bool {
  (every waiter: TaskId {
    every other: TaskId {
      @waits_for(waiter, other) == (before.waits_for(waiter, other) and other != done)
    }
  })
    and any freed: List<Blocked<Work>> {
      @waits.has_freed(freed, before.waits)
        and is_oldest_first(freed)
        and @line.has_added(@waits.joining_in(@frames_begun, freed), before.line, @frames_begun)
        and identical(@held.tasks, before.held.tasks + held_in(@frames_begun, freed))
    }
}

spec fn Queue.has_started(self, step: Step<Work>, place: Place<Work>, before: Queue<Work>) -> Bool {
  Task { id, kind, urgency, own_urgency, work, .. } = place.task
  start = StepStart { frame: @frames_begun, next_turn: @line.next_turn }
  step.task == id
    and step.kind == kind
    and identical(step.work, work)
    and @running == Running {
      task: id,
      kind,
      urgency,
      own_urgency,
      start,
      predicted: step.predicted,
      is_forced: step.is_forced,
    }
    and @is_running_overdue() == before.is_owed_a_step(place)
    and @line.has_removed(place, before.line)
}

spec fn Queue.has_taken(self, place: Place<Work>, before: Queue<Work>) -> Bool {
  before.is_waiting(place) and not @is_waiting(place)
}

spec fn rest_of<Work: Owned>(ran: Running, work: Work, is_midway: Bool) -> Task<Work> {
  Task {
    id: ran.task,
    kind: ran.kind,
    urgency: ran.urgency,
    own_urgency: ran.own_urgency,
    last_step: ran.start,
    is_midway,
    work,
  }
}

pub spec fn Queue.time_left(self) -> Duration { @frame?.time_left else 0s }

spec fn Queue.time_at_start(self) -> Duration { @frame?.time_at_start else 0s }

// Whether this kind has had no step since the previous frame began.
internal spec fn Queue.has_been_idle(self, kind: Kind) -> Bool {
  if @estimates.last_frame(kind) is some(number) { @frames_begun - number >= 2 } else { true }
}

spec fn Queue.overruns(self) -> [Overrun] {
  if @frame is some(frame) { frame.overruns } else { [] }
}

// Whether the overruns are those of `before`, and then one with this cause if more time has since
// gone past the deadline.
spec fn Queue.blames(self, cause: Cause, before: Queue<Work>, crowded_out_by: Spender?) -> Bool {
  excess = min(before.time_left(), 0s) - @time_left()
  @overruns()
    == before.overruns()
      + if excess > 0s { [Overrun { cause, excess, crowded_out_by }] } else { [] }
}

spec fn Queue.cause_for(self, step: TimedStep) -> Cause {
  if step.predicted > @time_left() { return :forced(step) }
  if @estimates.has_timed(step.kind) { :underestimated(step) } else { :wrong_guess(step) }
}

pub spec fn Queue.is_overdue(self, id: TaskId) -> Bool {
  any place: Place<Work> { place.task.id == id and @is_overdue_at(place) }
}

internal spec fn Queue.is_overdue_at(self, place: Place<Work>) -> Bool {
  @is_waiting(place) and has_waited_too_long(place, @patience, @frames_begun)
}

internal spec fn Queue.is_still_overdue_at(self, place: Place<Work>) -> Bool {
  @is_still_at(place) and has_waited_too_long(place, @patience, @frames_begun)
}

// Whether this is the overdue task that's still owed the frame's overdue step.
internal spec fn Queue.is_owed_a_step(self, place: Place<Work>) -> Bool {
  opaque

  not @is_done_with_overdue() and @is_overdue_at(place) and every other: Place<Work> {
    if @is_overdue_at(other) { not is_served_before(other, place, @last_served()) }
  }
}

internal spec fn Queue.peers_ahead_of(self, place: Place<Work>) -> Int {
  @line.peers_ahead_of(place)
}

spec fn Queue.has_set_no_task_back(self, before: Queue<Work>) -> Bool {
  every place: Place<Work> {
    if before.is_waiting(place) { @peers_ahead_of(place) <= before.peers_ahead_of(place) }
  }
}

// Whether no overdue task has been served or put off, and none has lost ground.
internal spec fn Queue.has_served_nothing(self, before: Queue<Work>) -> Bool {
  @has_put_off_a_write() == before.has_put_off_a_write()
    and (@overdue.stage == before.overdue.stage or @frames_begun > before.frames_begun)
    and @last_served() == before.last_served()
    and @patience == before.patience
    and @frames_begun >= before.frames_begun
    and @next_turn() >= before.next_turn()
    and ((before.has_faced_overdue() and @frames_begun == before.frames_begun)
      or not @has_faced_overdue())
    and every place: Place<Work> {
      if @is_still_at(place) and place.turn < before.next_turn() {
        before.is_still_at(place) and @peers_ahead_of(place) <= before.peers_ahead_of(place)
      }
    }
}

// Whether each task that has stayed in line has used up a restart, if its wait has started again.
internal spec fn Queue.has_counted_restarts(self, before: Queue<Work>) -> Bool {
  opaque

  every place: Place<Work> {
    if @is_waiting(place)
        and not before.is_waiting(place)
        and before.line.copies(place.task.id) > 0 {
      any former: Place<Work> {
        before.is_waiting(former)
          and former.task.id == place.task.id
          and place.restarts_left() + Int(place.since != former.since) <= former.restarts_left()
      }
    }
  }
}

// The most tasks that can have overdue steps before this one, once it's overdue.
internal spec fn Queue.served_before(self, place: Place<Work>) -> Int {
  3 * @peers_ahead_of(place) + urgencies_before(place.task.urgency, @last_served())
}

// Whether this task is in line, fits in the time left, and isn't a read that has missed its group.
internal spec fn Queue.fits(self, place: Place<Work>) -> Bool {
  @is_waiting(place)
    and @predict(place.task.kind) <= @time_left()
    and not (place.task.kind.access == :read and @is_done_reading())
}

// Whether it also leaves time for the overdue task, if the frame still owes one a step.
spec fn Queue.fits_beside_overdue(self, place: Place<Work>) -> Bool {
  @fits(place) and every owed: Place<Work> {
    if @is_owed_a_step(owed) {
      @predict(place.task.kind) <= @time_left() - @predict(owed.task.kind)
    }
  }
}

// Whether a write would start if this task were first in line: its own step, or an overdue write
// that it leaves no time for.
spec fn Queue.brings_on_writes(self, place: Place<Work>) -> Bool {
  @fits(place) and (place.task.kind.access == :write or not @fits_beside_overdue(place))
}

// Whether this task's step would leave at least half of the time that the frame began with.
spec fn Queue.leaves_half(self, place: Place<Work>) -> Bool {
  2 * (@time_left().micros() - @predict(place.task.kind).micros()) >= @time_at_start().micros()
}

spec fn Queue.leaves_an_eighth(self, place: Place<Work>) -> Bool {
  8 * (@time_left().micros() - @predict(place.task.kind).micros()) >= @time_at_start().micros()
}

// Whether `passer` is a read that may go before `passed` to stay ahead of the frame's writes. It
// leaves half of the frame if it has had a step in it, it hasn't had one while an equally urgent
// `passed` has waited, and if it kept its turn, a write would start first.
spec fn Queue.may_pass(self, passer: Place<Work>, passed: Place<Work>) -> Bool {
  passer.task.kind.access == :read
    and not (passed.task.kind.access == :read and @fits_beside_overdue(passed))
    and (passer.task.last_step?.frame != @frames_begun or @leaves_half(passer))
    and not (passer.task.urgency == passed.task.urgency and passer.task.has_run_since(passed.turn))
    and any first: Place<Work> { @brings_on_writes(first) and not passed.is_ahead_of(first) }
}

// Whether a frame is under way that has used its one chance of an overdue step.
pub spec fn Queue.is_done_with_overdue(self) -> Bool {
  @frame is some(frame) and not @overdue.can_come_in(frame)
}

internal spec fn Queue.has_put_off_a_write(self) -> Bool {
  @overdue.stage is :put_off | :carried_over
}

// Whether the latest frame has either used that chance, or put it off.
internal spec fn Queue.has_faced_overdue(self) -> Bool {
  @is_done_with_overdue() or @overdue.stage == :put_off
}

pub spec fn Queue.is_done_reading(self) -> Bool { @frame is some(frame) and frame.has_written }

// Whether each task of this chain waits for the next.
internal spec fn Queue.has_chain(self, chain: [TaskId]) -> Bool {
  every at in 1..chain.size { @waits_for(chain[at - 1], chain[at]) }
}

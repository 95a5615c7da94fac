// The claims in interframe.stet and proved.stet are written in these terms, which are never built.

part of interframe

spec fn Queue.copies(self, id: TaskId) -> Int {
  @line.copies(id) + @held.copies(id) + Int(@is_running(id)) + Int(@waits.is_blocked(id))
}

pub spec fn Queue.has(self, id: TaskId) -> Bool { @copies(id) > 0 }

internal spec fn Queue.is_waiting(self, place: Place<Work>) -> Bool { @line.has(place) }

pub spec fn Queue.is_held(self, id: TaskId) -> Bool { @held.copies(id) > 0 }

pub spec fn Queue.is_running(self, id: TaskId) -> Bool { @running?.task == id }

internal spec fn Queue.running_kind(self) -> Kind? { @running?.kind }

internal spec fn Queue.running_urgency(self) -> Urgency? { @running?.urgency }

internal spec fn Queue.frame_number(self) -> Int { @frames_begun }

internal spec fn Queue.next_turn(self) -> Int { @line.next_turn }

// Whether a task, wherever it is now, comes after this turn, and has had a step since it was given.
internal spec fn Queue.is_behind(self, id: TaskId, turn: Int) -> Bool {
  Int(id) < @tasks_added
    and (if @running is some(ran) and ran.task == id { ran.start.next_turn > turn } else { true })
    and (every task in @held.tasks {
      if task.id == id { task.has_run_since(turn) }
    })
    and every place: Place<Work> {
      if @is_waiting(place) and place.task.id == id {
        place.turn > turn and place.task.has_run_since(turn)
      }
    }
}

// Whether this task was added, and has since been done or canceled.
pub spec fn Queue.is_gone(self, id: TaskId) -> Bool { Int(id) < @tasks_added and not @has(id) }

// Whether these tasks have joined the back of the line, with what's lent to them and with their
// waits counted from the latest frame, and the others have kept their places.
spec fn Queue.has_lined_up(self, tasks: [Task<Work>], before: Queue<Work>) -> Bool {
  @line.has_added(tasks.map(task => @waits.lent_to(task)), before.line, @frames_begun)
}

spec fn Queue.has_queued(self, task: Task<Work>, before: Queue<Work>, is_held: Bool) -> Bool {
  if is_held {
    identical(@held.tasks, before.held.tasks + [task]) and identical(@line, before.line)
  } else {
    identical(@held, before.held) and @has_lined_up([task], before)
  }
}

spec fn Queue.has_started(self, step: Step<Work>, place: Place<Work>, before: Queue<Work>) -> Bool {
  Task { id, kind, urgency, own_urgency, work, .. } = place.task
  start = StepStart { frame: @frames_begun, next_turn: @line.next_turn }
  step.task == id
    and step.kind == kind
    and identical(step.work, work)
    and @running == Running { task: id, kind, urgency, own_urgency, start }
    and @line.has_removed(place, before.line)
}

spec fn Queue.has_taken(self, place: Place<Work>, before: Queue<Work>) -> Bool {
  before.is_waiting(place) and not @is_waiting(place)
}

spec fn Running.rest<Work: Owned>(self, work: Work, is_midway: Bool) -> Task<Work> {
  Task {
    id: @task,
    kind: @kind,
    urgency: @urgency,
    own_urgency: @own_urgency,
    last_step: @start,
    is_midway,
    work,
  }
}

pub spec fn Queue.time_left(self) -> Duration { @frame?.time_left else 0s }

spec fn Queue.time_at_start(self) -> Duration { @frame?.time_at_start else 0s }

spec fn Queue.overruns(self) -> [Overrun] {
  if @frame is some(frame) { frame.overruns } else { [] }
}

// Whether the overruns are those of `before`, and then one with this cause if more time has since
// gone past the deadline.
spec fn Queue.blames(self, cause: Cause, before: Queue<Work>) -> Bool {
  excess = min(before.time_left(), 0s) - @time_left()
  @overruns() == before.overruns() + if excess > 0s { [Overrun { cause, excess }] } else { [] }
}

spec fn Queue.cause_for(self, ran: Running, took: Duration) -> Cause {
  step = TimedStep { task: ran.task, kind: ran.kind, predicted: @predict(ran.kind), took }
  if step.predicted > @time_left() { return :forced(step) }
  if @estimates.has_timed(ran.kind) { :underestimated(step) } else { :wrong_guess(step) }
}

pub spec fn Queue.is_overdue(self, id: TaskId) -> Bool {
  any place: Place<Work> { place.task.id == id and @is_overdue_at(place) }
}

internal spec fn Queue.is_overdue_at(self, place: Place<Work>) -> Bool {
  @is_waiting(place) and has_waited_too_long(place, @patience, @frames_begun)
}

// Whether this is the overdue task that the frame still has to force through.
spec fn Queue.is_owed_a_step(self, place: Place<Work>) -> Bool {
  opaque

  not @is_done_forcing() and @is_overdue_at(place) and every other: Place<Work> {
    if @is_overdue_at(other) { not is_served_before(other, place, @last_served) }
  }
}

internal spec fn Queue.peers_ahead_of(self, place: Place<Work>) -> Int {
  @line.peers_ahead_of(place)
}

spec fn Queue.has_set_no_task_back(self, before: Queue<Work>) -> Bool {
  every place: Place<Work> {
    if before.is_waiting(place) { @peers_ahead_of(place) <= before.peers_ahead_of(place) }
  }
}

// The most tasks that can be forced through before this one, once it's overdue.
internal spec fn Queue.served_before(self, place: Place<Work>) -> Int {
  3 * @peers_ahead_of(place) + urgencies_before(place.task.urgency, @last_served)
}

// Whether this task is in line, fits in the time left, and isn't a read that has missed its group.
internal spec fn Queue.fits(self, place: Place<Work>) -> Bool {
  @is_waiting(place)
    and @predict(place.task.kind) <= @time_left()
    and not (place.task.kind.access == :read and @is_done_reading())
}

// Whether it also leaves time for the overdue task, if the frame still owes one a step.
spec fn Queue.fits_beside_overdue(self, place: Place<Work>) -> Bool {
  @fits(place) and every owed: Place<Work> {
    if @is_owed_a_step(owed) {
      @predict(place.task.kind) <= @time_left() - @predict(owed.task.kind)
    }
  }
}

// Whether a write would start if this task were first in line: its own step, or an overdue write
// that it leaves no time for.
spec fn Queue.brings_on_writes(self, place: Place<Work>) -> Bool {
  @fits(place) and (place.task.kind.access == :write or not @fits_beside_overdue(place))
}

// Whether this task's step would leave at least half of the time that the frame began with.
spec fn Queue.leaves_half(self, place: Place<Work>) -> Bool {
  2 * (@time_left().micros() - @predict(place.task.kind).micros()) >= @time_at_start().micros()
}

// Whether `passer` is a read that may go before `passed` to stay ahead of the frame's writes. It
// leaves half of the frame if it has had a step in it, it hasn't had one while an equally urgent
// `passed` has waited, and if it kept its turn, a write would start first.
spec fn Queue.may_pass(self, passer: Place<Work>, passed: Place<Work>) -> Bool {
  passer.task.kind.access == :read
    and not (passed.task.kind.access == :read and @fits_beside_overdue(passed))
    and (passer.task.last_step?.frame != @frames_begun or @leaves_half(passer))
    and not (passer.task.urgency == passed.task.urgency and passer.task.has_run_since(passed.turn))
    and any first: Place<Work> { @brings_on_writes(first) and not passed.is_ahead_of(first) }
}

// Whether a frame is under way that has used its one chance to force a step.
pub spec fn Queue.is_done_forcing(self) -> Bool {
  @frame is some(frame) and not frame.can_serve_overdue()
}

internal spec fn Queue.has_put_off_a_write(self) -> Bool { @put_off_in is not none }

// Whether the latest frame has either used that chance, or put it off.
internal spec fn Queue.has_faced_overdue(self) -> Bool {
  @is_done_forcing() or @put_off_in == @frames_begun
}

pub spec fn Queue.is_done_reading(self) -> Bool { @frame is some(frame) and frame.has_written }

internal proof fn tasks_in_line_have_places<Work: Owned>(queue: Queue<Work>) {
  claim every id: TaskId {
    (queue.has(id) and not queue.is_held(id) and not queue.is_running(id))
      == any place: Place<Work> { queue.is_waiting(place) and place.task.id == id }
  }

  counted_tasks_have_places(queue.line)
}

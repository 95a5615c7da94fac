// Laws about several calls, each written as a function that makes them. This file is only here for
// its proofs, and the package's users can't import it.
import ./interframe { Kind, Outcome, Queue, Step, TaskId, TimedStep, Urgency }
import ./src/line { Place }

pub data NewTask { work: Int, kind: Kind, urgency: Urgency }
pub data NewWaiter { ids: List<TaskId>, task: NewTask }
pub data Change { id: TaskId, urgency: Urgency }
pub data Finish { took: Duration, outcome: Outcome<Int> }

// Every call that can change a queue, apart from `end_frame`. So a list of these is anything that
// can happen within one frame, including mistakes.
pub type Call =
  | add(NewTask)
  | add_for_next_frame(NewTask)
  | add_after(NewWaiter)
  | add_for_next_frame_after(NewWaiter)
  | set_urgency(Change)
  // No two tasks have the same id, so a list of ids can stand for any test that a caller passes.
  | cancel(List<TaskId>)
  | begin_frame(Duration)
  | next_step
  | finish_step(Finish)
  | lower_time_left(Duration)

// A list of these is anything that can happen over any number of frames.
pub type Event = call(Call) | end_frame

// Makes a call, and returns the step that it started, if any.
fn make(edit queue: Queue<Int>, call: Call) -> Step<Int>? {
  claim if result is some(step) {
    (old queue).has(step.task)
      and not (old queue).is_held(step.task)
      and not (old queue).is_blocked(step.task)
  }

  claim queue.has_kept_tasks_behind(old queue)
  claim queue.has_counted_restarts(old queue)
  claim if call is not :next_step { queue.has_served_nothing(old queue) }
  claim if result is none {
    queue.is_done_with_overdue() == (old queue).is_done_with_overdue()
  }

  claim if result is not none { call is :next_step }
  claim if (old queue).is_done_with_overdue() { queue.is_done_with_overdue() }

  match call {
    :add(task) => queue.add(task.work, task.kind, task.urgency)
    :add_for_next_frame(task) => queue.add_for_next_frame(task.work, task.kind, task.urgency)
    :add_after(NewWaiter { ids, task }) => {
      _ = queue.add_after(ids, task.work, task.kind, task.urgency) catch _ { return none }
    }
    :add_for_next_frame_after(NewWaiter { ids, task }) => {
      _ = queue.add_for_next_frame_after(ids, task.work, task.kind, task.urgency) catch _ {
        return none
      }
    }
    :set_urgency(change) => _ = queue.set_urgency(change.id, change.urgency) catch _ { false }
    :cancel(canceled) => queue.cancel_where((id, _) => canceled.has(id))
    :begin_frame(time_left) => queue.begin_frame(time_left) catch _ {}
    :next_step => return queue.next_step() catch _ { none }
    :finish_step(finish) => queue.finish_step(finish.took, finish.outcome) catch _ {}
    :lower_time_left(time_left) => queue.lower_time_left(time_left) catch _ {}
  }

  none
}

fn play(edit queue: Queue<Int>, event: Event) -> Step<Int>? {
  claim if result is some(step) {
    (old queue).has(step.task)
      and not (old queue).is_held(step.task)
      and not (old queue).is_blocked(step.task)
  }

  claim queue.has_kept_tasks_behind(old queue)
  claim queue.has_counted_restarts(old queue)
  claim if event is not :call(:next_step) { queue.has_served_nothing(old queue) }

  if event is :call(call) { return make(edit queue, call) }
  _ = queue.end_frame() catch _ { return none }
  none
}

pub fn forces_at_most_one_step(edit queue: Queue<Int>, calls: [Call]) -> Bool {
  claim result

  var has_forced = false
  for call in calls {
    invariant if has_forced { queue.is_done_with_overdue() }

    step = make(edit queue, call) else continue
    if step.is_forced and has_forced { return false }
    if step.is_forced { has_forced = true }
  }

  true
}

pub fn starts_no_read_after_a_write(edit queue: Queue<Int>, calls: [Call]) -> Bool {
  claim result

  var has_written = false
  for call in calls {
    invariant if has_written { queue.is_done_reading() }

    step = make(edit queue, call) else continue
    if step.kind.access == :read and has_written { return false }
    if step.kind.access == :write { has_written = true }
  }

  true
}

// `add_for_next_frame` and `finish_step` claim that work for the next frame is held, and
// `add_for_next_frame_after` that it's either held or blocked with a later first frame.
pub fn never_starts_held_work(edit queue: Queue<Int>, held: TaskId, calls: [Call]) -> Bool {
  proved require queue.is_for_next_frame(held)

  claim result

  for call in calls {
    invariant queue.is_for_next_frame(held) or queue.is_gone(held)

    if make(edit queue, call)?.task == held { return false }
  }

  true
}

pub fn never_starts_finished_work(edit queue: Queue<Int>, gone: TaskId, events: [Event]) -> Bool {
  proved require queue.is_gone(gone)

  claim result

  for event in events {
    invariant queue.is_gone(gone)

    if play(edit queue, event)?.task == gone { return false }
  }

  true
}

// A task doesn't start until one that it waits for has had a step that ended with `:done`. So if
// that one is dropped, it never starts. `add_after` claims which tasks a new one waits for.
pub fn never_starts_before_its_wait_ends(
  edit queue: Queue<Int>,
  waiter: TaskId,
  awaited: TaskId,
  events: [Event],
) -> Bool {
  proved require queue.waits_for(waiter, awaited)

  claim result

  for event in events {
    invariant queue.waits_for(waiter, awaited) or queue.is_gone(waiter)

    if event is :call(:finish_step(finish))
        and finish.outcome is :done
        and finish.took >= 0s
        and queue.status(awaited) == :running {
      return true
    }

    if play(edit queue, event)?.task == waiter { return false }
  }

  true
}

// A task in line is at least as urgent as any that waits for it, through however many others.
pub proof fn is_as_urgent_as_its_waiters(queue: Queue<Int>, chain: [TaskId], place: Place<Int>) {
  require chain.size >= 2 and queue.has_chain(chain)
  require queue.is_waiting(place) and place.task.id == chain[chain.size - 1]

  claim queue.own_urgency_of(chain[0]) is some(urgency) and Int(place.task.urgency) <= Int(urgency)

  interframe.urgency_is_lent_down_a_chain(queue, chain)
}

// A blocked task always waits for an earlier one that's still in the queue. So its waits lead to a
// task that's running, held or in line, and never round in a circle or to one that has gone.
pub proof fn is_never_blocked_for_nothing(queue: Queue<Int>, id: TaskId) {
  claim queue.is_blocked(id) == any other: TaskId { queue.waits_for(id, other) }
  claim every other: TaskId {
    if queue.waits_for(id, other) { queue.has(other) and Int(other) < Int(id) }
  }
}

// A step that ends past the deadline is blamed in the terms in which it was handed out, whatever is
// called while it runs.
pub fn blames_the_step_that_overran(edit queue: Queue<Int>, calls: [Call], finish: Finish) -> Bool {
  claim result

  step = (queue.next_step() catch _ { none }) else return true
  for call in calls {
    invariant queue.is_running(step.task) and queue.running_kind() == step.kind
    invariant step.predicted == queue.predict(step.kind)
    invariant step.is_forced == (step.predicted > queue.time_left())

    if call is not :finish_step(_) { _ = make(edit queue, call) }
  }

  spec time_left = queue.time_left()
  queue.finish_step(finish.took, finish.outcome) catch _ { return finish.took < 0s }
  report = queue.end_frame() catch _ { return false }

  // The step's time is the last that the frame spent.
  prove report.time_left == time_left - finish.took

  // A debt stops growing at the least Duration, which is some 36,000 years.
  is_at_limit = report.time_left - 1us == report.time_left
  if finish.took == 0s or report.time_left >= 0s or is_at_limit { return true }

  ran = TimedStep { task: step.task, kind: step.kind, predicted: step.predicted, took: finish.took }

  // So the last overrun has the excess that it caused.
  prove report.overruns.last() is some(last)
    and last.excess == min(time_left, 0s) - report.time_left

  // And that overrun names it.
  prove report.overruns.last() is some(last)
    and if ran.predicted > time_left {
      last.cause == :forced(ran)
    } else {
      last.cause == :underestimated(ran) or last.cause == :wrong_guess(ran)
    }

  overrun = report.overruns.last() else return false
  overrun.excess == min(finish.took, -report.time_left) and match overrun.cause {
    :forced(blamed) => blamed == ran and step.is_forced
    :underestimated(blamed) | :wrong_guess(blamed) => {
      blamed == ran and not step.is_forced and ran.took > ran.predicted
    }
    :late_start | :other_work => false
  }
}

// A step that takes no more than the time that was left becomes its kind's prediction, whatever is
// called while it runs, in two cases. One is that it was handed out as forced. The other is that
// it's the frame's overdue step, and its kind has had none since the previous frame began. `place`
// can be any place, and stands for that step's task in the second case.
pub fn recovers_after_being_shut_out(
  edit queue: Queue<Int>,
  place: Place<Int>,
  calls: [Call],
  finish: Finish,
) -> ProofOnly<Bool> {
  claim result

  spec time_left = queue.time_left()
  spec was_owed_and_idle = queue.is_owed_a_step(place) and queue.has_been_idle(place.task.kind)
  step = (queue.next_step() catch _ { none }) else return proof_only(true)
  spec is_overdue_and_idle = was_owed_and_idle and not queue.is_waiting(place)
  for call in calls {
    invariant queue.running_kind() == step.kind and queue.time_left() == time_left
    invariant step.predicted == queue.predict(step.kind)
    invariant if is_overdue_and_idle {
      step.kind == place.task.kind and queue.is_running_overdue() and queue.has_been_idle(step.kind)
    }

    if call is not :finish_step(_) { _ = make(edit queue, call) }
  }

  queue.finish_step(finish.took, finish.outcome) catch _ { return proof_only(finish.took < 0s) }
  prediction = queue.predict(step.kind)
  spec was_shut_out = step.is_forced or is_overdue_and_idle
  proof_only(if was_shut_out and finish.took <= time_left { prediction == finish.took })
}

// While a task is midway and could start, a less urgent read has to be overdue to have a step, and
// a frame gives at most one. `finish_step` claims that a task is midway after `:more`.
pub fn holds_reads_back(
  edit queue: Queue<Int>,
  midway: Place<Int>,
  calls: [Call],
) -> ProofOnly<Bool> {
  proved require midway.task.is_midway

  claim result

  spec var has_been_passed = false
  spec var is_held_back = true
  for call in calls {
    invariant is_held_back and if has_been_passed { queue.is_done_with_overdue() }

    spec before = queue
    step = make(edit queue, call) else continue
    spec is_passed = step.kind.access == :read
      and before.fits(before.as_now(midway))
      and queue.running_urgency() is some(urgency)
      and Int(midway.task.urgency) < Int(urgency)

    // Such a read was the task that the frame owed a step, so it has no other overdue step.
    prove if is_passed {
      any place: Place<Int> { place.task.id == step.task and before.is_overdue_at(place) }
        and not before.is_done_with_overdue()
        and queue.is_done_with_overdue()
    }

    spec is_held_back = is_held_back
      and if is_passed { before.is_overdue(step.task) and not has_been_passed }
    spec has_been_passed = has_been_passed or is_passed
  }

  proof_only(is_held_back)
}

pub fn cancels_just_these(edit queue: Queue<Int>, canceled: [TaskId]) {
  claim every id: TaskId {
    queue.has(id)
      == ((old queue).has(id)
        and (queue.is_running(id) or not canceled.has(id))
        and every other: TaskId {
          if (old queue).waits_for(id, other) { queue.has(other) }
        })
  }

  proof interframe.tasks_in_line_have_places(queue)
  queue.cancel_where((id, _) => canceled.has(id))
  proof interframe.tasks_in_line_have_places(queue)
}

// For as long as a task waits, an equally urgent rival that has had one step gets no other at a
// time when that task fits.
pub fn takes_turns(
  edit queue: Queue<Int>,
  waiting: Place<Int>,
  rival: TaskId,
  events: [Event],
) -> ProofOnly<Bool> {
  proved require queue.is_waiting(waiting)

  claim result

  spec var has_rival_run = false
  spec var is_fair = true
  for event in events {
    invariant is_fair and waiting.turn < queue.next_turn()
    invariant if has_rival_run { queue.is_behind(rival, waiting.turn) }

    spec before = queue
    spec did_fit = queue.fits(queue.as_now(waiting))
    step = play(edit queue, event) else continue
    if step.task != rival { continue }
    proof interframe.tasks_in_line_have_places(queue)

    // A rival that has had a step is behind the waiting task, and can't pass it even as a read.
    prove every place: Place<Int> {
      if has_rival_run and before.is_waiting(place) and place.task.id == rival {
        place.turn > waiting.turn and place.task.has_run_since(waiting.turn)
      }
    }

    // The step that has just started is from such a place.
    prove any place: Place<Int> {
      before.is_waiting(place)
        and not queue.is_waiting(place)
        and place.task.id == rival
        and queue.running_urgency() == place.task.urgency
    }

    spec is_out_of_turn =
      has_rival_run and did_fit and queue.running_urgency() == waiting.task.urgency
    spec is_fair = is_fair and not is_out_of_turn
    spec has_rival_run = true
  }

  proof_only(is_fair)
}

// An overdue task misses at most three frames for each equally urgent task that's ahead of it, and
// two more. A frame counts as missed if `next_step` returns none while that task is still waiting,
// so one that the caller cuts short doesn't count.
pub fn never_starves(
  edit queue: Queue<Int>,
  waiting: Place<Int>,
  events: [Event],
) -> ProofOnly<Bool> {
  proved require queue.is_waiting(waiting) and not queue.is_overdue_at(waiting)

  claim result

  spec limit = 3 * queue.peers_ahead_of(waiting) + 2
  spec var missed = 0
  spec var is_missing_this_frame = false
  for event in events {
    invariant waiting.turn < queue.next_turn() and missed + Int(is_missing_this_frame) <= limit
    invariant if queue.is_still_overdue_at(waiting) {
      missed + Int(queue.is_done_with_overdue()) + queue.served_before(waiting) <= limit
        and (queue.is_done_with_overdue() or not is_missing_this_frame)
    } else if queue.is_still_at(waiting) {
      missed == 0 and not is_missing_this_frame and 3 * queue.peers_ahead_of(waiting) + 2 <= limit
    }

    match event {
      :call(:next_step) => {
        spec before = queue
        step = queue.next_step() catch _ { continue }
        proof interframe.places_are_kept(queue, before, waiting)

        // Starting a step sets no urgency, so what `next_step` claims of a place holds of this
        // task.
        prove if queue.is_still_overdue_at(waiting) {
          queue.is_overdue_at(queue.as_now(waiting))
            and before.is_overdue_at(queue.as_now(waiting))
            and before.is_still_overdue_at(waiting)
        }

        // So the task has lost no ground.
        prove if queue.is_still_overdue_at(waiting) {
          queue.served_before(waiting) + Int(queue.is_done_with_overdue())
            <= before.served_before(waiting) + Int(before.is_done_with_overdue())
        }

        // Nor has it if it isn't overdue yet.
        prove if queue.is_still_at(waiting) {
          before.is_still_at(waiting)
            and queue.peers_ahead_of(waiting) <= before.peers_ahead_of(waiting)
            and queue.is_still_overdue_at(waiting) == before.is_still_overdue_at(waiting)
        }

        // A frame only runs out of steps for it after serving another overdue task.
        prove if queue.is_still_overdue_at(waiting)
            and (step is none or before.is_done_with_overdue()) {
          queue.is_done_with_overdue()
        }

        spec is_missing_this_frame =
          is_missing_this_frame or (step is none and queue.is_still_overdue_at(waiting))
      }
      :call(call) => {
        spec before = queue
        _ = make(edit queue, call)

        // No other call sets the task back.
        prove queue.is_done_with_overdue() == before.is_done_with_overdue()
          and if queue.is_still_at(waiting) {
            before.is_still_at(waiting)
              and queue.peers_ahead_of(waiting) <= before.peers_ahead_of(waiting)
              and queue.served_before(waiting) <= before.served_before(waiting)
              and (queue.is_still_overdue_at(waiting) or not before.is_still_overdue_at(waiting))
          }
      }
      :end_frame => {
        spec before = queue
        _ = queue.end_frame() catch _ { continue }

        // Nor does the end of a frame.
        prove if queue.is_still_at(waiting) {
          before.is_still_at(waiting)
            and queue.peers_ahead_of(waiting) <= before.peers_ahead_of(waiting)
            and queue.is_still_overdue_at(waiting) == before.is_still_overdue_at(waiting)
        }

        spec missed += Int(is_missing_this_frame)
        spec is_missing_this_frame = false
      }
    }
  }

  proof_only(missed + Int(is_missing_this_frame) <= limit)
}

// However early the caller ends its frames, the limit is at most doubled, plus one. Here a frame
// counts as missed if `next_step` is called in it at all, and the task is still waiting afterward.
pub fn never_starves_in_short_frames(
  edit queue: Queue<Int>,
  waiting: Place<Int>,
  events: [Event],
) -> ProofOnly<Bool> {
  proved require queue.is_waiting(waiting) and not queue.is_overdue_at(waiting)

  claim result

  spec limit = 6 * queue.peers_ahead_of(waiting) + 5
  spec var missed = 0
  spec var last_tried: Int? = none
  for event in events {
    invariant waiting.turn < queue.next_turn() and missed <= limit
    invariant if queue.is_still_overdue_at(waiting) {
      missed + 2 * queue.served_before(waiting) + Int(not queue.has_put_off_a_write()) <= limit
        and (last_tried == queue.frame_number() or not queue.has_faced_overdue())
    } else if queue.is_still_at(waiting) {
      missed == 0 and 6 * queue.peers_ahead_of(waiting) + 5 <= limit
    }

    if event is not :call(:next_step) {
      _ = play(edit queue, event)
      continue
    }

    spec before = queue
    _ = queue.next_step() catch _ { continue }
    proof interframe.places_are_kept(queue, before, waiting)
    spec missed += Int(queue.is_still_overdue_at(waiting) and last_tried != queue.frame_number())
    spec last_tried = queue.frame_number()
  }

  proof_only(missed <= limit)
}

// Those limits are counted again whenever a task is moved. But however its urgency is set or lent,
// its wait starts from a later frame at most 102 times while it stays in line.
pub fn never_restarts_a_wait_forever(
  edit queue: Queue<Int>,
  waiting: Place<Int>,
  events: [Event],
) -> ProofOnly<Bool> {
  proved require queue.is_waiting(waiting)

  claim result

  spec var restarts = 0
  for event in events {
    invariant restarts <= 102 and any place: Place<Int> {
      queue.is_waiting(place)
        and place.task.id == waiting.task.id
        and restarts + place.restarts_left() <= 102
    }

    spec before = queue
    _ = play(edit queue, event)
    if queue.status(waiting.task.id) != :in_line { break }

    spec has_restarted = any former: Place<Int> {
      any place: Place<Int> {
        before.is_waiting(former)
          and queue.is_waiting(place)
          and former.task.id == waiting.task.id
          and place.task.id == waiting.task.id
          and place.since != former.since
      }
    }

    proof interframe.tasks_in_line_have_places(before)
    proof interframe.tasks_in_line_have_places(queue)
    proof interframe.tasks_in_line_have_one_place(before)
    spec restarts += Int(has_restarted)
  }

  proof_only(restarts <= 102)
}

// A cooperative task queue that fits resumable work into the time left before each frame.
//
// The queue runs nothing and reads no clock. In each frame, call `begin_frame`, then `next_step`
// and `finish_step` in turn until there's no next step, and then `end_frame`.

pub module

part terms, lemmas

import ./src/choice { choose }
import ./src/frame { Frame }
import ./src/held { Held }
import ./src/id_set { IdSet }
import ./src/kinds { Estimates }
import ./src/line {
  Lane, Line, Place, counted_tasks_have_places, fronts_stand_for_all, ids_tell_places,
}
import ./src/loans { Borrowers }
import ./src/overdue {
  OverdueStep, find_overdue, has_waited_too_long, is_served_before, urgencies_before,
}
import ./src/report { explains_debt }
import ./src/task { Running, StepStart, Task }
import ./src/waits { Blocked, Waits, held_in, is_oldest_first }

pub type Access = kinds.Access
pub type Cause = report.Cause
pub type Kind = kinds.Kind
pub type Overrun = report.Overrun
pub type Patience = overdue.Patience
pub type Report = report.Report
pub type Spender = report.Spender
pub type TaskId = task.TaskId
pub type TimedStep = report.TimedStep
pub type Urgency = task.Urgency

// A step for the caller to run now. `work` is what the task was added with, or what its last step
// left to do. A step is forced if it's predicted to take longer than the time that's left.
pub data Step<Work: Owned> {
  task: TaskId,
  kind: Kind,
  work: Work,
  predicted: Duration,
  is_forced: Bool,
}

// What's left of a task after a step. With `next_frame`, the rest won't run in this frame. With
// `give_up`, the task is dropped, and so is every task that waits for it.
pub type Outcome<Work: Owned> = done | more(Work) | next_frame(Work) | give_up

// Where a task is. One that's `blocked` waits for other tasks, and one that's `held` joins the line
// when this frame ends.
pub type Status = blocked | held | in_line | running | not_in_queue

// Why a call was refused. A refused call changes nothing.
pub type Misuse =
  | no_frame
  | frame_not_ended
  | no_step
  | step_not_finished
  | negative_time
  | unknown_task

Misuse is Shown {
  fn text(self) -> Text {
    match self {
      :no_frame => "no frame is under way: call begin_frame first"
      :frame_not_ended => "a frame is still under way: call end_frame first"
      :no_step => "no step is running: call next_step first"
      :step_not_finished => "a step is still running: call finish_step first"
      :negative_time => "a step can't take a negative time"
      :unknown_task => "this queue hasn't given out that task's id"
    }
  }
}

// `Work` is the caller's own description of what a task still has to do.
pub type Queue<Work: Owned> {
  line: Line<Work>,
  held: Held<Work>,
  waits: Waits<Work>,
  // This says whether a task is in the queue without a search.
  unfinished_ids: IdSet,
  estimates: Estimates,
  patience: Patience,
  overdue: OverdueStep,
  frame: Frame? = none,
  running: Running? = none,
  frames_begun: Int = 0,
  tasks_added: Int = 0,
}
  claim if @frame is some(frame) { frame.number == @frames_begun }
  claim if @running is not none { @frame is not none }
  claim if @running is some(ran) {
    ran.predicted == @predict(ran.kind) and ran.is_forced == (ran.predicted > @time_left())
  }
  claim if @has_put_off_a_write() { not @is_done_with_overdue() }
  claim @line.is_in_order_at(@frames_begun)
  // No task is in two places, and an id isn't in use before it's given out.
  claim every id: TaskId { @copies(id) <= Int(Int(id) < @tasks_added) }
  claim every id: TaskId { @unfinished_ids.has(id) == @has(id) }
  claim @waits.is_settled() and @awaits_only_unfinished_tasks()
  // A task in line has at least its own urgency, and that of each task that waits for it.
  claim @is_line_urgent_enough()
  // A blocked task keeps its work, and only `finish_step` ends a wait without dropping the waiter.
  claim every pub method except [set_urgency] { @has_kept_blocked_tasks(old self) }
  claim every pub method except [finish_step] { @has_kept_waits(old self) }
  // Only a new frame makes a wait longer, and nothing changes how long is too long.
  claim every pub method except [begin_frame] { @frames_begun == old @frames_begun }
  claim every pub method { @patience == old @patience }
  // Which calls are in order depends on this, so only two of them change it.
  claim every pub method except [begin_frame, end_frame] {
    (@frame is none) == (old @frame is none)
  }
  // Nothing in a frame changes the time that it began with.
  claim every pub method except [begin_frame, end_frame] {
    @time_at_start() == (old self).time_at_start()
  }
  // No task gets in line ahead of an equally urgent one.
  claim every pub method { @has_set_no_task_back(old self) }
  claim every pub method { @has_kept_tasks_behind(old self) }
  // A task's wait can't be started again without end.
  claim every pub method { @has_counted_restarts(old self) }
  // Work for the next frame stays that until this one ends, whether or not it's freed meanwhile.
  claim every pub method except [end_frame] { @has_kept_work_for_next_frame(old self) }
  // Only starting a write shuts out a frame's reads.
  claim every pub method except [next_step] {
    if @is_done_reading() { (old self).is_done_reading() }
  }

pub fn Queue.new(patience: Patience = Patience {}) -> Queue<Work> {
  claim result.patience == patience and result.task_count() == 0 and result.frame is none
  claim every kind: Kind { result.predict(kind) == kind.first_guess }

  Queue {
    line: Line.new(),
    held: Held.new(),
    waits: Waits.new(),
    unfinished_ids: IdSet.new(),
    estimates: Estimates.new(),
    patience,
    overdue: OverdueStep.new(),
  }
}

// Returns how many tasks aren't done yet, including those that are running or blocked.
pub fn Queue.task_count(self) -> Int {
  @line.task_count() + @held.tasks.size + @waits.task_count() + Int(@running is not none)
}

// Returns where a task is now. The queue doesn't remember how one left.
pub fn Queue.status(self, id: TaskId) -> Status {
  claim (result == :not_in_queue) == not @has(id)
  claim (result == :running) == @is_running(id)
  claim (result == :blocked) == @is_blocked(id)
  claim (result == :held) == @is_held(id)

  if not @unfinished_ids.has(id) { return :not_in_queue }
  if @running?.task == id { return :running }
  if @waits.is_blocked(id) { return :blocked }
  if @held.has(id) { :held } else { :in_line }
}

// Returns how long the next step of this kind is expected to take.
pub fn Queue.predict(self, kind: Kind) -> Duration { @estimates.predict(kind) }

// Queues a task. If a frame is under way, the task may run in it.
pub fn Queue.add(
  edit self,
  take work: Work,
  take kind: Kind,
  urgency: Urgency = :normal,
) -> ignorable TaskId {
  claim every id: TaskId { @has(id) == ((old self).has(id) or id == result) }
  claim not (old self).has(result)
  claim @has_lined_up(
    [Task { id: result, kind: old kind, urgency, own_urgency: urgency, work: old work }],
    old self,
  )
  claim identical(self, Queue {
    ..old self,
    line: @line,
    unfinished_ids: @unfinished_ids,
    tasks_added: @tasks_added,
  })

  (id, task) = new_task(work, kind, urgency, edit @tasks_added, edit @unfinished_ids)
  @line.push(task, @frames_begun)
  id
}

// Queues a task that won't run in the frame that's under way. Between frames, it's the same as
// `add`.
pub fn Queue.add_for_next_frame(
  edit self,
  take work: Work,
  take kind: Kind,
  urgency: Urgency = :normal,
) -> ignorable TaskId {
  claim every id: TaskId { @has(id) == ((old self).has(id) or id == result) }
  claim not (old self).has(result)
  claim if @frame is not none { @is_held(result) }
  claim @has_queued(
    Task { id: result, kind: old kind, urgency, own_urgency: urgency, work: old work },
    old self,
    is_held: @frame is not none,
  )
  claim identical(self, Queue {
    ..old self,
    line: @line,
    held: @held,
    unfinished_ids: @unfinished_ids,
    tasks_added: @tasks_added,
  })

  if @frame is none { return @add(work, kind, urgency) }
  (id, task) = new_task(work, kind, urgency, edit @tasks_added, edit @unfinished_ids)
  @held.push(task)
  id
}

// Queues a task that's blocked until all of these are done, and is dropped if one of them is. It
// lends them its urgency. One that has already left the queue is no wait at all, even if it was
// canceled or gave up.
pub fn Queue.add_after(
  edit self,
  ids: [TaskId],
  take work: Work,
  take kind: Kind,
  urgency: Urgency = :normal,
) -> ignorable TaskId fails Misuse {
  claim fails == any id in ids { Int(id) < 0 or Int(id) >= old @tasks_added }
  claim if fails { identical(self, old self) }
  claim if succeeds {
    task = Task { id: result, kind: old kind, urgency, own_urgency: urgency, work: old work }
    @has_queued_after(ids, task, old self, is_for_next_frame: false)
  }

  @add_waiter(ids, work, kind, urgency, is_for_next_frame: false)
}

// The same, but the task won't run in the frame that's under way, even if it's freed in it.
pub fn Queue.add_for_next_frame_after(
  edit self,
  ids: [TaskId],
  take work: Work,
  take kind: Kind,
  urgency: Urgency = :normal,
) -> ignorable TaskId fails Misuse {
  claim fails == any id in ids { Int(id) < 0 or Int(id) >= old @tasks_added }
  claim if fails { identical(self, old self) }
  claim if succeeds {
    task = Task { id: result, kind: old kind, urgency, own_urgency: urgency, work: old work }
    @has_queued_after(ids, task, old self, is_for_next_frame: true)
  }

  @add_waiter(ids, work, kind, urgency, is_for_next_frame: true)
}

fn Queue.add_waiter(
  edit self,
  ids: [TaskId],
  take work: Work,
  take kind: Kind,
  urgency: Urgency,
  is_for_next_frame: Bool,
) -> TaskId fails Misuse {
  awaited = @unfinished_among(ids)
  if not awaited.is_empty() {
    @add_blocked(awaited, work, kind, urgency, first_frame: @frames_begun + Int(is_for_next_frame))
  } else if is_for_next_frame {
    @add_for_next_frame(work, kind, urgency)
  } else {
    @add(work, kind, urgency)
  }
}

fn Queue.unfinished_among(self, ids: [TaskId]) -> List<TaskId> fails Misuse {
  claim fails == any id in ids { Int(id) < 0 or Int(id) >= @tasks_added }
  claim if succeeds {
    every id: TaskId { result.has(id) == (ids.has(id) and @has(id)) }
  }

  if not ids.all(id => @has_given_out(id)) { fail :unknown_task }
  ids.filter(id => @unfinished_ids.has(id))
}

fn Queue.has_given_out(self, id: TaskId) -> Bool { 0 <= Int(id) < @tasks_added }

fn Queue.add_blocked(
  edit self,
  awaited: [TaskId],
  take work: Work,
  take kind: Kind,
  urgency: Urgency,
  first_frame: Int,
) -> TaskId {
  proved require awaited.size > 0 and every id in awaited { @has(id) }

  claim @has_added_after(awaited, result, old self)
  claim @has_blocked(
    Blocked {
      task: Task { id: result, kind: old kind, urgency, own_urgency: urgency, work: old work },
      first_frame,
    },
    old self,
  )
  claim @has_kept_tasks_behind(old self) and @has_kept_work_for_next_frame(old self)
  claim @has_counted_restarts(old self)
  claim @has_set_no_task_back(old self)
    and @has_kept_waits(old self)
    and @has_kept_blocked_tasks(old self)
  claim identical(self, Queue {
    ..old self,
    line: @line,
    waits: @waits,
    unfinished_ids: @unfinished_ids,
    tasks_added: @tasks_added,
  })

  (id, task) = new_task(work, kind, urgency, edit @tasks_added, edit @unfinished_ids)
  borrowers = @waits.block(Blocked { task, first_frame }, awaited)
  proof borrowers_are_those_that_move(old self, @waits, borrowers, urgency)
  @line.move_borrowers(borrowers, @frames_begun)
  id
}

// Gives out the next id, records it as unfinished, and returns it with its task.
fn new_task<Work: Owned>(
  take work: Work,
  take kind: Kind,
  urgency: Urgency,
  edit tasks_added: Int,
  edit unfinished_ids: IdSet,
) -> (TaskId, Task<Work>) {
  id = TaskId(tasks_added)
  tasks_added += 1
  unfinished_ids.add(id)
  (id, Task { id, kind, urgency, own_urgency: urgency, work })
}

// Puts a task at the back of the line, with whatever urgency is lent to it now.
fn line_up<Work: Owned>(
  take task: Task<Work>,
  edit line: Line<Work>,
  waits: Waits<Work>,
  frame_number: Int,
) {
  task.urgency = waits.urgency_for(task)
  line.push(task, frame_number)
}

// Sets a task's own urgency, at any time, and returns whether it's still in the queue. It keeps any
// higher one that's lent to it. If it's in line and its urgency changes, it goes to the back and
// its wait starts again. Setting the urgency that it was last given changes nothing.
// If it's blocked, the tasks in line that it lends to rise or fall at once.
//
// So that it can't starve, a task that has lost its wait in 100 frames isn't moved down again until
// it has had a step.
pub fn Queue.set_urgency(edit self, id: TaskId, urgency: Urgency) -> ignorable Bool fails Misuse {
  claim fails == (Int(id) < 0 or Int(id) >= old @tasks_added)
  claim if succeeds { result == (old self).has(id) }
  claim if fails or not (old self).has(id) { identical(self, old self) }

  // No task is dropped, freed or let into this frame.
  claim every other: TaskId {
    @has(other) == (old self).has(other)
      and @is_held(other) == (old self).is_held(other)
      and @is_blocked(other) == (old self).is_blocked(other)
  }

  // A task that's running, held or blocked keeps all but its own urgency.
  claim if succeeds and old @running is some(ran) and ran.task == id {
    @running == Running { ..ran, own_urgency: urgency }
  } else {
    @running == old @running
  }

  claim if succeeds {
    identical(@held.tasks, (old @held.tasks).map(task => {
      if task.id == id { Task { ..task, own_urgency: urgency } } else { task }
    }))
  }

  claim if succeeds { @waits.has_set_own_urgency(id, urgency, old @waits) }

  // Only this task moves, or if it's blocked, those that it raises or lowers.
  claim if succeeds and @is_blocked(id) {
    @has_passed_on(id, urgency, old self)
  } else if succeeds and @has(id) and not @is_held(id) and not @is_running(id) {
    @has_set_in_line(id, urgency, old self)
  } else {
    identical(@line, old @line)
  }

  // The claim above only speaks of a lessened loan if a blocked task was lowered. This one holds
  // whichever task was set, and whichever way.
  claim @has_taken_back_loans(old self)

  // A task that isn't moved loses no ground.
  claim @has_served_nothing(old self)

  // The urgency that it was last given changes nothing, apart from the line's index.
  claim if (old self).was_last_given(id, urgency) {
    identical(self, Queue { ..old self, line: @line, held: @held })
      and identical(@held.tasks, old @held.tasks)
      and every place: Place<Work> { @is_waiting(place) == (old self).is_waiting(place) }
  }

  claim identical(self, Queue {
    ..old self,
    line: @line,
    held: @held,
    waits: @waits,
    running: @running,
  })

  if not @has_given_out(id) { fail :unknown_task }
  proof a_task_has_one_own_urgency(self, id, urgency)
  match @status(id) {
    :not_in_queue => return false
    :running => if edit @running is some(running) { running.own_urgency = urgency }
    :held => @held.set_own_urgency(id, urgency)
    :in_line => @line.set_own_urgency(id, urgency, @waits.lent_to(id), @frames_begun)
    :blocked => @set_blocked_urgency(id, urgency)
  }

  proof no_ground_is_lost(self, old self)
  true
}

// Sets a blocked task's own urgency, and moves the tasks in line that are then lent more or less.
fn Queue.set_blocked_urgency(edit self, id: TaskId, urgency: Urgency) {
  proved require @is_blocked(id)

  claim @waits.has_set_own_urgency(id, urgency, old @waits) and @has_kept_waits(old self)
  claim every other: TaskId { @line.copies(other) == (old @line).copies(other) }
  claim @has_passed_on(id, urgency, old self) and @has_taken_back_loans(old self)
  claim if (old self).own_urgency_of(id) == urgency { identical(self, old self) }
  claim @has_kept_tasks_behind(old self) and @has_set_no_task_back(old self)
  claim @has_counted_restarts(old self)
  claim identical(self, Queue { ..old self, line: @line, waits: @waits })

  borrowers = @waits.set_own_urgency(id, urgency)
  proof borrowers_are_those_that_move(old self, @waits, borrowers, urgency)
  @line.move_borrowers(borrowers, @frames_begun)
}

// Drops the tasks that match and all that wait for them, and returns how many there were. It looks
// at every task but a running one, which is dropped by finishing its step with `:give_up`.
pub fn Queue.cancel_where(edit self, matches: pure fn(TaskId, Work) -> Bool) -> ignorable Int {
  // Of the tasks that aren't blocked, just those that match are dropped, and the others keep their
  // places.
  claim every place: Place<Work> {
    @line.has(place) == ((old @line).has(place) and not matches(place.task.id, place.task.work))
  }

  claim identical(@held.tasks, (old @held.tasks).filter(task => not matches(task.id, task.work)))

  // A blocked task is dropped just if it matches, or if one that it waits for is dropped.
  claim every id: TaskId {
    @is_blocked(id)
      == ((old @waits).as_added(id) is some(blocked)
        and not matches(id, blocked.task.work)
        and not @has_lost_an_awaited_task(id, old self))
  }

  claim identical(self, Queue {
    ..old self,
    line: @line,
    held: @held,
    waits: @waits,
    unfinished_ids: @unfinished_ids,
  })

  claim result == (old self).task_count() - @task_count()

  count_before = @task_count()
  var canceled = @line.remove_where(matches)
  canceled.append(@held.remove_where(matches))
  canceled.append(@waits.ids_where(matches))
  spec matched = canceled

  // These two steps show that a blocked task is only dropped if it matches or loses an awaited one.
  prove @has_taken_matches(matched, matches, old self)
  drop_with_waiters(canceled, edit @waits, edit @unfinished_ids)
  prove @has_lost_just_what_was_dropped(matched, old self)
  count_before - @task_count()
}

fn drop_with_waiters<Work: Owned>(
  take ids: List<TaskId>,
  edit waits: Waits<Work>,
  edit unfinished_ids: IdSet,
) {
  proved require waits.is_settled()

  claim waits.is_settled()
  claim every id: TaskId {
    unfinished_ids.has(id)
      == ((old unfinished_ids).has(id) and not waits.has_dropped(id, old ids, old waits))
  }

  claim every id: TaskId {
    waits.has_dropped(id, old ids, old waits)
      == ((old ids).has(id) or any other: TaskId {
        (old waits).waits_for(id, other) and waits.has_dropped(other, old ids, old waits)
      })
  }

  claim every id: TaskId {
    identical(
      waits.as_added(id),
      if waits.has_dropped(id, old ids, old waits) { none } else { (old waits).as_added(id) },
    )
  }

  claim every waiter: TaskId {
    every other: TaskId {
      waits.waits_for(waiter, other)
        == ((old waits).waits_for(waiter, other) and waits.is_blocked(waiter))
    }
  }

  claim every id: TaskId { not waits.lent_to(id).is_above((old waits).lent_to(id)) }

  ids.append(waits.all_waiting_for(ids))
  waits.remove(ids)
  for at, id in ids {
    invariant every each: TaskId {
      unfinished_ids.has(each) == ((old unfinished_ids).has(each) and not ids[..at].has(each))
    }

    unfinished_ids.remove(id)
  }
}

// Begins a frame that has this much time for steps, which is negative if it's already late.
pub fn Queue.begin_frame(edit self, time_left: Duration) fails Misuse {
  claim fails == (old @frame is not none)
  claim @frame is not none
  claim if succeeds { @time_left() == time_left } else { identical(self, old self) }
  claim if succeeds { @time_at_start() == time_left }
  claim if succeeds {
    @frames_begun == old @frames_begun + 1 and @blames(:late_start, old self, none)
  }

  // A write that was put off stays so, and the urgencies keep their turns.
  claim @has_put_off_a_write() == (old self).has_put_off_a_write()
    and @last_served() == (old self).last_served()
  claim if succeeds { not @has_faced_overdue() }
  claim identical(self, Queue {
    ..old self,
    overdue: @overdue,
    frame: @frame,
    frames_begun: @frames_begun,
  })

  if @frame is not none { fail :frame_not_ended }
  @frames_begun += 1
  @frame = Frame.new(@frames_begun, time_left)
  @overdue.begin_frame()
}

// Starts a step, or returns none if no task can have one in what's left of this frame.
pub fn Queue.next_step(edit self) -> Step<Work>? fails Misuse {
  claim fails == (old @frame is none or old @running is not none)
  claim if fails { identical(self, old self) }
  claim @time_left() == (old self).time_left() and @overruns() == (old self).overruns()

  // A step that isn't expected to fit is marked as forced, and its task is overdue.
  claim if succeeds and result is some(step) {
    step.predicted == (old self).predict(step.kind)
      and step.is_forced == (step.predicted > (old self).time_left())
      and if step.is_forced { (old self).is_overdue(step.task) }
  }

  // Only the overdue task that's owed a step is ever forced, and its urgency has then had its turn.
  // Any other step has to leave time for it.
  claim every place: Place<Work> {
    if succeeds and result is some(step) and @has_taken(place, old self) {
      if (old self).is_owed_a_step(place) {
        @is_done_with_overdue() and @last_served() == place.task.urgency
      } else {
        not step.is_forced
          and (old self).fits_beside_overdue(place)
          and @last_served() == (old self).last_served()
      }
    }
  }

  // That task goes first, or if it's a write that no earlier frame has put off, before any other
  // write.
  claim every owed: Place<Work> {
    if succeeds and (old self).is_owed_a_step(owed) and @is_waiting(owed) {
      owed.task.kind.access == :write
        and result is some(step)
        and step.kind.access != :write
        and not @is_done_with_overdue()
        and @overdue.stage == :put_off
        and old @overdue.stage != :carried_over
    }
  }

  // A write only counts as put off if this call's step went ahead of it.
  claim if succeeds and @has_put_off_a_write() {
    result is not none
      and any owed: Place<Work> { (old self).is_owed_a_step(owed) and @is_waiting(owed) }
  }

  // An overdue task that's left waiting never loses ground, and gains some when another is served.
  claim every late: Place<Work> {
    if @is_overdue_at(late) {
      @served_before(late) + Int(@is_done_with_overdue())
        <= (old self).served_before(late) + Int((old self).is_done_with_overdue())
    }
  }

  // If any task is overdue, one of them is owed a step.
  claim every late: Place<Work> {
    if succeeds and (old self).is_overdue_at(late) and not (old self).is_done_with_overdue() {
      any owed: Place<Work> { (old self).is_owed_a_step(owed) }
    }
  }

  claim if succeeds and result is some(step) {
    (old self).has(step.task)
      and not (old self).is_held(step.task)
      and not (old self).is_blocked(step.task)
      and @is_running(step.task)
  }

  claim if succeeds and result is some(step) {
    @is_done_reading() == ((old self).is_done_reading() or step.kind.access == :write)
  }

  // More urgent tasks go first, and equally urgent ones go in turn. The overdue task only passes
  // more urgent ones.
  claim every place: Place<Work> {
    every other: Place<Work> {
      if succeeds
          and @has_taken(place, old self)
          and (old self).fits(other)
          and other.is_ahead_of(place) {
        (old self).may_pass(place, other)
          or ((old self).is_owed_a_step(place) and other.task.urgency != place.task.urgency)
      }
    }
  }

  // No read but the overdue one starts while a more urgent task is midway and could start.
  claim every place: Place<Work> {
    every other: Place<Work> {
      if succeeds
          and @has_taken(place, old self)
          and place.task.kind.access == :read
          and (old self).fits(other)
          and other.task.is_midway
          and other.is_ahead_of(place) {
        (old self).is_owed_a_step(place) or other.task.urgency == place.task.urgency
      }
    }
  }

  // Any read but the overdue one leaves an eighth of the frame, if a more urgent write could start.
  claim every place: Place<Work> {
    every other: Place<Work> {
      if succeeds
          and @has_taken(place, old self)
          and place.task.kind.access == :read
          and (old self).fits(other)
          and other.task.kind.access == :write
          and other.task.urgency.is_above(place.task.urgency) {
        (old self).is_owed_a_step(place) or (old self).leaves_an_eighth(place)
      }
    }
  }

  // There's a step whenever one fits.
  claim if succeeds and result is none {
    every place: Place<Work> { not (old self).fits(place) }
  }

  claim every id: TaskId { @has(id) == (old self).has(id) }

  // The step is of a task that was in line, and the others keep their places.
  claim if succeeds and result is some(step) {
    any lane in old @line.lanes { @has_started(step, lane.first_place(), old self) }
  } else {
    identical(self, Queue { ..old self, overdue: @overdue })
      and @overdue.differs_only_in_stage(old @overdue)
      and @is_done_with_overdue() == (old self).is_done_with_overdue()
  }

  claim identical(self, Queue {
    ..old self,
    line: @line,
    frame: @frame,
    running: @running,
    overdue: @overdue,
  })

  edit frame = @frame else fail :no_frame
  if @running is not none { fail :step_not_finished }

  proof fronts_stand_for_all(@line)
  overdue_at = if @overdue.can_come_in(frame) {
    find_overdue(@line, @patience, frame.number, @overdue.last_served)
  } else {
    none
  }

  prove every place: Place<Work> {
    (old self).is_owed_a_step(place)
      == (overdue_at is some(owed_at) and identical(place, @line.lanes[owed_at].first_place()))
  }

  chosen = choose(@line, @estimates, frame, overdue_at, @overdue.can_be_put_off())
  match overdue_at {
    none => @overdue.skip()
    some(owed_at) if owed_at == chosen => @overdue.give(@line.lanes[owed_at].urgency)
    some(_) => @overdue.put_off()
  }

  task = @line.pop(try chosen)
  frame.start_step(task.kind.access)
  predicted = @estimates.predict(task.kind)
  is_forced = predicted > frame.time_left
  start = StepStart { frame: frame.number, next_turn: @line.next_turn }
  @running = Running.new(task, start, predicted, is_forced)
  Step { task: task.id, kind: take task.kind, work: take task.work, predicted, is_forced }
}

// Reports how long the running step took. If its task has more to do, it goes to the back of the
// line. If it's done, so do the tasks that this frees.
pub fn Queue.finish_step(edit self, took: Duration, take outcome: Outcome<Work>) fails Misuse {
  claim fails == (old @frame is none or old @running is none or took < 0s)
  claim if succeeds {
    @time_left() == (old self).time_left() - took
  } else {
    identical(self, old self)
  }

  claim if succeeds and old @running is some(ran) and old @frame is some(frame) {
    step = TimedStep {
      task: ran.task,
      kind: ran.kind,
      predicted: (old self).predict(ran.kind),
      took,
    }

    crowded_out_by = (old @overdue).what_crowded_out(step, step.predicted > frame.time_left, frame)
    @blames((old self).cause_for(step), old self, crowded_out_by)
  }

  // The kind starts over just if the step turned out to fit, and was either forced, or the frame's
  // overdue step and its kind's first since the previous frame began.
  claim if succeeds and old @running is some(ran) {
    @estimates.has_learned(
      ran.kind,
      took,
      @frames_begun,
      old @estimates,
      starts_over: took <= (old self).time_left()
        and ((old self).predict(ran.kind) > (old self).time_left()
          or ((old self).is_running_overdue() and (old self).has_been_idle(ran.kind))),
    )
  }

  claim if succeeds and old @running is some(ran) { @has_followed(old outcome, ran, old self) }
  claim if succeeds { @has_lost_just_what_ended(old outcome, old self) }
  claim if old outcome is not :done { @has_kept_waits(old self) }
  claim if succeeds and old outcome is :next_frame(_) and old @running is some(ran) {
    @is_held(ran.task)
  }

  claim if succeeds { @frame is not none and @running is none }
  claim @overdue.stage == old @overdue.stage
    and @last_served() == (old self).last_served()
    and @is_done_with_overdue() == (old self).is_done_with_overdue()

  if @frame is none { fail :no_frame }
  if took < 0s { fail :negative_time }
  ran = @running else fail :no_step
  step = TimedStep { task: ran.task, kind: ran.kind, predicted: ran.predicted, took }
  is_forced = ran.is_forced
  @follow(outcome)

  // Each of these looks at the frame and the estimates as they were when the step started.
  edit frame = @frame else panic("the frame is still under way")
  was_guess = not @estimates.has_timed(step.kind)
  starts_over = @overdue.makes_kind_forget(step, is_forced, frame, @estimates)
  crowded_out_by = @overdue.what_crowded_out(step, is_forced, frame)
  @overdue.finish_step(step, frame.time_left)

  @estimates.learn(step.kind, took, frame.number, starts_over)
  frame.finish_step(step, is_forced, was_guess, crowded_out_by)
}

// Sends the running task, and those that wait for it, where its step's outcome says.
fn Queue.follow(edit self, take outcome: Outcome<Work>) {
  proved require @running is not none

  claim old @running is some(ran) and @has_followed(old outcome, ran, old self)
  claim @has_lost_just_what_ended(old outcome, old self)
  claim if old outcome is not :done { @has_kept_waits(old self) }
  claim @has_kept_blocked_tasks(old self) and @has_kept_work_for_next_frame(old self)
  claim @has_set_no_task_back(old self) and @has_kept_tasks_behind(old self)
  claim @has_counted_restarts(old self)
  claim identical(self, Queue {
    ..old self,
    line: @line,
    held: @held,
    waits: @waits,
    unfinished_ids: @unfinished_ids,
    running: none,
  })

  running = @running.take() else panic("a step is running")
  id = running.task
  match take outcome {
    :done => {
      @unfinished_ids.remove(id)
      freed = @waits.finish(id)
      spec all_freed = freed
      release(freed, edit @line, edit @held, @waits, @frames_begun)
      proof only_blocked_tasks_are_freed(all_freed, @line, @held, @waits, old self)
    }
    :more(work) => {
      line_up(running.into_task(work, is_midway: true), edit @line, @waits, @frames_begun)
    }
    :next_frame(work) => @held.push(running.into_task(work, is_midway: false))
    :give_up => drop_with_waiters([id], edit @waits, edit @unfinished_ids)
  }
}

// Puts tasks that are no longer blocked in line, or holds those that are for the next frame.
fn release<Work: Owned>(
  take freed: List<Blocked<Work>>,
  edit line: Line<Work>,
  edit held: Held<Work>,
  waits: Waits<Work>,
  frame_number: Int,
) {
  spec all = old freed

  claim line.has_added(waits.joining_in(frame_number, all), old line, frame_number)
  claim identical(held.tasks, (old held).tasks + held_in(frame_number, all))
  claim every id: TaskId {
    line.copies(id) + held.copies(id)
      == (old line).copies(id) + (old held).copies(id) + all.count(each => each.task.id == id)
  }

  claim every each in all {
    if each.first_frame > frame_number { held.copies(each.task.id) > 0 }
  }

  claim every id: TaskId { held.copies(id) >= (old held).copies(id) }
  claim every place: Place<Work> {
    if (old line).has(place) {
      line.peers_ahead_of(place) <= (old line).peers_ahead_of(place)
    }
  }

  for at, blocked in take freed {
    invariant every id: TaskId {
      line.copies(id) + held.copies(id)
        == (old line).copies(id)
          + (old held).copies(id)
          + all[..at].count(each => each.task.id == id)
    }

    invariant every each in all[..at] {
      if each.first_frame > frame_number { held.copies(each.task.id) > 0 }
    }

    if blocked.first_frame <= frame_number {
      line_up(take blocked.task, edit line, waits, frame_number)
    } else {
      held.push(take blocked.task)
    }
  }
}

// Tells the queue that no more than this is left of the frame, because time has gone outside its
// steps. It's refused during a step, whose time would then be counted twice.
pub fn Queue.lower_time_left(edit self, time_left: Duration) fails Misuse {
  claim fails == (old @frame is none or old @running is not none)
  claim if succeeds {
    @time_left() == min((old self).time_left(), time_left) and @blames(:other_work, old self, none)
  } else {
    identical(self, old self)
  }

  claim identical(self, Queue { ..old self, frame: @frame })

  edit frame = @frame else fail :no_frame
  if @running is not none { fail :step_not_finished }
  frame.lower_time_left(time_left, :other_work)
}

// Ends the frame, which is allowed even if more steps would fit.
pub fn Queue.end_frame(edit self) -> Report fails Misuse {
  claim fails == (old @frame is none or old @running is not none)
  claim every id: TaskId { @has(id) == (old self).has(id) }
  claim if succeeds { @frame is none and @held.tasks.is_empty() } else { identical(self, old self) }
  claim if succeeds { @has_lined_up(old @held.tasks, old self) }
  claim identical(self, Queue { ..old self, line: @line, held: @held, frame: @frame })

  claim if succeeds { result.overruns == (old self).overruns() }
  claim if succeeds {
    result.time_left == (old self).time_left() and explains_debt(result.overruns, result.time_left)
  }

  if @running is not none { fail :step_not_finished }
  frame = @frame.take() else fail :no_frame
  released = @held.take_all()
  spec all_released = released
  for at, task in take released {
    invariant @line.has_added(
      all_released[..at].map(each => @waits.as_joining(each)),
      old @line,
      @frames_begun,
    )
    invariant every id: TaskId {
      @line.copies(id) == (old @line).copies(id) + all_released[..at].count(each => each.id == id)
    }

    line_up(task, edit @line, @waits, @frames_begun)
  }

  frame.report()
}

// Runs long random sessions, and watches from outside for a breach of any rule in NOTES.md. The
// watcher knows nothing of how the queue chooses, and only sees what a caller would.
import interframe {
  Access, Cause, Kind, Outcome, Overrun, Patience, Queue, Report, Spender, Step, TaskId, TimedStep,
  Urgency,
}
import random

data Watched {
  id: TaskId,
  kind: Kind,
  urgency: Urgency,
  own_urgency: Urgency,
  // The unfinished tasks that it waits for, directly or through others.
  needs: Set<TaskId> = Set(),
  // The task's work is the number of steps that it has had.
  steps: Int = 0,
  // The frame in which it was added or had its last step.
  since: Int,
  is_held: Bool,
  is_midway: Bool = false,
  // The frame by which it must have had its next step.
  deadline: Int = 0,
  // The tasks that have had steps since it joined the line.
  waited_for: List<TaskId> = [],
}

type Watcher {
  queue: Queue<Int>,
  patience: Patience,
  has_waits: Bool,
  has_changes: Bool,
  // The unfinished tasks that aren't blocked, in the order that they joined the line.
  tasks: List<Watched> = [],
  blocked: List<Watched> = [],
  frame: Int = 0,
  began_with: Duration = 0s,
  time_left: Duration = 0s,
  // This frame's steps so far.
  steps: List<Step<Int>> = [],
  // All that has taken time from this frame, with the time left before and after it.
  spent: List<(Spender, Duration, Duration)> = [],
  // What this frame's report should list so far.
  overruns: List<Overrun> = [],
  timed_kinds: Set<Kind> = Set(),
}

fn Watcher.patience_for(self, urgency: Urgency) -> Int {
  [@patience.high, @patience.normal, @patience.low][Int(urgency)]
}

fn Watcher.is_overdue(self, task: Watched) -> Bool {
  frames_missed = @frame - task.since - 1
  frames_missed >= @patience_for(task.urgency)
}

fn Watcher.can_start(self, task: Watched) -> Bool {
  has_written = @steps.any(step => step.kind.access == :write)
  not task.is_held and not (task.kind.access == :read and has_written)
}

fn Watcher.fits(self, task: Watched) -> Bool { @queue.predict(task.kind) <= @time_left }

fn Watcher.lent_to(self, id: TaskId) -> Urgency {
  var urgency = Urgency.low
  for other in @blocked {
    if other.needs.has(id) and Int(other.own_urgency) < Int(urgency) { urgency = other.own_urgency }
  }

  urgency
}

fn Watcher.urgency_for(self, task: Watched) -> Urgency {
  Urgency.all[min(Int(task.own_urgency), Int(@lent_to(task.id)))]
}

// Once a task is overdue, its urgency is served at least every third frame.
fn Watcher.enqueue(edit self, task: Watched) {
  urgency = @urgency_for(task)
  ahead = @tasks.count(other => other.urgency == urgency)
  deadline = @frame + @patience_for(urgency) + 3 * (ahead + 1)
  @tasks.push(Watched { ..task, urgency, since: @frame, deadline, waited_for: [] })
}

fn Watcher.add(edit self, kind: Kind, urgency: Urgency, for_next_frame: Bool, in_frame: Bool) {
  id = if for_next_frame {
    @queue.add_for_next_frame(0, kind, urgency)
  } else {
    @queue.add(0, kind, urgency)
  }

  expect @tasks.all(task => task.id != id)
  @enqueue(Watched {
    id,
    kind,
    urgency,
    own_urgency: urgency,
    since: @frame,
    is_held: for_next_frame and in_frame,
  })
}

// `waits_for` has only unfinished tasks, and at least one.
fn Watcher.add_blocked(
  edit self,
  waits_for: [TaskId],
  kind: Kind,
  urgency: Urgency,
  is_held: Bool,
) {
  id = if is_held {
    @queue.add_for_next_frame_after(waits_for, 0, kind, urgency)
  } else {
    @queue.add_after(waits_for, 0, kind, urgency)
  }

  var needs = Set.of(waits_for)
  for other in @blocked {
    if waits_for.has(other.id) { needs.add_all(other.needs) }
  }

  @blocked.push(Watched { id, kind, urgency, own_urgency: urgency, needs, since: @frame, is_held })
  @see_loan(needs, urgency)
}

fn Watcher.see_loan(edit self, needs: Set<TaskId>, urgency: Urgency) {
  @see_moves(@tasks.filter(task => needs.has(task.id) and Int(urgency) < Int(task.urgency)))
}

// Moves those of these tasks that are in line, if their urgencies change.
fn Watcher.see_moves(edit self, tasks: [Watched]) {
  moved = tasks.filter(task => not task.is_held and @urgency_for(task) != task.urgency)
  @tasks.retain(task => not moved.has(task))
  for task in moved.sorted_by(task => Int(task.urgency)) { @enqueue(task) }
}

// The task isn't running. No session is long enough for one to lose 100 waits.
fn Watcher.set_urgency(edit self, id: TaskId, urgency: Urgency) {
  ids = (@tasks + @blocked).map(task => task.id)
  statuses = ids.map(each => @queue.status(each))
  expect @queue.set_urgency(id, urgency)
  expect ids.map(each => @queue.status(each)) == statuses

  if @blocked.find_where(task => task.id == id) is some(at) {
    was_lent = Map.of(@tasks, task => (task.id, @lent_to(task.id)))
    @blocked[at].own_urgency = urgency
    @see_moves(@tasks.filter(task => Int(@lent_to(task.id)) > Int(was_lent[task.id])))
    return @see_loan(@blocked[at].needs, urgency)
  }

  at = @tasks.find_where(task => task.id == id and task.own_urgency != urgency) else return
  @tasks[at].own_urgency = urgency
  @see_moves([@tasks[at]])
}

fn Watcher.see_done(edit self, id: TaskId) {
  for edit task in @blocked { task.needs.swap_remove(id) }
  freed = @blocked.filter(task => task.needs.is_empty())
  @blocked.retain(task => not task.needs.is_empty())
  for task in freed { @enqueue(task) }
}

// Returns how many tasks went with it.
fn Watcher.see_drop(edit self, id: TaskId) -> ignorable Int {
  count = @blocked.count(task => task.needs.has(id))
  @tasks.retain(task => task.id != id)
  @blocked.retain(task => task.id != id and not task.needs.has(id))
  count
}

// Checks a step that has just started, and returns its task.
fn Watcher.see_step(edit self, step: Step<Int>) -> Watched {
  at = @tasks.find_where(task => task.id == step.task)
    else panic("a finished, dropped or blocked task ran")
  task = @tasks[at]
  expect step.work == task.steps and step.kind == task.kind and @can_start(task)
  expect step.predicted == @queue.predict(task.kind) and step.is_forced == not @fits(task)
  if step.is_forced {
    expect @is_overdue(task) and @steps.all(earlier => not earlier.is_forced)
  }

  // A task only goes out of order if it's a read that's having its first step of the frame or
  // leaves half of it, and only passes another read that could be too slow to precede an overdue
  // write. Even a read gets no second step while an equally urgent task waits, and has to be
  // overdue to go before a more urgent one that's midway, or to leave a more urgent write less than
  // an eighth of the frame.
  is_first_step = @steps.all(earlier => earlier.task != task.id)
  leaves_half = (@time_left - step.predicted) * 2 >= @began_with
  may_pass = task.kind.access == :read and (is_first_step or leaves_half)
  for other_at, other in @tasks {
    if not @can_start(other) or not @fits(other) { continue }
    if other.urgency == task.urgency { expect not other.waited_for.has(task.id) }
    if other.is_midway and Int(other.urgency) < Int(task.urgency) { expect @is_overdue(task) }
    if other.kind.access == :write and Int(other.urgency) < Int(task.urgency) {
      expect @is_overdue(task) or (@time_left - step.predicted) * 8 >= @began_with
    }

    if may_pass and (other.kind.access != :read or @may_be_squeezed_out(other)) { continue }
    if other.urgency == task.urgency { expect other_at >= at }
    if Int(other.urgency) < Int(task.urgency) { expect @is_overdue(task) }
  }

  for edit other in @tasks { other.waited_for.push(step.task) }
  @steps.push(step)
  @tasks.remove(at)
}

fn Watcher.may_be_squeezed_out(self, task: Watched) -> Bool {
  @steps.all(step => step.kind.access != :write) and @tasks.any(other => {
    other.id != task.id
      and other.kind.access == :write
      and @is_overdue(other)
      and @queue.predict(other.kind) + @queue.predict(task.kind) > @time_left
  })
}

// Takes time from the frame, and blames `cause` for the part that's past the deadline.
fn Watcher.spend(edit self, time: Duration, spender: Spender, cause: Cause) {
  var crowded_out_by: Spender? = none
  if cause is :forced(step) and step.kind.access == :write and @steps.size > 1 {
    crowded_out_by = @spent.first_where(((_, before, after)) => before >= step.predicted > after)?.0
  }

  @spent.push((spender, @time_left, @time_left - time))
  @time_left -= time
  excess = min(time, -@time_left)
  if excess > 0s { @overruns.push(Overrun { cause, excess, crowded_out_by }) }
}

fn Watcher.maybe_do_other_work(edit self, edit rng: random.Rng) {
  if rng.below(10) > 0 { return }
  @spend(1ms, :other_work, :other_work)
  @queue.lower_time_left(@time_left)
}

fn Watcher.see_finish(edit self, step: Step<Int>, took: Duration) {
  timed = TimedStep { task: step.task, kind: step.kind, predicted: step.predicted, took }
  cause: Cause = if step.is_forced {
    :forced(timed)
  } else if @timed_kinds.has(step.kind) {
    :underestimated(timed)
  } else {
    :wrong_guess(timed)
  }

  @spend(took, :step(timed), cause)
  @timed_kinds.add(step.kind)
}

fn Watcher.see_report(edit self, report: Report) {
  expect report.frame == @frame and report.step_count == @steps.size
  expect report.time_left == @time_left
  expect report.overruns == @overruns
  expect report.overruns.all(overrun => overrun.excess > 0s)
  expect report.overruns.sum(overrun => overrun.excess.micros()) == max(-@time_left.micros(), 0)

  // No time was wasted, and nothing has starved.
  expect not @tasks.any(task => @can_start(task) and @fits(task))
  expect @tasks.all(task => task.deadline > @frame)

  held = @tasks.filter(task => task.is_held)
  @tasks.retain(task => not task.is_held)
  for task in held { @enqueue(Watched { ..task, is_held: false }) }
  for edit task in @blocked { task.is_held = false }
  @steps.clear()
  @spent.clear()
  @overruns.clear()
}

// A frame is under way just if a task is running.
fn Watcher.meddle(edit self, edit rng: random.Rng, running: TaskId?) {
  ids = (@tasks + @blocked).map(task => task.id)
  if ids.size < 12 and rng.below(2) == 0 {
    kind = Kind { name: "{rng.below(2)}", access: Access.all[rng.below(3)] }
    urgency = Urgency.all[rng.below(3)]
    for_next_frame = rng.below(4) == 0
    in_frame = running is not none

    var waits_for = ids.filter(_ => @has_waits and rng.below(8) == 0)
    if running is some(id) and @has_waits and rng.below(4) == 0 { waits_for.push(id) }
    if waits_for.is_empty() {
      @add(kind, urgency, for_next_frame, in_frame)
    } else {
      @add_blocked(waits_for, kind, urgency, is_held: for_next_frame and in_frame)
    }
  }

  if @has_changes and rng.below(2) == 0 and rng.choice(ids) is some(changed) {
    @set_urgency(changed, Urgency.all[rng.below(3)])
  }

  if rng.below(30) == 0 and rng.choice(ids) is some(canceled) {
    expect @queue.cancel_where((id, _) => id == canceled) == 1 + @see_drop(canceled)
  }
}

fn Watcher.run_frame(edit self, edit rng: random.Rng) {
  @meddle(edit rng, running: none)
  @frame += 1
  @time_left = (rng.below(12) - 1) * 1ms
  @began_with = @time_left
  @queue.begin_frame(@time_left)
  if @time_left < 0s {
    @overruns.push(Overrun { cause: :late_start, excess: -@time_left })
  }

  @maybe_do_other_work(edit rng)
  while @queue.next_step() is some(step) {
    var task = @see_step(step)
    @meddle(edit rng, running: step.task)
    if @has_changes and rng.below(8) == 0 {
      task.own_urgency = Urgency.all[rng.below(3)]
      expect @queue.set_urgency(task.id, task.own_urgency) and @queue.status(task.id) == :running
    }

    usual = if task.kind.name == "0" { 1ms } else { 3ms }
    took = [0s, usual, usual, usual, usual, usual, usual + 1ms, 12ms][rng.below(8)]
    task.steps += 1
    outcome: Outcome<Int> = match rng.below(4) {
      0 => if @has_waits and rng.below(5) == 0 { :give_up } else { :done }
      1 => :next_frame(task.steps)
      else => :more(task.steps)
    }

    @queue.finish_step(took, outcome)
    @see_finish(step, took)
    match outcome {
      :done => @see_done(task.id)
      :give_up => @see_drop(task.id)
      :more(_) => @enqueue(Watched { ..task, is_held: false, is_midway: true })
      :next_frame(_) => @enqueue(Watched { ..task, is_held: true, is_midway: false })
    }

    expect @queue.task_count() == @tasks.size + @blocked.size
    @maybe_do_other_work(edit rng)
  }

  @see_report(@queue.end_frame())
}

type FewFrames = Int where 0 <= it <= 9

fn watch(seed: u64, patience: Patience, has_waits: Bool, has_changes: Bool = false) {
  var rng = random.new(seed)
  var watcher = Watcher { queue: Queue.new(patience), patience, has_waits, has_changes }
  for _ in 0..150 { watcher.run_frame(edit rng) }
}

test "no session breaks a rule" (seed: u64, high: FewFrames, normal: FewFrames, low: FewFrames) {
  watch(seed, Patience { high, normal, low }, has_waits: false)
}

test "no session with waits breaks a rule" (
  seed: u64,
  high: FewFrames,
  normal: FewFrames,
  low: FewFrames,
) {
  watch(seed, Patience { high, normal, low }, has_waits: true)
}

test "no session in which urgencies change breaks a rule" (
  seed: u64,
  frames: [FewFrames; 3],
  has_waits: Bool,
) {
  patience = Patience { high: frames[0], normal: frames[1], low: frames[2] }
  watch(seed, patience, has_waits, has_changes: true)
}

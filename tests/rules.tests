// Runs long random sessions, and watches from outside for a breach of any rule in NOTES.md. The
// watcher knows nothing of how the queue chooses, and only sees what a caller would.
import interframe {
  Access, Cause, Kind, Outcome, Overrun, Patience, Queue, Report, Step, TaskId, TimedStep, Urgency,
}
import random

data Watched {
  id: TaskId,
  kind: Kind,
  urgency: Urgency,
  // The task's work is the number of steps that it has had.
  steps: Int = 0,
  // The frame in which it was added or had its last step.
  since: Int,
  is_held: Bool,
  is_midway: Bool = false,
  // The frame by which it must have had its next step.
  deadline: Int = 0,
  // The tasks that have had steps since it joined the line.
  waited_for: List<TaskId> = [],
}

type Watcher {
  queue: Queue<Int>,
  patience: Patience,
  // The unfinished tasks, in the order that they joined the line.
  tasks: List<Watched> = [],
  frame: Int = 0,
  began_with: Duration = 0s,
  time_left: Duration = 0s,
  // This frame's steps so far.
  steps: List<Step<Int>> = [],
  // What this frame's report should list so far.
  overruns: List<Overrun> = [],
  timed_kinds: Set<Kind> = Set(),
}

fn Watcher.patience_for(self, urgency: Urgency) -> Int {
  [@patience.high, @patience.normal, @patience.low][Int(urgency)]
}

fn Watcher.is_overdue(self, task: Watched) -> Bool {
  frames_missed = @frame - task.since - 1
  frames_missed >= @patience_for(task.urgency)
}

fn Watcher.can_start(self, task: Watched) -> Bool {
  has_written = @steps.any(step => step.kind.access == :write)
  not task.is_held and not (task.kind.access == :read and has_written)
}

fn Watcher.fits(self, task: Watched) -> Bool { @queue.predict(task.kind) <= @time_left }

// Once a task is overdue, its urgency is served at least every third frame.
fn Watcher.enqueue(edit self, task: Watched) {
  ahead = @tasks.count(other => other.urgency == task.urgency)
  deadline = @frame + @patience_for(task.urgency) + 3 * (ahead + 1)
  @tasks.push(Watched { ..task, since: @frame, deadline, waited_for: [] })
}

fn Watcher.add(edit self, kind: Kind, urgency: Urgency, for_next_frame: Bool, in_frame: Bool) {
  id = if for_next_frame {
    @queue.add_for_next_frame(0, kind, urgency)
  } else {
    @queue.add(0, kind, urgency)
  }

  expect @tasks.all(task => task.id != id)
  @enqueue(Watched { id, kind, urgency, since: @frame, is_held: for_next_frame and in_frame })
}

// Checks a step that has just started, and returns its task.
fn Watcher.see_step(edit self, step: Step<Int>) -> Watched {
  at = @tasks.find_where(task => task.id == step.task) else panic("a finished task ran again")
  task = @tasks[at]
  expect step.work == task.steps and step.kind == task.kind and @can_start(task)
  expect step.predicted == @queue.predict(task.kind) and step.is_forced == not @fits(task)
  if step.is_forced {
    expect @is_overdue(task) and @steps.all(earlier => not earlier.is_forced)
  }

  // A task only goes out of order if it's a read that's having its first step of the frame or
  // leaves half of it, and only passes another read that could be too slow to precede an overdue
  // write. Even a read gets no second step while an equally urgent task waits, and has to be
  // overdue to go before a more urgent one that's midway.
  is_first_step = @steps.all(earlier => earlier.task != task.id)
  leaves_half = (@time_left - step.predicted) * 2 >= @began_with
  may_pass = task.kind.access == :read and (is_first_step or leaves_half)
  for other_at, other in @tasks {
    if not @can_start(other) or not @fits(other) { continue }
    if other.urgency == task.urgency { expect not other.waited_for.has(task.id) }
    if other.is_midway and Int(other.urgency) < Int(task.urgency) { expect @is_overdue(task) }
    if may_pass and (other.kind.access != :read or @may_be_squeezed_out(other)) { continue }
    if other.urgency == task.urgency { expect other_at >= at }
    if Int(other.urgency) < Int(task.urgency) { expect @is_overdue(task) }
  }

  for edit other in @tasks { other.waited_for.push(step.task) }
  @steps.push(step)
  @tasks.remove(at)
}

fn Watcher.may_be_squeezed_out(self, task: Watched) -> Bool {
  @steps.all(step => step.kind.access != :write) and @tasks.any(other => {
    other.id != task.id
      and other.kind.access == :write
      and @is_overdue(other)
      and @queue.predict(other.kind) + @queue.predict(task.kind) > @time_left
  })
}

// Takes time from the frame, and blames `cause` for the part that's past the deadline.
fn Watcher.spend(edit self, time: Duration, cause: Cause) {
  @time_left -= time
  excess = min(time, -@time_left)
  if excess > 0s { @overruns.push(Overrun { cause, excess }) }
}

fn Watcher.see_finish(edit self, step: Step<Int>, took: Duration) {
  timed = TimedStep { task: step.task, kind: step.kind, predicted: step.predicted, took }
  cause: Cause = if step.is_forced {
    :forced(timed)
  } else if @timed_kinds.has(step.kind) {
    :underestimated(timed)
  } else {
    :wrong_guess(timed)
  }

  @spend(took, cause)
  @timed_kinds.add(step.kind)
}

fn Watcher.see_report(edit self, report: Report) {
  expect report.frame == @frame and report.step_count == @steps.size
  expect report.time_left == @time_left
  expect report.overruns == @overruns
  expect report.overruns.all(overrun => overrun.excess > 0s)
  expect report.overruns.sum(overrun => overrun.excess.micros()) == max(-@time_left.micros(), 0)

  // No time was wasted, and nothing has starved.
  expect not @tasks.any(task => @can_start(task) and @fits(task))
  expect @tasks.all(task => task.deadline > @frame)

  held = @tasks.filter(task => task.is_held)
  @tasks.retain(task => not task.is_held)
  for task in held { @enqueue(Watched { ..task, is_held: false }) }
  @steps.clear()
  @overruns.clear()
}

fn Watcher.meddle(edit self, edit rng: random.Rng, in_frame: Bool) {
  if @tasks.size < 12 and rng.below(2) == 0 {
    kind = Kind { name: "{rng.below(2)}", access: Access.all[rng.below(3)] }
    @add(kind, Urgency.all[rng.below(3)], for_next_frame: rng.below(4) == 0, in_frame: in_frame)
  }

  if rng.below(30) == 0 and not @tasks.is_empty() {
    canceled = @tasks.remove(rng.below(@tasks.size))
    expect @queue.cancel_where((id, _) => id == canceled.id) == 1
  }
}

fn Watcher.run_frame(edit self, edit rng: random.Rng) {
  @meddle(edit rng, in_frame: false)
  @frame += 1
  @time_left = (rng.below(12) - 1) * 1ms
  @began_with = @time_left
  @queue.begin_frame(@time_left)
  if @time_left < 0s {
    @overruns.push(Overrun { cause: :late_start, excess: -@time_left })
  }

  while @queue.next_step() is some(step) {
    var task = @see_step(step)
    @meddle(edit rng, in_frame: true)

    usual = if task.kind.name == "0" { 1ms } else { 3ms }
    took = [0s, usual, usual, usual, usual, usual, usual + 1ms, 12ms][rng.below(8)]
    task.steps += 1
    outcome: Outcome<Int> = match rng.below(4) {
      0 => :done
      1 => :next_frame(task.steps)
      else => :more(task.steps)
    }

    @queue.finish_step(took, outcome)
    @see_finish(step, took)
    if outcome is not :done {
      @enqueue(Watched {
        ..task,
        is_held: outcome is :next_frame(_),
        is_midway: outcome is :more(_),
      })
    }

    expect @queue.task_count() == @tasks.size

    if rng.below(10) == 0 {
      @spend(1ms, :other_work)
      @queue.lower_time_left(@time_left)
    }
  }

  @see_report(@queue.end_frame())
}

type FewFrames = Int where 0 <= it <= 9

test "no session breaks a rule" (seed: u64, high: FewFrames, normal: FewFrames, low: FewFrames) {
  var rng = random.new(seed)
  patience = Patience { high, normal, low }
  var watcher = Watcher { queue: Queue.new(patience), patience }
  for _ in 0..150 { watcher.run_frame(edit rng) }
}

// Compares the queue with a plain list of tasks, which is chosen from as README.md and NOTES.md
// say. The watcher in rules.tests allows any step that breaks no rule, and this expects one exact
// step.
import interframe { Access, Kind, Outcome, Patience, Queue, Status, Step, TaskId, Urgency }
import random

data Listed {
  id: TaskId,
  kind: Kind,
  // What it last joined the line with, or was moved to.
  urgency: Urgency,
  own_urgency: Urgency,
  work: Int,
  // The tasks that it named, and that aren't done yet.
  waits_for: List<TaskId> = [],
  // Whether it's for the next frame, and the one in which it was added is still under way.
  is_early: Bool = false,
  // How many frames have begun since it joined the line.
  age: Int = 0,
  // How many times it has been moved at an age above 0, since its last step.
  waits_lost: Int = 0,
  // The tasks that have had steps since it joined the line.
  waited_for: List<TaskId> = [],
  latest_outcome: Outcome<Int>? = none,
}

type ModelFrame {
  began_with: Duration,
  time_left: Duration,
  started: List<Listed> = [],
  has_served_overdue: Bool = false,
  // Whether its latest step is its overdue one, and its kind's first since the previous frame
  // began.
  is_timing_anew: Bool = false,
}

type Model {
  patience: Patience,
  // In order of arrival.
  line: List<Listed> = [],
  held: List<Listed> = [],
  // In the order that they were added.
  blocked: List<Listed> = [],
  tasks_added: Int = 0,
  running: Listed? = none,
  frame: ModelFrame? = none,
  last_served: Urgency = :low,
  // Whether the last call of `next_step` gave a step that went ahead of an overdue write.
  is_putting_off: Bool = false,
  // What that was when the last frame ended.
  was_cut_short: Bool = false,
  started_in_previous_frame: List<Listed> = [],
  times: Map<Kind, List<Duration>> = Map(),
}

fn Model.predict(self, kind: Kind) -> Duration {
  times = @times.get(kind) else return kind.first_guess
  slowest_first = times.last_items(8).sorted().reversed()
  slowest_first.get(1) else slowest_first[0]
}

fn Model.status(self, id: TaskId) -> Status {
  if @blocked.any(task => task.id == id) { return :blocked }
  if @held.any(task => task.id == id) { return :held }
  if @line.any(task => task.id == id) { return :in_line }
  if @running?.id == id { :running } else { :not_in_queue }
}

fn Model.task_count(self) -> Int {
  @line.size + @held.size + @blocked.size + Int(@running is not none)
}

// A task only waits for earlier ones, so one pass finds those that wait through others too.
fn Model.all_waiting_for(self, id: TaskId) -> List<Listed> {
  var found = List<Listed>()
  for task in @blocked {
    if task.waits_for.has(id) or found.any(other => task.waits_for.has(other.id)) {
      found.push(task)
    }
  }

  found
}

fn highest_of(tasks: [Listed]) -> Urgency {
  Urgency.all.first_where(urgency => tasks.any(task => task.own_urgency == urgency)) else :low
}

fn Model.lent_to(self, id: TaskId) -> Urgency { highest_of(@all_waiting_for(id)) }

fn Model.urgency_for(self, task: Listed) -> Urgency {
  highest_of(@all_waiting_for(task.id) + [task])
}

fn Model.join(edit self, task: Listed) {
  @line.push(Listed { ..task, urgency: @urgency_for(task), age: 0, waited_for: [] })
}

fn Model.move(edit self, task: Listed) {
  @line.retain(other => other.id != task.id)
  @join(Listed { ..task, waits_lost: task.waits_lost + Int(task.age > 0) })
}

fn Model.lower(edit self, task: Listed) {
  if Int(@urgency_for(task)) > Int(task.urgency) and task.waits_lost < 100 { @move(task) }
}

fn Model.raise_borrowers(edit self) {
  raised = @line.filter(task => Int(@urgency_for(task)) < Int(task.urgency))
  for task in raised.sorted_by(task => Int(task.urgency)) { @move(task) }
}

fn Model.hold_or_join(edit self, task: Listed) {
  if task.is_early { @held.push(Listed { ..task, is_early: false }) } else { @join(task) }
}

fn Model.add(edit self, take task: Listed) {
  @tasks_added += 1
  task.waits_for.retain(id => @status(id) != :not_in_queue)
  if task.waits_for.is_empty() { return @hold_or_join(task) }

  @blocked.push(task)
  @raise_borrowers()
}

fn Model.set_urgency(edit self, id: TaskId, urgency: Urgency) {
  was_lent = Map.of(@line, task => (task.id, @lent_to(task.id)))
  if edit @running is some(task) and task.id == id { task.own_urgency = urgency }
  if edit @held.first_where(task => task.id == id) is some(task) { task.own_urgency = urgency }
  if edit @blocked.first_where(task => task.id == id) is some(task) { task.own_urgency = urgency }
  if @line.find_where(task => task.id == id and task.own_urgency != urgency) is some(at) {
    @line[at].own_urgency = urgency
    @lower(copy @line[at])
  }

  lent_less = @line.filter(task => Int(@lent_to(task.id)) > Int(was_lent[task.id]))
  for task in lent_less.sorted_by(task => Int(task.urgency)) { @lower(task) }
  @raise_borrowers()
}

fn Model.free_after(edit self, done: TaskId) {
  for edit task in @blocked { task.waits_for.retain(id => id != done) }
  freed = @blocked.filter(task => task.waits_for.is_empty())
  @blocked.retain(task => not task.waits_for.is_empty())
  for task in freed { @hold_or_join(task) }
}

fn Model.drop(edit self, id: TaskId) {
  dropped = @all_waiting_for(id).map(task => task.id) + [id]
  @line.retain(task => not dropped.has(task.id))
  @held.retain(task => not dropped.has(task.id))
  @blocked.retain(task => not dropped.has(task.id))
}

fn Model.overdue_task(self) -> Listed? {
  for offset in 1..=3 {
    rank = (Int(@last_served) + offset) % 3
    patience = [@patience.high, @patience.normal, @patience.low][rank]
    return @line.first_where(task => Int(task.urgency) == rank and task.age > patience)
      else continue
  }

  none
}

fn Model.choose(self, frame: ModelFrame, overdue: Listed?) -> Listed? {
  var room = frame.time_left
  if overdue is some(task) {
    if task.kind.access != :write or @was_cut_short { return task }
    room -= @predict(task.kind)
  }

  has_written = frame.started.any(task => task.kind.access == :write)
  var ready = @line.filter(task => task == overdue or @predict(task.kind) <= frame.time_left)
  if has_written { ready.retain(task => task.kind.access != :read) }
  ready.sort_by(task => Int(task.urgency))

  first = try ready.first()
  if first.kind.access != :write and @predict(first.kind) <= room { return first }
  ready.retain(task => task == overdue or @predict(task.kind) <= room)
  if ready.find_where(task => task.kind.access == :read) is some(at) {
    var spare = room
    for task in ready[..at + 1] {
      if task != overdue { spare -= @predict(task.kind) }
    }

    reader = ready[at]
    is_repeat = frame.started.any(task => task.id == reader.id)
    leaves_half = (frame.time_left - @predict(reader.kind)) * 2 >= frame.began_with
    has_had_its_turn = (is_repeat and not leaves_half) or @line.any(task => {
      task.urgency == reader.urgency
        and task.waited_for.has(reader.id)
        and @predict(task.kind) <= frame.time_left
    })

    is_held_back = @line.any(task => {
      Int(task.urgency) < Int(reader.urgency)
        and task.latest_outcome is some(:more(_))
        and @predict(task.kind) <= frame.time_left
    })

    needs_margin = @line.any(task => {
      Int(task.urgency) < Int(reader.urgency)
        and task.kind.access == :write
        and @predict(task.kind) <= frame.time_left
    })

    leaves_time = spare * 8 >= if needs_margin { frame.began_with } else { 0s }
    if leaves_time and not has_had_its_turn and not is_held_back { return reader }
  }

  overdue else first
}

fn Model.next_step(edit self) -> Step<Int>? {
  var frame = @frame else panic("no frame is under way")
  overdue = if frame.has_served_overdue { none } else { @overdue_task() }
  chosen = @choose(frame, overdue)
  @is_putting_off = chosen is not none and overdue?.kind.access == :write and chosen != overdue
  task = try chosen
  if task == overdue {
    frame.has_served_overdue = true
    @last_served = task.urgency
  }

  frame.is_timing_anew = task == overdue
    and (@started_in_previous_frame + frame.started).all(other => other.kind != task.kind)
  frame.started.push(task)
  @frame = frame
  @line.retain(other => other != task)
  for edit other in @line { other.waited_for.push(task.id) }
  @running = Listed { ..task, age: 0, waits_lost: 0, waited_for: [] }

  predicted = @predict(task.kind)
  is_forced = predicted > frame.time_left
  Step { task: task.id, kind: task.kind, work: task.work, predicted, is_forced }
}

fn Model.finish_step(edit self, took: Duration, outcome: Outcome<Int>) {
  task = @running.take() else panic("no step is running")
  predicted = @predict(task.kind)
  edit frame = @frame else panic("no frame is under way")
  may_forget = predicted > frame.time_left or frame.is_timing_anew
  if may_forget and took <= frame.time_left { @times[task.kind] = [] }
  frame.time_left -= took
  @times.get_or_insert(task.kind, []).push(took)
  match outcome {
    :done => @free_after(task.id)
    :give_up => @drop(task.id)
    :more(work) => @join(Listed { ..task, work, latest_outcome: outcome })
    :next_frame(work) => @held.push(Listed { ..task, work, latest_outcome: outcome })
  }
}

// Each method makes a call on both the queue and the model, and compares their answers.
type Session { queue: Queue<Int>, model: Model, rng: random.Rng, has_waits: Bool }

fn Session.add(edit self) {
  access = Access.all[@rng.below(3)]
  kind = Kind { name: "step", access, first_guess: [1ms, 3ms][@rng.below(2)] }
  urgency = Urgency.all[@rng.below(3)]
  work = @rng.below(100)
  is_for_next_frame = @rng.below(4) == 0

  // It names some of the latest ids, and now and then one that hasn't been given out.
  count = if @has_waits { @rng.below(4) } else { 0 }
  waits_for = List.filled_by(count, _ => TaskId(@model.tasks_added - @rng.below(16)))
  id = @add_to_queue(waits_for, work, kind, urgency, is_for_next_frame)
  if waits_for.any(other => Int(other) < 0 or Int(other) == @model.tasks_added) {
    expect id is none
    return
  }

  is_early = is_for_next_frame and @model.frame is not none
  task = Listed {
    id: TaskId(@model.tasks_added),
    kind,
    urgency,
    own_urgency: urgency,
    work,
    waits_for,
    is_early,
  }

  expect id == task.id
  @model.add(task)
}

// Returns none if the task is refused.
fn Session.add_to_queue(
  edit self,
  waits_for: [TaskId],
  work: Int,
  kind: Kind,
  urgency: Urgency,
  is_for_next_frame: Bool,
) -> TaskId? {
  match (@has_waits, is_for_next_frame) {
    (false, false) => @queue.add(work, kind, urgency)
    (false, true) => @queue.add_for_next_frame(work, kind, urgency)
    (true, false) => @queue.add_after(waits_for, work, kind, urgency)
    (true, true) => @queue.add_for_next_frame_after(waits_for, work, kind, urgency)
  } catch :unknown_task {
    none
  }
}

fn is_canceled(id: TaskId, work: Int, remainder: Int) -> Bool { (Int(id) + work) % 5 == remainder }

fn Session.cancel(edit self) {
  remainder = @rng.below(5)
  count_before = @model.task_count()
  for task in @model.line + @model.held + @model.blocked {
    if is_canceled(task.id, task.work, remainder) { @model.drop(task.id) }
  }

  expect @queue.cancel_where((id, work) => is_canceled(id, work, remainder))
    == count_before - @model.task_count()
}

// It names one of the latest ids or one that's in line, and now and then one that isn't given out.
fn Session.set_urgency(edit self) {
  recent = TaskId(@model.tasks_added - @rng.below(16))
  id = if @rng.below(3) == 0 { @rng.choice(@model.line)?.id else recent } else { recent }
  @set_urgency_of(id)
}

fn Session.set_urgency_of(edit self, id: TaskId) {
  urgency = Urgency.all[@rng.below(3)]
  if Int(id) < 0 or Int(id) == @model.tasks_added {
    expect @queue.set_urgency(id, urgency) fails :unknown_task
    return
  }

  expect @queue.set_urgency(id, urgency) == (@model.status(id) != :not_in_queue)
  @model.set_urgency(id, urgency)
}

fn Session.begin_frame(edit self) {
  time_left = (@rng.below(16) - 1) * 1ms
  @queue.begin_frame(time_left)
  @model.frame = ModelFrame { began_with: time_left, time_left }
  for edit task in @model.line { task.age += 1 }
}

fn Session.finish_step(edit self, kind: Kind) {
  took = if @rng.below(6) == 0 { @rng.below(10) * 1ms } else { kind.first_guess }
  outcome: Outcome<Int> = match @rng.below(3) {
    0 => if @has_waits and @rng.below(5) == 0 { :give_up } else { :done }
    1 => :next_frame(@rng.below(100))
    else => :more(@rng.below(100))
  }

  @queue.finish_step(took, outcome)
  @model.finish_step(took, outcome)
  expect @queue.predict(kind) == @model.predict(kind)
}

// Returns whether a step was started.
fn Session.next_step(edit self) -> Bool {
  step = @queue.next_step()
  expect step == @model.next_step()
  step is not none
}

fn Session.lower_time_left(edit self) {
  time_left = (@rng.below(16) - 1) * 1ms
  @queue.lower_time_left(time_left)
  if edit @model.frame is some(frame) { frame.time_left = min(frame.time_left, time_left) }
}

fn Session.end_frame(edit self) {
  frame = @model.frame.take() else panic("no frame is under way")
  expect @queue.end_frame().time_left == frame.time_left
  @model.was_cut_short = @model.is_putting_off
  @model.started_in_previous_frame = frame.started
  for task in replace(edit @model.held, []) { @model.join(task) }
  for edit task in @model.blocked { task.is_early = false }
}

// Makes one call that's in order. A frame is sometimes ended while it still has steps to give.
fn Session.make_call(edit self, backlog: Int) {
  if @queue.task_count() < backlog and @rng.below(3) == 0 { return @add() }
  if @rng.below(100) == 0 { return @cancel() }
  if @model.frame is none { return @begin_frame() }
  if @model.running is some(task) { return @finish_step(task.kind) }
  if @rng.below(10) == 0 { return @lower_time_left() }
  if @rng.below(20) == 0 or not @next_step() { @end_frame() }
}

type FewFrames = Int where 0 <= it <= 9

fn Session.new(seed: u64, frames: [FewFrames; 3], has_waits: Bool) -> Session {
  patience = Patience { high: frames[0], normal: frames[1], low: frames[2] }
  Session {
    queue: Queue.new(patience),
    model: Model { patience },
    rng: random.new(seed),
    has_waits,
  }
}

fn compare(seed: u64, frames: [FewFrames; 3], has_waits: Bool, has_changes: Bool = false) {
  var session = Session.new(seed, frames, has_waits)
  for backlog in [4, 40, 10] {
    for _ in 0..400 {
      if has_changes and session.rng.below(3) == 0 { session.set_urgency() }
      session.make_call(backlog)
      expect session.queue.task_count() == session.model.task_count()
      id = TaskId(session.model.tasks_added - session.rng.below(20))
      expect session.queue.status(id) == session.model.status(id)
    }
  }
}

test "the queue gives the steps that a plain list does" (seed: u64, frames: [FewFrames; 3]) {
  compare(seed, frames, has_waits: false)
}

test "the queue matches the plain list when tasks wait for others" (
  seed: u64,
  frames: [FewFrames; 3],
) {
  compare(seed, frames, has_waits: true)
}

test "the queue matches the plain list when urgencies change" (
  seed: u64,
  frames: [FewFrames; 3],
  has_waits: Bool,
) {
  compare(seed, frames, has_waits, has_changes: true)
}

// A busy queue seldom runs out of steps just after its overdue write has been canceled or moved.
test "the queue matches the plain list when it's often empty" (seed: u64) {
  var session = Session.new(seed, [0, 0, 1], has_waits: true)
  for _ in 0..2000 {
    if session.model.is_putting_off and session.rng.below(2) == 0 {
      if session.rng.below(2) == 0 { session.cancel() } else { session.set_urgency() }
    }

    session.make_call(backlog: 3)
  }
}

test "the queue matches the plain list after tasks have lost many waits" (
  seed: u64,
  frames: [FewFrames; 3],
) {
  var session = Session.new(seed, frames, has_waits: true)
  while session.queue.task_count() < 6 { session.add() }

  // This leaves some tasks short of the limit, and takes others past it.
  for _ in 0..150 {
    session.begin_frame()
    session.end_frame()
    for id in 0..6 { session.set_urgency_of(TaskId(id)) }
  }

  for _ in 0..100 {
    session.set_urgency()
    session.make_call(backlog: 6)
  }
}

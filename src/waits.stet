// The tasks that are blocked, what they wait for, and the urgency that they lend to it.
//
// A chain can be as long as the queue, so nothing here recurses.

import ./groups { Groups }
import ./line { Task, TaskId, Urgency }

// It can't run in a frame whose number is below `first_frame`.
pub data Blocked<Work: Owned> { task: Task<Work>, first_frame: Int }

// Each wait is kept under both of its tasks, until one of them leaves the queue.
pub type Waits<Work: Owned> {
  blocked: Map<TaskId, Blocked<Work>>,
  awaited: Groups<TaskId>,
  // A task's waiters are grouped by their urgency, so the highest is known without a search.
  waiters: Groups<(TaskId, Urgency)>,
}

pub fn Waits.new() -> Waits<Work> {
  Waits { blocked: Map(), awaited: Groups.new(), waiters: Groups.new() }
}

pub fn Waits.task_count(self) -> Int { @blocked.size }

pub fn Waits.is_blocked(self, id: TaskId) -> Bool { @blocked.has(id) }

pub fn Waits.ids_where(self, matches: pure fn(TaskId, Work) -> Bool) -> List<TaskId> {
  @blocked.filter_map((id, blocked) => if matches(id, blocked.task.work) { id } else { none })
}

// Returns the highest of a task's own urgency and those of the tasks that wait for it.
pub fn Waits.urgency_for(self, id: TaskId, own_urgency: Urgency) -> Urgency {
  if own_urgency == :high or @waiters.has_any((id, :high)) { return :high }
  if own_urgency == :normal or @waiters.has_any((id, :normal)) { :normal } else { :low }
}

// Blocks a new task until these unfinished ones are done, and lends its urgency down their chains.
// Returns the tasks at the ends that it reached, which aren't blocked, for the caller to raise.
pub fn Waits.block(edit self, take blocked: Blocked<Work>, awaited: [TaskId]) -> Set<TaskId> {
  id = blocked.task.id
  urgency = blocked.task.urgency
  _ = @blocked.put(id, blocked)
  for other in awaited {
    @awaited.add(id, other)
    @waiters.add((other, urgency), id)
  }

  @settle(awaited)
}

// Ends the waits for a task that's done, and returns the tasks that this frees, oldest first.
pub fn Waits.finish(edit self, done: TaskId) -> List<Blocked<Work>> {
  var freed = List<Blocked<Work>>()
  if @blocked.is_empty() { return freed }  // Most queues have no waits, and shouldn't pay for them.
  for id in @waiters_of(done).sorted() {
    @unlink(id, done)
    if @awaited.has_any(id) { continue }
    freed.push(@blocked.swap_remove(id) else panic("a task that waits is blocked"))
  }

  freed
}

// Returns the tasks that wait for any of these, directly or through others.
pub fn Waits.all_waiting_for(self, ids: [TaskId]) -> List<TaskId> {
  var found = Set<TaskId>(), pending = copy ids
  while pending.pop() is some(id) {
    for waiter in @waiters_of(id) {
      if found.add(waiter) { pending.push(waiter) }
    }
  }

  found.into_list()
}

// Drops those of these tasks that are blocked, and takes back what they lent.
pub fn Waits.remove(edit self, ids: [TaskId]) {
  var borrowers = List<TaskId>()
  for id in ids {
    awaited = @awaited.members(id)
    for other in awaited { @unlink(id, other) }
    borrowers.append(awaited)
    _ = @blocked.swap_remove(id)
  }

  _ = @settle(borrowers)
}

// Works out the urgency of each of these tasks again, and if it has changed, of those that it waits
// for. Returns the tasks that it reached that aren't blocked. In one call, urgencies only rise or
// only fall, so none changes more than twice.
fn Waits.settle(edit self, take pending: List<TaskId>) -> Set<TaskId> {
  var reached = Set<TaskId>()
  while pending.pop() is some(id) {
    blocked = @blocked.get(id) else {
      reached.add(id)
      continue
    }

    urgency = @urgency_for(id, blocked.task.own_urgency)
    if urgency == blocked.task.urgency { continue }
    @set_urgency(id, urgency)
    pending.append(@awaited.members(id))
  }

  reached
}

fn Waits.set_urgency(edit self, id: TaskId, urgency: Urgency) {
  former = replace(edit @blocked[id].task.urgency, urgency)
  for other in @awaited.members(id) {
    @waiters.remove((other, former), id)
    @waiters.add((other, urgency), id)
  }
}

fn Waits.waiters_of(self, id: TaskId) -> List<TaskId> {
  @waiters.members((id, :high)) + @waiters.members((id, :normal)) + @waiters.members((id, :low))
}

fn Waits.unlink(edit self, waiter: TaskId, other: TaskId) {
  @awaited.remove(waiter, other)
  @waiters.remove((other, @blocked[waiter].task.urgency), waiter)
}

// This task as it would join the line now.
pub spec fn Waits.lent_to(self, task: Task<Work>) -> Task<Work> {
  Task { ..task, urgency: @urgency_for(task.id, task.own_urgency) }
}

// The tasks that are blocked, and what they wait for.
//
// A chain can be as long as the queue, so nothing here recurses.

import ./groups { Groups }
import ./line { Task, TaskId }

// It can't run in a frame whose number is below `first_frame`.
pub data Blocked<Work: Owned> { task: Task<Work>, first_frame: Int }

// Each wait is kept under both of its tasks, until one of them leaves the queue.
pub type Waits<Work: Owned> {
  blocked: Map<TaskId, Blocked<Work>>,
  awaited: Groups<TaskId>,
  waiters: Groups<TaskId>,
}

pub fn Waits.new() -> Waits<Work> {
  Waits { blocked: Map(), awaited: Groups.new(), waiters: Groups.new() }
}

pub fn Waits.task_count(self) -> Int { @blocked.size }

pub fn Waits.is_blocked(self, id: TaskId) -> Bool { @blocked.has(id) }

pub fn Waits.ids_where(self, matches: pure fn(TaskId, Work) -> Bool) -> List<TaskId> {
  @blocked.filter_map((id, blocked) => if matches(id, blocked.task.work) { id } else { none })
}

// Blocks a new task until these unfinished ones are done.
pub fn Waits.block(edit self, take blocked: Blocked<Work>, awaited: [TaskId]) {
  id = blocked.task.id
  _ = @blocked.put(id, blocked)
  for other in awaited { @link(id, other) }
}

// Ends the waits for a task that's done, and returns the tasks that this frees, oldest first.
pub fn Waits.finish(edit self, done: TaskId) -> List<Blocked<Work>> {
  var freed = List<Blocked<Work>>()
  for id in @waiters.members(done).sorted() {
    @unlink(id, done)
    if @awaited.has_any(id) { continue }
    freed.push(@blocked.swap_remove(id) else panic("a task that waits is blocked"))
  }

  freed
}

// Returns the tasks that wait for any of these, directly or through others.
pub fn Waits.all_waiting_for(self, ids: [TaskId]) -> List<TaskId> {
  var found = Set<TaskId>(), pending = copy ids
  while pending.pop() is some(id) {
    for waiter in @waiters.members(id) {
      if found.add(waiter) { pending.push(waiter) }
    }
  }

  found.into_list()
}

// Drops those of these tasks that are blocked.
pub fn Waits.remove(edit self, ids: [TaskId]) {
  for id in ids {
    for other in @awaited.members(id) { @unlink(id, other) }
    _ = @blocked.swap_remove(id)
  }
}

fn Waits.link(edit self, waiter: TaskId, other: TaskId) {
  @awaited.add(waiter, other)
  @waiters.add(other, waiter)
}

fn Waits.unlink(edit self, waiter: TaskId, other: TaskId) {
  @awaited.remove(waiter, other)
  @waiters.remove(other, waiter)
}

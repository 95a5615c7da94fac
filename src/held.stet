// Work for the next frame, which joins the line when this one ends.

import ./id_set { IdSet }
import ./task { Task, TaskId, Urgency }

pub type Held<Work: Owned> { pub readonly tasks: List<Task<Work>>, ids: IdSet }
  claim every id: TaskId { @ids.has(id) == (@copies(id) > 0) }

pub fn Held.new() -> Held<Work> { Held { tasks: [], ids: IdSet.new() } }

pub fn Held.has(self, id: TaskId) -> Bool { @ids.has(id) }

pub fn Held.push(edit self, take task: Task<Work>) {
  claim identical(@tasks, old @tasks + [old task])

  @ids.add(task.id)
  @tasks.push(task)
}

pub fn Held.take_all(edit self) -> List<Task<Work>> {
  claim identical(result, old @tasks) and @tasks.is_empty()

  @ids.clear()
  @tasks.take()
}

pub fn Held.set_own_urgency(edit self, id: TaskId, own_urgency: Urgency) {
  proved require @copies(id) == 1

  claim identical(@tasks, (old @tasks).map(task => if task.id == id {
    Task { ..task, own_urgency }
  } else {
    task
  }))

  claim every other: TaskId { @copies(other) == (old self).copies(other) }

  at = @tasks.find_where(task => task.id == id) else panic("the task is held")
  @tasks[at].own_urgency = own_urgency
}

// Drops the tasks that match, and returns their ids.
pub fn Held.remove_where(edit self, matches: pure fn(TaskId, Work) -> Bool) -> List<TaskId> {
  claim identical(@tasks, (old @tasks).filter(task => not matches(task.id, task.work)))
  claim every id: TaskId {
    @copies(id) + result.count(each => each == id) == (old self).copies(id)
  }

  spec all = @tasks
  var removed = List<TaskId>()
  for at, task in take @take_all() {
    invariant every id: TaskId {
      @copies(id) + removed.count(each => each == id) == all[..at].count(each => each.id == id)
    }

    if matches(task.id, task.work) { removed.push(task.id) } else { @push(task) }
  }

  removed
}

// How many times a task is held.
pub spec fn Held.copies(self, id: TaskId) -> Int { @tasks.count(task => task.id == id) }

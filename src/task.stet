// A task, with its id and its urgency.

import ./kinds { Kind }

pub type Urgency = high | normal | low

pub fn Urgency.is_above(self, other: Urgency) -> Bool { Int(self) < Int(other) }

pub fn Urgency.at_least(self, other: Urgency) -> Urgency {
  claim Int(result) == min(Int(self), Int(other))

  if other.is_above(self) { other } else { self }
}

// A queue numbers its tasks from 0, in the order that they were added.
pub type TaskId = distinct Int

// When a step started. The tasks that were in line by then have turns below `next_turn`.
pub data StepStart { frame: Int, next_turn: Int }

pub data Task<Work: Owned> {
  id: TaskId,
  kind: Kind,
  // The rules go by this, which is above its own urgency if another task has lent it one.
  urgency: Urgency,
  own_urgency: Urgency,
  last_step: StepStart? = none,
  // Whether its latest step ended with `:more`.
  is_midway: Bool = false,
  // In how many frames it has lost its wait by being moved, since its last step.
  waits_lost: u8 = 0,
  work: Work,
}

// The task whose step is running. It can't be a `Task`, since the caller is holding its work.
pub data Running {
  task: TaskId,
  kind: Kind,
  urgency: Urgency,
  own_urgency: Urgency,
  start: StepStart,
  // These are what the step was handed out with.
  predicted: Duration,
  is_forced: Bool,
}

pub fn Running.new<Work: Owned>(
  task: Task<Work>,
  start: StepStart,
  predicted: Duration,
  is_forced: Bool,
) -> Running {
  Task { id, kind, urgency, own_urgency, .. } = task
  Running { task: id, kind, urgency, own_urgency, start, predicted, is_forced }
}

// Returns the task again, with the work that its step has left.
pub fn Running.into_task<Work: Owned>(take self, take work: Work, is_midway: Bool) -> Task<Work> {
  Running { task: id, kind, urgency, own_urgency, start, .. } = take self
  Task { id, kind, urgency, own_urgency, last_step: start, is_midway, work }
}

// Whether this task has started a step since that turn was given out.
pub spec fn Task.has_run_since(self, turn: Int) -> Bool {
  @last_step is some(step) and step.next_turn > turn
}

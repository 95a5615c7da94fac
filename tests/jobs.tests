// Named jobs, and a frame loop that runs them, for the tests in this folder.
import interframe { Access, Kind, Outcome, Queue, Report, TaskId, Urgency }

// An animation ends its steps with `:next_frame`, and any other job with `:more`.
pub data Job { name: Text, takes: Duration, steps_left: Int, is_animation: Bool = false }

pub const endless = 1_000_000

// A job of one step, for a test that adds it to the queue itself.
pub fn job(name: Str, takes: Duration = 1ms) -> Job { Job { name, takes, steps_left: 1 } }

// Adds a job of its own kind, whose steps take just as long as predicted. It reads or writes
// if its name starts with that word.
pub fn add_job(
  edit queue: Queue<Job>,
  name: Str,
  takes: Duration,
  steps: Int = 1,
  urgency: Urgency = :normal,
  is_animation: Bool = false,
  after: [TaskId] = [],
) -> ignorable TaskId {
  access = Access.all.first_where(access => name.starts_with(access.name)) else :neither
  kind = Kind { name, access, first_guess: takes }
  work = Job { name, takes, steps_left: steps, is_animation }
  if after.is_empty() {
    queue.add(work, kind, urgency)
  } else {
    queue.add_after(after, work, kind, urgency)
  }
}

// One endless read, or 100 reads of one step each.
pub type Reads = long | backlog

// Returns a queue with a high write that has one step in each frame, and these reads.
pub fn reads_beside_animation(
  reads: Reads,
  urgency: Urgency = :normal,
  read_time: Duration = 1ms,
  write_time: Duration = 1ms,
) -> Queue<Job> {
  var queue = Queue<Job>.new()
  add_job(edit queue, "write", write_time, steps: endless, urgency: :high, is_animation: true)
  (count, steps) = if reads == :long { (1, endless) } else { (100, 1) }
  for _ in 0..count { add_job(edit queue, "read", read_time, steps, urgency) }
  queue
}

// Runs steps until there are no more or it has run `max_steps`, and returns their jobs' names.
pub fn run_steps(edit queue: Queue<Job>, max_steps: Int? = none) -> Text {
  var names = List<Text>()
  while names.size != max_steps and queue.next_step() is some(step) {
    names.push(step.work.name)
    rest = Job { ..step.work, steps_left: step.work.steps_left - 1 }
    queue.finish_step(rest.takes, outcome_of(rest))
  }

  names.join(" ")
}

fn outcome_of(rest: Job) -> Outcome<Job> {
  if rest.steps_left == 0 { return :done }
  if rest.is_animation { :next_frame(rest) } else { :more(rest) }
}

// Returns what `run_steps` does for this many reads and then this many writes.
pub fn groups(reads: Int = 0, writes: Int = 0) -> Text {
  ("read ".repeat(reads) + "write ".repeat(writes)).trim()
}

pub fn report_of_frame(edit queue: Queue<Job>, time_left: Duration) -> Report {
  queue.begin_frame(time_left)
  _ = run_steps(edit queue)
  queue.end_frame()
}

// Runs some frames, and returns the names of the jobs that had steps, with a | between frames.
pub fn run_frames(
  edit queue: Queue<Job>,
  time_left: Duration,
  count: Int = 1,
  max_steps: Int? = none,
) -> Text {
  var frames = List<Text>()
  for _ in 0..count {
    queue.begin_frame(time_left)
    frames.push(run_steps(edit queue, max_steps))
    _ = queue.end_frame()
  }

  frames.join("|")
}

// Runs a frame, and returns the task that it forced first, if any.
pub fn forced_in_frame(edit queue: Queue<Job>) -> TaskId? {
  queue.begin_frame(8ms)
  step = queue.next_step()
  if step is some(started) {
    expect started.is_forced
    queue.finish_step(started.work.takes, :done)
  }

  _ = queue.end_frame()
  step?.task
}

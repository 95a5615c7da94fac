// Named jobs, and a frame loop that runs them, for the tests in this folder.
import interframe { Access, Kind, Outcome, Queue, Report, TaskId, Urgency }

// An animation ends its steps with `:next_frame`, and any other job with `:more`.
pub data Job { name: Text, takes: Duration, steps_left: Int, is_animation: Bool = false }

pub const endless = 1_000_000

// Adds a job of its own kind, whose steps take just as long as predicted. It reads or writes
// if its name starts with that word.
pub fn add_job(
  edit queue: Queue<Job>,
  name: Str,
  takes: Duration,
  steps: Int = 1,
  urgency: Urgency = :normal,
  is_animation: Bool = false,
  after: [TaskId] = [],
) -> ignorable TaskId {
  access = Access.all.first_where(access => name.starts_with(access.name)) else :neither
  kind = Kind { name, access, first_guess: takes }
  job = Job { name, takes, steps_left: steps, is_animation }
  if after.is_empty() {
    queue.add(job, kind, urgency)
  } else {
    queue.add_after(after, job, kind, urgency)
  }
}

// Runs steps until there are no more or it has run `max_steps`, and returns their jobs' names.
pub fn run_steps(edit queue: Queue<Job>, max_steps: Int? = none) -> Text {
  var names = List<Text>()
  while names.size != max_steps and queue.next_step() is some(step) {
    names.push(step.work.name)
    rest = Job { ..step.work, steps_left: step.work.steps_left - 1 }
    queue.finish_step(rest.takes, outcome_of(rest))
  }

  names.join(" ")
}

fn outcome_of(rest: Job) -> Outcome<Job> {
  if rest.steps_left == 0 { return :done }
  if rest.is_animation { :next_frame(rest) } else { :more(rest) }
}

// Returns what `run_steps` does for this many reads and then this many writes.
pub fn groups(reads: Int = 0, writes: Int = 0) -> Text {
  ("read ".repeat(reads) + "write ".repeat(writes)).trim()
}

pub fn report_of_frame(edit queue: Queue<Job>, time_left: Duration) -> Report {
  queue.begin_frame(time_left)
  _ = run_steps(edit queue)
  queue.end_frame()
}

// Runs some frames, and returns the names of the jobs that had steps, with a | between frames.
pub fn run_frames(
  edit queue: Queue<Job>,
  time_left: Duration,
  count: Int = 1,
  max_steps: Int? = none,
) -> Text {
  var frames = List<Text>()
  for _ in 0..count {
    queue.begin_frame(time_left)
    frames.push(run_steps(edit queue, max_steps))
    _ = queue.end_frame()
  }

  frames.join("|")
}

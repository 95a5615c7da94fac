// What a report says, and what it blames for an overrun.
import interframe { Kind, Overrun, Patience, Queue, TaskId, TimedStep }
import ./jobs { Job, add_job, job, report_of_frame, run_frames, run_steps }

const decode = Kind { name: "decode" }

fn overruns_of_frame(edit queue: Queue<Job>, time_left: Duration) -> List<Text> {
  report_of_frame(edit queue, time_left).overruns.map(overrun => "{overrun}")
}

test "a report counts the steps and the time left" {
  var queue = Queue<Job>.new()
  add_job(edit queue, "a", 2ms, steps: 3)
  report = report_of_frame(edit queue, 7ms)
  expect report.frame == 1 and report.step_count == 3 and report.time_left == 1ms
}

test "a step that's slower than predicted is no overrun if it ends on time" {
  var queue = Queue<Job>.new()
  queue.add(job("job", 5ms), decode)
  expect report_of_frame(edit queue, 5ms).overruns == []
}

test "a wrong first guess is told apart from a step that's slower than usual" {
  var queue = Queue<Job>.new()
  task = queue.add(job("job", 6ms), decode)
  step = TimedStep { task, kind: decode, predicted: 1ms, took: 6ms }
  report = report_of_frame(edit queue, 4ms)
  expect report.overruns == [Overrun { cause: :wrong_guess(step), excess: 2ms }]
  expect report.time_left == -2ms

  queue.add(job("job", 9ms), decode)
  expect overruns_of_frame(edit queue, 8ms)
    == ["1ms over, because a step was slower than usual: decode (task 1) took 9ms, predicted 6ms"]
}

test "a step that was predicted to fit exactly isn't blamed as forced, even if it's overdue" {
  var queue = Queue<Job>.new(Patience { normal: each(0, 15) })
  first = queue.add(job("job", 3ms), decode)
  guessed = TimedStep { task: first, kind: decode, predicted: 1ms, took: 3ms }
  expect report_of_frame(edit queue, 1ms).overruns
    == [Overrun { cause: :wrong_guess(guessed), excess: 2ms }]

  second = queue.add(job("job", 4ms), decode)
  learned = TimedStep { task: second, kind: decode, predicted: 3ms, took: 4ms }
  expect report_of_frame(edit queue, 3ms).overruns
    == [Overrun { cause: :underestimated(learned), excess: 1ms }]
}

test "a step that was predicted to miss by a microsecond is blamed as forced" {
  var queue = Queue<Job>.new(Patience { normal: 0 })
  task = queue.add(job("job", 1ms), decode)
  step = TimedStep { task, kind: decode, predicted: 1ms, took: 1ms }
  expect report_of_frame(edit queue, 999us).overruns
    == [Overrun { cause: :forced(step), excess: 1us }]
}

test "a late frame and a forced step are each blamed for their own part" {
  var queue = Queue<Job>.new(Patience { normal: 0 })
  add_job(edit queue, "save", 20ms)
  expect overruns_of_frame(edit queue, -3ms) == [
    "3ms over, because the frame began late",
    "20ms over, because an overdue step was forced: save (task 0) took 20ms, predicted 20ms",
  ]

  expect overruns_of_frame(edit queue, 0s) == []
}

test "time that goes outside the steps leaves less for them, and can be the cause" {
  var queue = Queue<Job>.new()
  add_job(edit queue, "a", 2ms, steps: 9)
  queue.begin_frame(9ms)
  queue.lower_time_left(3ms)
  queue.lower_time_left(8ms)
  expect run_steps(edit queue) == "a"
  queue.lower_time_left(-4ms)
  expect queue.end_frame().overruns.map(overrun => "{overrun}")
    == ["4ms over, because time was spent outside the queue's steps"]
}

// The rest are on crowding out. A forced write's overrun names what first left it too little time,
// if steps went ahead of it.

const read_kind = Kind { name: "read", access: :read }

const forced = "over, because an overdue step was forced: write (task 0) took 2ms, predicted 2ms"

// A write of 2 ms that's overdue in the next frame, and reads of one kind that take these times.
fn write_and_reads(read_times: [Duration]) -> Queue<Job> {
  var queue = Queue<Job>.new()
  add_job(edit queue, "write", 2ms, urgency: :high)
  expect run_frames(edit queue, 1ms, count: 2) == "|"
  for takes in read_times { queue.add(job("read", takes), read_kind, :high) }

  queue
}

fn end_with_messages(edit queue: Queue<Job>) -> List<Text> {
  queue.end_frame().overruns.map(overrun => "{overrun}")
}

test "a read that uses up an overdue write's time is named as having crowded it out" {
  var queue = write_and_reads([8ms])
  queue.begin_frame(8ms)
  expect run_steps(edit queue) == "read write"
  expect end_with_messages(edit queue)
    == ["2ms {forced}. It was crowded out by a step: read (task 1) took 8ms, predicted 1ms"]
}

test "a slow read that takes an overdue write's time is blamed along with it" {
  var queue = Queue<Job>.new(Patience { normal: 0 })
  add_job(edit queue, "write", 2ms)
  queue.add(job("job", 7ms), Kind { name: "measure", access: :read })
  expect overruns_of_frame(edit queue, 5ms) == [
    "2ms over, because the first step of a kind was slower than guessed: measure (task 1) took 7ms, predicted 1ms",
    "2ms over, because an overdue step was forced: write (task 0) took 2ms, predicted 2ms. It was crowded out by a step: measure (task 1) took 7ms, predicted 1ms",
  ]
}

test "a crowded out write's overrun has the slow step as data, and its own cause and amount" {
  var queue = write_and_reads([8ms])
  write_kind = Kind { name: "write", access: :write, first_guess: 2ms }
  write = TimedStep { task: TaskId(0), kind: write_kind, predicted: 2ms, took: 2ms }
  slow = TimedStep { task: TaskId(1), kind: read_kind, predicted: 1ms, took: 8ms }
  expect report_of_frame(edit queue, 8ms).overruns
    == [Overrun { cause: :forced(write), excess: 2ms, crowded_out_by: :step(slow) }]
}

test "work outside the steps can be named as having crowded out a write" {
  var queue = write_and_reads([1ms])
  queue.begin_frame(8ms)
  expect run_steps(edit queue, max_steps: 1) == "read"
  queue.lower_time_left(500us)
  expect run_steps(edit queue) == "write"
  expect end_with_messages(edit queue)
    == ["1.5ms {forced}. It was crowded out by work outside the queue's steps"]
}

test "nothing crowded out a forced write if no step went ahead of it" {
  var queue = write_and_reads([1ms])
  queue.begin_frame(each(1ms, 8ms))
  queue.lower_time_left(1ms)
  expect run_steps(edit queue) == "write"
  expect end_with_messages(edit queue) == ["1ms {forced}"]
}

test "a write is crowded out by what first left it too little time, and not exactly enough" {
  is_too_slow = each(false, true)
  var queue = write_and_reads([1ms, if is_too_slow { 5001us } else { 5ms }])
  queue.begin_frame(8ms)
  expect run_steps(edit queue, max_steps: 2) == "read read"
  queue.lower_time_left(0s)
  expect run_steps(edit queue) == "write"
  named = if is_too_slow {
    "a step: read (task 2) took 5.001ms, predicted 1ms"
  } else {
    "work outside the queue's steps"
  }

  expect end_with_messages(edit queue) == ["2ms {forced}. It was crowded out by {named}"]
}

test "a read that was predicted at 0 crowds out a write, unless that then fits after all" {
  var queue = write_and_reads([])
  instant = Kind { name: "read", access: :read, first_guess: 0s }
  read = queue.add(job("read", 500us), instant, :high)
  queue.begin_frame(2ms)
  expect run_steps(edit queue, max_steps: 1) == "read"
  step = queue.next_step() else panic("the write should have a step")
  expect step.work.name == "write" and step.is_forced

  took = each(2ms, 1500us)
  queue.finish_step(took, :done)
  write = TimedStep { task: step.task, kind: step.kind, predicted: 2ms, took }
  slow = TimedStep { task: read, kind: instant, predicted: 0s, took: 500us }
  overrun = Overrun { cause: :forced(write), excess: 500us, crowded_out_by: :step(slow) }
  expect queue.end_frame().overruns == if took == 2ms { [overrun] } else { [] }
  expect queue.predict(step.kind) == took
}

test "a read that took no time still counts as having gone ahead of an overdue write" {
  var queue = write_and_reads([0s])
  queue.begin_frame(8ms)
  expect run_steps(edit queue, max_steps: 1) == "read"
  queue.lower_time_left(1ms)
  expect run_steps(edit queue) == "write"
  expect end_with_messages(edit queue)
    == ["1ms {forced}. It was crowded out by work outside the queue's steps"]
}

test "a step from an earlier frame isn't named as having crowded out a write" {
  var queue = write_and_reads([8ms])
  expect run_frames(edit queue, 8ms, max_steps: 1) == "read"
  queue.begin_frame(1ms)
  expect run_steps(edit queue) == "write"
  expect end_with_messages(edit queue) == ["1ms {forced}"]
}

test "a write that's forced in place of a canceled one is crowded out too, if it had fit" {
  var queue = Queue<Job>.new()
  write = add_job(edit queue, "write", 2ms, urgency: :high)
  (name, takes, is_named) = each(("write2", 3ms, true), ("write2", 9ms, false), ("sum", 3ms, false))
  add_job(edit queue, name, takes, urgency: :high)
  expect run_frames(edit queue, 1ms, count: 2) == "|"
  queue.add(job("read", 7ms), read_kind, :high)
  queue.begin_frame(8ms)
  expect run_steps(edit queue, max_steps: 1) == "read"
  queue.cancel_where((id, _) => id == write)
  expect run_steps(edit queue) == name
  expect end_with_messages(edit queue) is [message]
    and message.contains("read (task 2)") == is_named
}

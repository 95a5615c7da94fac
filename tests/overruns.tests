import interframe { Kind, Overrun, Patience, Queue, TimedStep }
import ./jobs { Job, add_job, job, report_of_frame, run_steps }

const decode = Kind { name: "decode" }

fn overruns_of_frame(edit queue: Queue<Job>, time_left: Duration) -> List<Text> {
  report_of_frame(edit queue, time_left).overruns.map(overrun => "{overrun}")
}

test "a step that's slower than predicted is no overrun if it ends on time" {
  var queue = Queue<Job>.new()
  queue.add(job("job", 5ms), decode)
  expect report_of_frame(edit queue, 5ms).overruns == []
}

test "a wrong first guess is told apart from a step that's slower than usual" {
  var queue = Queue<Job>.new()
  task = queue.add(job("job", 6ms), decode)
  step = TimedStep { task, kind: decode, predicted: 1ms, took: 6ms }
  report = report_of_frame(edit queue, 4ms)
  expect report.overruns == [Overrun { cause: :wrong_guess(step), excess: 2ms }]
  expect report.time_left == -2ms

  queue.add(job("job", 9ms), decode)
  expect overruns_of_frame(edit queue, 8ms)
    == ["1ms over, because a step was slower than usual: decode (task 1) took 9ms, predicted 6ms"]
}

test "a step that was predicted to fit exactly isn't blamed as forced, even if it's overdue" {
  var queue = Queue<Job>.new(Patience { normal: each(0, 15) })
  first = queue.add(job("job", 3ms), decode)
  guessed = TimedStep { task: first, kind: decode, predicted: 1ms, took: 3ms }
  expect report_of_frame(edit queue, 1ms).overruns
    == [Overrun { cause: :wrong_guess(guessed), excess: 2ms }]

  second = queue.add(job("job", 4ms), decode)
  learned = TimedStep { task: second, kind: decode, predicted: 3ms, took: 4ms }
  expect report_of_frame(edit queue, 3ms).overruns
    == [Overrun { cause: :underestimated(learned), excess: 1ms }]
}

test "a step that was predicted to miss by a microsecond is blamed as forced" {
  var queue = Queue<Job>.new(Patience { normal: 0 })
  task = queue.add(job("job", 1ms), decode)
  step = TimedStep { task, kind: decode, predicted: 1ms, took: 1ms }
  expect report_of_frame(edit queue, 999us).overruns
    == [Overrun { cause: :forced(step), excess: 1us }]
}

test "a late frame and a forced step are each blamed for their own part" {
  var queue = Queue<Job>.new(Patience { normal: 0 })
  add_job(edit queue, "save", 20ms)
  expect overruns_of_frame(edit queue, -3ms) == [
    "3ms over, because the frame began late",
    "20ms over, because an overdue step was forced: save (task 0) took 20ms, predicted 20ms",
  ]

  expect overruns_of_frame(edit queue, 0s) == []
}

test "a slow read that takes an overdue write's time is blamed along with it" {
  var queue = Queue<Job>.new(Patience { normal: 0 })
  add_job(edit queue, "write", 2ms)
  queue.add(job("job", 7ms), Kind { name: "measure", access: :read })
  expect overruns_of_frame(edit queue, 5ms) == [
    "2ms over, because the first step of a kind was slower than guessed: measure (task 1) took 7ms, predicted 1ms",
    "2ms over, because an overdue step was forced: write (task 0) took 2ms, predicted 2ms. It was crowded out by a step: measure (task 1) took 7ms, predicted 1ms",
  ]
}

test "time that goes outside the steps leaves less for them, and can be the cause" {
  var queue = Queue<Job>.new()
  add_job(edit queue, "a", 2ms, steps: 9)
  queue.begin_frame(9ms)
  queue.lower_time_left(3ms)
  queue.lower_time_left(8ms)
  expect run_steps(edit queue) == "a"
  queue.lower_time_left(-4ms)
  expect queue.end_frame().overruns.map(overrun => "{overrun}")
    == ["4ms over, because time was spent outside the queue's steps"]
}

import interframe { Kind, Misuse, Queue, TaskId }
import ./jobs { Job, add_job, endless, job, report_of_frame, run_frames, run_steps }

test "a long task is spread over frames" {
  var queue = Queue<Job>.new()
  add_job(edit queue, "a", 3ms, steps: 5)
  expect run_frames(edit queue, 7ms, count: 4) == "a a|a a|a|"
  expect queue.task_count() == 0
}

test "a step starts if it fits exactly, and not otherwise" {
  var queue = Queue<Job>.new()
  add_job(edit queue, "a", 3ms)
  expect run_frames(edit queue, each(2999us, 0s, -1ms)) == ""
  expect run_frames(edit queue, 3ms) == "a"
}

test "more urgent tasks go first" {
  var queue = Queue<Job>.new()
  add_job(edit queue, "low", 1ms, urgency: :low)
  add_job(edit queue, "normal", 1ms)
  add_job(edit queue, "high", 1ms, steps: 2, urgency: :high)
  expect run_frames(edit queue, 9ms) == "high high normal low"
}

test "equally urgent tasks take turns, from one frame to the next too" {
  var queue = Queue<Job>.new()
  for name in ["a", "b", "c"] { add_job(edit queue, name, 1ms, steps: endless) }
  expect run_frames(edit queue, 4ms, count: 3) == "a b c a|b c a b|c a b c"
}

test "a small step fills a gap, and the large one keeps its turn" {
  var queue = Queue<Job>.new()
  add_job(edit queue, "large", 4ms, steps: endless)
  add_job(edit queue, "small", 1ms, steps: endless)
  expect run_frames(edit queue, 7ms, count: 2) == "large small small small|large small small small"
}

test "what one task's step took decides whether the next of its kind starts" {
  decode = Kind { name: "decode" }
  var queue = Queue<Job>.new()
  for name in ["a", "b"] { queue.add(job(name, 5ms), decode) }
  expect run_frames(edit queue, 8ms, count: 2) == "a|b"
  expect queue.predict(decode) == 5ms
}

test "a task that's added during a frame can run in it" {
  var queue = Queue<Job>.new()
  queue.begin_frame(5ms)
  expect run_steps(edit queue) == ""
  add_job(edit queue, "a", 1ms)
  expect run_steps(edit queue) == "a"
}

test "a report counts the steps and the time left" {
  var queue = Queue<Job>.new()
  add_job(edit queue, "a", 2ms, steps: 3)
  report = report_of_frame(edit queue, 7ms)
  expect report.frame == 1 and report.step_count == 3 and report.time_left == 1ms
}

test "calls that are out of order are refused, and lose nothing" {
  var queue = Queue<Text>.new()
  id = queue.add("a", Kind { name: "a" })
  expect queue.next_step() fails :no_frame
  expect queue.finish_step(1ms, :done) fails :no_frame
  expect queue.lower_time_left(0s) fails :no_frame
  expect queue.end_frame() fails :no_frame

  queue.begin_frame(5ms)
  expect queue.begin_frame(9ms) fails :frame_not_ended
  expect queue.finish_step(1ms, :done) fails :no_step

  expect queue.next_step()?.task == id
  expect queue.next_step() fails :step_not_finished
  expect queue.lower_time_left(0s) fails :step_not_finished
  expect queue.end_frame() fails :step_not_finished
  expect queue.finish_step(-1us, :done) fails :negative_time
  expect queue.task_count() == 1

  queue.finish_step(1ms, :done)
  expect queue.end_frame().time_left == 4ms and queue.task_count() == 0
}

// Returns the message with which a call is refused.
fn refusal_of(call: fn() fails Misuse) -> Text {
  call() catch misuse { return "{misuse}" }
  "it wasn't refused"
}

test "a refusal says what was wrong, and what to call" {
  var queue = Queue<Text>.new()
  id = queue.add("a", Kind { name: "a" })
  expect refusal_of(() => queue.lower_time_left(0s))
    == "no frame is under way: call begin_frame first"

  queue.begin_frame(8ms)
  expect refusal_of(() => queue.begin_frame(8ms))
    == "a frame is still under way: call end_frame first"
  expect refusal_of(() => queue.finish_step(1ms, :done))
    == "no step is running: call next_step first"

  expect queue.next_step()?.task == id
  expect refusal_of(() => { _ = queue.end_frame() })
    == "a step is still running: call finish_step first"
  expect refusal_of(() => queue.finish_step(-1us, :done)) == "a step can't take a negative time"
  expect refusal_of(() => { queue.set_urgency(TaskId(1), :high) })
    == "this queue hasn't given out that task's id"
}

unique type Upload { name: Text }

test "work that can't be copied is handed from step to step" {
  var queue = Queue<Upload>.new()
  queue.add(Upload { name: "a" }, Kind { name: "upload" })
  queue.begin_frame(5ms)
  step = queue.next_step() else panic("the task should have a step")
  queue.finish_step(1ms, :more(take step.work))
  expect queue.next_step() is some(next) and next.work.name == "a"
}

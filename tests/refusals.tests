// A call that's a mistake is refused, and changes nothing.
import interframe { Kind, Misuse, Queue, TaskId }
import ./jobs { Job, add_job, job, run_frames }

const tick = Kind { name: "tick" }

test "calls that are out of order are refused, and lose nothing" {
  var queue = Queue<Text>.new()
  id = queue.add("a", Kind { name: "a" })
  expect queue.next_step() fails :no_frame
  expect queue.finish_step(1ms, :done) fails :no_frame
  expect queue.lower_time_left(0s) fails :no_frame
  expect queue.end_frame() fails :no_frame

  queue.begin_frame(5ms)
  expect queue.begin_frame(9ms) fails :frame_not_ended
  expect queue.finish_step(1ms, :done) fails :no_step

  expect queue.next_step()?.task == id
  expect queue.next_step() fails :step_not_finished
  expect queue.lower_time_left(0s) fails :step_not_finished
  expect queue.end_frame() fails :step_not_finished
  expect queue.finish_step(-1us, :done) fails :negative_time
  expect queue.task_count() == 1

  queue.finish_step(1ms, :done)
  expect queue.end_frame().time_left == 4ms and queue.task_count() == 0
}

// Returns the message with which a call is refused.
fn refusal_of(call: fn() fails Misuse) -> Text {
  call() catch misuse { return "{misuse}" }
  "it wasn't refused"
}

test "a refusal says what was wrong, and what to call" {
  var queue = Queue<Text>.new()
  id = queue.add("a", Kind { name: "a" })
  expect refusal_of(() => queue.lower_time_left(0s))
    == "no frame is under way: call begin_frame first"

  queue.begin_frame(8ms)
  expect refusal_of(() => queue.begin_frame(8ms))
    == "a frame is still under way: call end_frame first"
  expect refusal_of(() => queue.finish_step(1ms, :done))
    == "no step is running: call next_step first"

  expect queue.next_step()?.task == id
  expect refusal_of(() => { _ = queue.end_frame() })
    == "a step is still running: call finish_step first"
  expect refusal_of(() => queue.finish_step(-1us, :done)) == "a step can't take a negative time"
  expect refusal_of(() => { queue.set_urgency(TaskId(1), :high) })
    == "this queue hasn't given out that task's id"
}

test "a wait for an id that wasn't given out is refused, and one that has left is no wait" {
  var queue = Queue<Job>.new()
  a = add_job(edit queue, "a", 1ms)
  b = add_job(edit queue, "b", 1ms)
  expect a == TaskId(0) and b == TaskId(1)
  queue.cancel_where((id, _) => id == b)
  expect run_frames(edit queue, 8ms) == "a"

  unknown = TaskId(each(2, -1))
  expect queue.add_after([a, unknown], job("c"), tick) fails :unknown_task
  expect queue.add_for_next_frame_after([a, unknown], job("c"), tick) fails :unknown_task
  expect queue.task_count() == 0
  c = queue.add_after([a, a, b], job("c"), tick)
  expect c == TaskId(2) and queue.status(c) == :in_line
}

test "set_urgency is false for a task that has left, and refuses an id that wasn't given out" {
  var queue = Queue<Job>.new()
  expect add_job(edit queue, "a", 1ms) == TaskId(0)
  expect run_frames(edit queue, 8ms) == "a"
  expect not queue.set_urgency(TaskId(0), :high)
  expect queue.set_urgency(TaskId(each(1, -1)), :high) fails :unknown_task
  expect queue.task_count() == 0 and add_job(edit queue, "b", 1ms) == TaskId(1)
}

// Dropping a task by ending its step with `:give_up`.
import interframe { Kind, Overrun, Queue, TimedStep }
import ./jobs { Job, add_job, run_steps }

test "a step that gives up drops its task and all that wait for it, and its time counts" {
  var queue = Queue<Job>.new()
  a = add_job(edit queue, "a", 1ms)
  b = add_job(edit queue, "b", 1ms)
  c = add_job(edit queue, "c", 1ms, after: [a, b])
  d = add_job(edit queue, "d", 1ms, after: [c])
  queue.begin_frame(8ms)
  expect queue.next_step()?.task == a
  queue.finish_step(2ms, :give_up)
  expect queue.task_count() == 1 and [a, c, d].all(id => queue.status(id) == :not_in_queue)
  expect queue.predict(Kind { name: "a" }) == 2ms
  expect run_steps(edit queue) == "b" and queue.end_frame().time_left == 5ms
}

test "a step that gives up is blamed for its overrun" {
  var queue = Queue<Job>.new()
  task = add_job(edit queue, "a", 1ms)
  queue.begin_frame(8ms)
  expect queue.next_step()?.task == task
  queue.finish_step(9ms, :give_up)
  step = TimedStep { task, kind: Kind { name: "a" }, predicted: 1ms, took: 9ms }
  expect queue.end_frame().overruns == [Overrun { cause: :wrong_guess(step), excess: 1ms }]
}

test "giving up drops a task that was added during the step, unless the call is refused" {
  var queue = Queue<Job>.new()
  a = add_job(edit queue, "a", 1ms)
  queue.begin_frame(8ms)
  expect queue.next_step()?.task == a
  b = add_job(edit queue, "b", 1ms, after: [a])
  expect queue.finish_step(-1us, :give_up) fails :negative_time
  expect queue.status(b) == :blocked
  queue.finish_step(1ms, :give_up)
  expect queue.task_count() == 0
}

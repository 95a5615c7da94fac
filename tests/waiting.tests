// Tasks that wait for others.
import interframe { Kind, Patience, Queue }
import ./jobs { Job, add_job, endless, job, run_frames, run_steps }

const tick = Kind { name: "tick" }

test "a task joins the back of the line when the last that it waits for is done" {
  var queue = Queue<Job>.new()
  a = add_job(edit queue, "a", 1ms, steps: 2)
  b = add_job(edit queue, "b", 1ms)
  c = add_job(edit queue, "c", 1ms, after: [a, b])
  add_job(edit queue, "d", 1ms, after: [a])
  add_job(edit queue, "e", 1ms, steps: 3)
  expect queue.task_count() == 5 and queue.status(c) == :blocked
  expect run_frames(edit queue, 8ms) == "a b e a e c d e"
  expect queue.status(c) == :not_in_queue
}

test "a read that's freed by a write waits for the next frame" {
  var queue = Queue<Job>.new()
  a = add_job(edit queue, "read_a", 1ms)
  b = add_job(edit queue, "write_b", 1ms, after: [a])
  add_job(edit queue, "read_c", 1ms, after: [b])
  expect run_frames(edit queue, 8ms, count: 2) == "read_a write_b|read_c"
}

test "work for the next frame can wait for the running task, and is then held" {
  var queue = Queue<Job>.new()
  a = add_job(edit queue, "a", 1ms)
  queue.begin_frame(8ms)
  expect queue.next_step()?.task == a
  b = queue.add_for_next_frame_after([a], job("b"), tick)
  expect queue.status(b) == :blocked
  queue.finish_step(1ms, :done)
  expect queue.status(b) == :held and run_steps(edit queue) == ""
  _ = queue.end_frame()
  expect run_frames(edit queue, 8ms) == "b"
}

test "work for the next frame isn't held if it's freed in a later one" {
  var queue = Queue<Job>.new()
  a = add_job(edit queue, "a", 1ms)
  is_in_frame = each(false, true)
  if is_in_frame { queue.begin_frame(8ms) }
  b = queue.add_for_next_frame_after([a], job("b"), tick)
  if is_in_frame { _ = queue.end_frame() }
  expect queue.status(b) == :blocked and run_frames(edit queue, 8ms) == "a b"
}

test "freed work for the next frame goes behind what's already held" {
  var queue = Queue<Job>.new()
  a = add_job(edit queue, "a", 1ms)
  queue.begin_frame(8ms)
  queue.add_for_next_frame_after([a], job("b"), tick)
  queue.add_for_next_frame_after([], job("c"), tick)
  expect run_steps(edit queue) == "a"
  _ = queue.end_frame()
  expect run_frames(edit queue, 8ms) == "c b"
}

test "tasks that are freed together go in the order they were added, whichever were canceled" {
  var queue = Queue<Job>.new()
  a = add_job(edit queue, "a", 1ms)
  for name in ["stale", "b", "c", "d"] { add_job(edit queue, name, 1ms, after: [a, a]) }
  expect queue.cancel_where((_, work) => work.name == "stale") == 1
  expect run_frames(edit queue, 8ms) == "a b c d"
}

test "a blocked task can't be overdue, and its wait starts when it's freed" {
  var queue = Queue<Job>.new(Patience { normal: 1 })
  a = add_job(edit queue, "a", 1ms, steps: 4)
  add_job(edit queue, "slow", 9ms, after: [a])
  expect run_frames(edit queue, 1ms, count: 6) == "a|a|a|a||slow"
}

test "a blocked write holds no read back" {
  var queue = Queue<Job>.new()
  read = add_job(edit queue, "read", 1ms, steps: endless)
  add_job(edit queue, "write", 1ms, after: [read])
  expect run_frames(edit queue, 3ms) == "read read read"
}

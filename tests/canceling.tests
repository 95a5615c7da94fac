// Dropping tasks with `cancel_where`.
import interframe { Kind, Patience, Queue }
import ./jobs { Job, add_job, run_frames, run_steps }

test "canceled tasks never run, and the others keep their order" {
  var queue = Queue<Job>.new()
  for name in ["a", "stale", "b", "stale", "a"] { add_job(edit queue, name, 1ms) }
  expect queue.cancel_where((_, job) => job.name == "stale") == 2
  expect run_frames(edit queue, 9ms) == "a b a"
}

test "work for the next frame can be canceled, and a running task can't" {
  var queue = Queue<Text>.new()
  queue.add("running", Kind { name: "a" })
  queue.begin_frame(9ms)
  held = queue.add_for_next_frame("held", Kind { name: "a" })
  expect queue.next_step()?.work == "running"
  expect queue.cancel_where((id, _) => id == held) == 1
  expect queue.cancel_where((_, _) => true) == 0 and queue.task_count() == 1
}

test "if the overdue task is canceled, the frame forces the next one" {
  var queue = Queue<Job>.new(Patience { normal: 0 })
  for name in ["a", "b"] { add_job(edit queue, name, 20ms) }
  queue.begin_frame(5ms)
  queue.cancel_where((_, job) => job.name == "a")
  expect run_steps(edit queue) == "b"
}

test "canceling drops every task that waits for a canceled one, and counts each once" {
  var queue = Queue<Job>.new()
  a = add_job(edit queue, "a", 1ms)
  b = add_job(edit queue, "b", 1ms)
  c = add_job(edit queue, "c", 1ms, after: [a, b])
  d = add_job(edit queue, "d", 1ms, after: [c])
  also = each(a, c, d)
  expect queue.cancel_where((id, _) => id == a or id == also) == 3
  expect queue.status(d) == :not_in_queue and run_frames(edit queue, 8ms) == "b"
}

test "a blocked task can be canceled, and what it waited for stays" {
  var queue = Queue<Job>.new()
  a = add_job(edit queue, "a", 1ms)
  b = add_job(edit queue, "b", 1ms, after: [a])
  add_job(edit queue, "c", 1ms, after: [b])
  expect queue.cancel_where((id, _) => id == b) == 2
  expect run_frames(edit queue, 8ms) == "a" and queue.task_count() == 0
}

test "a held task's waiters are dropped with it, and a running task's stay" {
  var queue = Queue<Text>.new()
  running = queue.add("stale", Kind { name: "a" })
  queue.begin_frame(9ms)
  held = queue.add_for_next_frame("stale", Kind { name: "a" })
  expect queue.next_step()?.task == running
  kept = queue.add_after([running], "kept", Kind { name: "a" })
  dropped = queue.add_after([held], "dropped", Kind { name: "a" })
  expect queue.cancel_where((_, work) => work == "stale") == 2
  expect queue.status(kept) == :blocked and queue.status(dropped) == :not_in_queue
}

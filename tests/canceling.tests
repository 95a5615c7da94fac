import interframe { Kind, Patience, Queue }
import ./jobs { Job, add_job, run_frames, run_steps }

test "canceled tasks never run, and the others keep their order" {
  var queue = Queue<Job>.new()
  for name in ["a", "stale", "b", "stale", "a"] { add_job(edit queue, name, 1ms) }
  expect queue.cancel_where((_, job) => job.name == "stale") == 2
  expect run_frames(edit queue, 9ms) == "a b a"
}

test "work for the next frame can be canceled, and a running task can't" {
  var queue = Queue<Text>.new()
  queue.add("running", Kind { name: "a" })
  queue.begin_frame(9ms)
  held = queue.add_for_next_frame("held", Kind { name: "a" })
  expect queue.next_step()?.work == "running"
  expect queue.cancel_where((id, _) => id == held) == 1
  expect queue.cancel_where((_, _) => true) == 0 and queue.task_count() == 1
}

test "if the overdue task is canceled, the frame forces the next one" {
  var queue = Queue<Job>.new(Patience { normal: 0 })
  for name in ["a", "b"] { add_job(edit queue, name, 20ms) }
  queue.begin_frame(5ms)
  queue.cancel_where((_, job) => job.name == "a")
  expect run_steps(edit queue) == "b"
}

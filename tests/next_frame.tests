// Work for the next frame never runs in this one.
import interframe { Kind, Queue }
import ./jobs { Job, add_job, job, run_frames, run_steps }

const tick = Kind { name: "tick" }

test "work for the next frame waits, however urgent it is and however much time is left" {
  var queue = Queue<Job>.new()
  queue.begin_frame(1h)
  queue.add_for_next_frame(job("a"), tick, :high)
  queue.add_for_next_frame(job("b"), tick, :high)
  add_job(edit queue, "now", 1ms, urgency: :low)
  expect run_steps(edit queue) == "now" and queue.task_count() == 2
  _ = queue.end_frame()
  expect run_frames(edit queue, 1h) == "a b"
}

test "between frames, the next frame is the one that's about to begin" {
  var queue = Queue<Job>.new()
  queue.add_for_next_frame(job("a"), tick)
  expect run_frames(edit queue, 5ms) == "a"
}

test "a task that always asks for the next frame has one step in each" {
  var queue = Queue<Int>.new()
  id = queue.add(0, tick)
  for count in 0..3 {
    queue.begin_frame(1h)
    step = queue.next_step() else panic("the task should have a step")
    expect step.task == id and step.work == count
    queue.finish_step(1ms, :next_frame(count + 1))
    expect queue.next_step() is none
    _ = queue.end_frame()
  }
}

// Reads don't hold up a more urgent task that's midway.
import interframe { Patience, Queue }
import ./jobs { Job, add_job, endless, groups, run_frames }

test "a backlog of low reads lets a high write finish once it has begun" {
  var queue = Queue<Job>.new()
  add_job(edit queue, "write", 1ms, steps: 16, urgency: :high)
  for _ in 0..200 { add_job(edit queue, "read", 1ms, urgency: :low) }
  expect run_frames(edit queue, 8ms) == groups(reads: 6, writes: 2)
  expect run_frames(edit queue, 8ms) == groups(writes: 8)
  expect run_frames(edit queue, 8ms) == groups(writes: 6)
  expect run_frames(edit queue, 8ms) == groups(reads: 8)
}

test "a task is no longer midway once a step has ended with :next_frame" {
  var queue = Queue<Job>.new()
  add_job(edit queue, "write", 1ms, steps: endless, urgency: :high)
  queue.begin_frame(8ms)
  for is_last in [false, true] {
    step = queue.next_step() else panic("the write should have a step")
    queue.finish_step(1ms, if is_last { :next_frame(step.work) } else { :more(step.work) })
  }

  _ = queue.end_frame()
  add_job(edit queue, "read", 1ms)
  expect run_frames(edit queue, 3ms, max_steps: 2) == "read write"
}

test "a midway task of any access holds a read back, even from a step in this frame" {
  var queue = Queue<Job>.new()
  name = each("sum", "read_urgent")
  add_job(edit queue, name, 1ms, steps: 2, urgency: :high)
  add_job(edit queue, "write", 1ms, urgency: :high)
  add_job(edit queue, "read", 1ms, urgency: :low)
  expect run_frames(edit queue, 8ms, count: 2)
    == if name == "sum" { "sum write sum|read" } else { "read_urgent write|read_urgent read" }
}

test "a midway task holds a read back only if it fits the time left" {
  var queue = Queue<Job>.new()
  add_job(edit queue, "sum", 5ms, steps: 2)
  expect run_frames(edit queue, 5ms) == "sum"
  add_job(edit queue, "write", 0s, urgency: :high)
  add_job(edit queue, "read", 0s, urgency: :low)
  time_left = each(8ms, 5ms, 4999us)
  expect run_frames(edit queue, time_left)
    == if time_left >= 5ms { "write sum" } else { "read write" }
}

test "a midway task holds a read back even if it needs an overdue write's time" {
  var queue = Queue<Job>.new(Patience { low: 0 })
  add_job(edit queue, "large", 3ms, steps: 2, urgency: :high)
  expect run_frames(edit queue, 3ms) == "large"
  add_job(edit queue, "read", 1ms)
  add_job(edit queue, "write", 2ms, urgency: :low)
  expect run_frames(edit queue, 4ms) == "write"
}

test "a midway task that's no more urgent doesn't hold a read back" {
  var queue = Queue<Job>.new()
  add_job(edit queue, "write_long", 1ms, steps: endless, urgency: each(:normal, :low))
  expect run_frames(edit queue, 1ms) == "write_long"
  add_job(edit queue, "write", 1ms, urgency: :high)
  add_job(edit queue, "read", 1ms)
  expect run_frames(edit queue, 3500us) == "read write write_long"
}

test "a midway task holds a read back from behind others of its kind, until it's canceled" {
  var queue = Queue<Job>.new()
  add_job(edit queue, "write", 1ms, steps: endless, urgency: :high)
  add_job(edit queue, "write", 1ms, urgency: :high)
  expect run_frames(edit queue, 1ms) == "write"
  add_job(edit queue, "read", 1ms)

  is_canceled = each(false, true)
  queue.cancel_where((_, job) => is_canceled and job.steps_left > 1)
  expect run_frames(edit queue, 3500us)
    == if is_canceled { "read write" } else { "write write write" }
}

test "an overdue read has its step even while a more urgent task is midway" {
  var queue = Queue<Job>.new(Patience { low: 1 })
  add_job(edit queue, "write", 1ms, steps: endless, urgency: :high)
  expect run_frames(edit queue, 1ms) == "write"
  for _ in 0..2 { add_job(edit queue, "read", 1ms, urgency: :low) }
  expect run_frames(edit queue, 3ms, count: 3)
    == "write write write|read write write|read write write"
}

// Which steps fit in a frame, and the order in which they go.
import interframe { Kind, Queue }
import ./jobs { Job, add_job, endless, run_frames, run_steps }

test "a long task is spread over frames" {
  var queue = Queue<Job>.new()
  add_job(edit queue, "a", 3ms, steps: 5)
  expect run_frames(edit queue, 7ms, count: 4) == "a a|a a|a|"
  expect queue.task_count() == 0
}

test "a step starts if it fits exactly, and not otherwise" {
  var queue = Queue<Job>.new()
  add_job(edit queue, "a", 3ms)
  expect run_frames(edit queue, each(2999us, 0s, -1ms)) == ""
  expect run_frames(edit queue, 3ms) == "a"
}

test "more urgent tasks go first" {
  var queue = Queue<Job>.new()
  add_job(edit queue, "low", 1ms, urgency: :low)
  add_job(edit queue, "normal", 1ms)
  add_job(edit queue, "high", 1ms, steps: 2, urgency: :high)
  expect run_frames(edit queue, 9ms) == "high high normal low"
}

test "equally urgent tasks take turns, from one frame to the next too" {
  var queue = Queue<Job>.new()
  for name in ["a", "b", "c"] { add_job(edit queue, name, 1ms, steps: endless) }
  expect run_frames(edit queue, 4ms, count: 3) == "a b c a|b c a b|c a b c"
}

test "a small step fills a gap, and the large one keeps its turn" {
  var queue = Queue<Job>.new()
  add_job(edit queue, "large", 4ms, steps: endless)
  add_job(edit queue, "small", 1ms, steps: endless)
  expect run_frames(edit queue, 7ms, count: 2) == "large small small small|large small small small"
}

test "a task that's added during a frame can run in it" {
  var queue = Queue<Job>.new()
  queue.begin_frame(5ms)
  expect run_steps(edit queue) == ""
  add_job(edit queue, "a", 1ms)
  expect run_steps(edit queue) == "a"
}

unique type Upload { name: Text }

test "work that can't be copied is handed from step to step" {
  var queue = Queue<Upload>.new()
  queue.add(Upload { name: "a" }, Kind { name: "upload" })
  queue.begin_frame(5ms)
  step = queue.next_step() else panic("the task should have a step")
  queue.finish_step(1ms, :more(take step.work))
  expect queue.next_step() is some(next) and next.work.name == "a"
}

// A task lends its urgency to those that it waits for.
import interframe { Kind, Patience, Queue }
import ./jobs { Job, add_job, endless, job, run_frames, run_steps }

test "urgency is lent down a chain, and a raised task goes to the back" {
  var queue = Queue<Job>.new()
  a = add_job(edit queue, "a", 1ms, steps: 2, urgency: :low)
  b = add_job(edit queue, "b", 1ms, urgency: :low, after: [a])
  add_job(edit queue, "n", 1ms, steps: endless)
  add_job(edit queue, "h", 1ms, urgency: :high)
  add_job(edit queue, "c", 1ms, urgency: :high, after: [b])
  expect run_frames(edit queue, 8ms) == "h a a b c n n n"
}

test "tasks that are raised together keep the order in which they stood" {
  var queue = Queue<Job>.new()
  a = add_job(edit queue, "a", 1ms, steps: 3, urgency: :low)
  b = add_job(edit queue, "b", 1ms, steps: 3, urgency: :low)
  expect run_frames(edit queue, 1ms) == "a"
  add_job(edit queue, "c", 1ms, urgency: :high, after: [a, b])
  expect run_frames(edit queue, 8ms) == "b a b a b c"
}

test "the more urgent of them go first, and one that isn't raised keeps its place" {
  var queue = Queue<Job>.new()
  low = add_job(edit queue, "low", 1ms, urgency: :low)
  normal = add_job(edit queue, "normal", 1ms)
  high = add_job(edit queue, "high", 1ms, urgency: :high)
  add_job(edit queue, "other", 1ms, urgency: :high)
  add_job(edit queue, "last", 1ms, urgency: :high, after: [low, normal, high])
  expect run_frames(edit queue, 8ms) == "high other normal low last"
}

test "a raised task's wait starts again, with the patience of its new urgency" {
  var queue = Queue<Job>.new()
  a = add_job(edit queue, "a", 9ms, urgency: :low)
  expect run_frames(edit queue, 8ms, count: 10) == "|||||||||"
  add_job(edit queue, "b", 1ms, urgency: :high, after: [a])
  expect run_frames(edit queue, 8ms, count: 2) == "|"
  queue.begin_frame(8ms)
  expect queue.next_step() is some(step) and step.task == a and step.is_forced
  queue.finish_step(9ms, :done)
  expect queue.next_step() is none
  _ = queue.end_frame()
  expect run_frames(edit queue, 8ms) == "b"
}

test "a task that isn't raised keeps its wait" {
  var queue = Queue<Job>.new(Patience { normal: 2 })
  a = add_job(edit queue, "a", 9ms)
  expect run_frames(edit queue, 8ms, count: 2) == "|"
  add_job(edit queue, "b", 1ms, urgency: each(:normal, :low), after: [a])
  expect run_frames(edit queue, 8ms) == "a"
}

test "a raised task stays midway" {
  var queue = Queue<Job>.new()
  write = add_job(edit queue, "write", 1ms, steps: 2, urgency: :low)
  expect run_frames(edit queue, 1ms) == "write"
  add_job(edit queue, "read", 1ms)
  add_job(edit queue, "last", 1ms, urgency: :high, after: [write])
  expect run_frames(edit queue, 8ms) == "write last"
}

test "a task falls back only when it next joins the line" {
  var queue = Queue<Job>.new()
  a = add_job(edit queue, "a", 1ms, steps: 2, urgency: :low)
  add_job(edit queue, "n", 1ms, steps: endless)
  b = add_job(edit queue, "b", 1ms, urgency: :high, after: [a])
  expect queue.cancel_where((id, _) => id == b) == 1
  expect run_frames(edit queue, 8ms) == "a n n n n n n n"
}

test "a chain falls back to what its other lenders lend" {
  var queue = Queue<Job>.new()
  a = add_job(edit queue, "a", 1ms, steps: 2, urgency: :low)
  b = add_job(edit queue, "b", 1ms, urgency: :low, after: [a])
  add_job(edit queue, "c", 1ms, after: [b])
  add_job(edit queue, "n", 1ms, steps: endless)
  doomed = add_job(edit queue, "doomed", 1ms, urgency: :high)
  add_job(edit queue, "lender", 1ms, urgency: :high, after: [b, doomed])
  queue.begin_frame(9ms)
  expect queue.next_step()?.task == doomed
  queue.finish_step(1ms, :give_up)
  expect run_steps(edit queue) == "a n a n b n c n"
}

test "a task can't be set below what's lent to it, and keeps its place and its wait" {
  var queue = Queue<Job>.new()
  a = add_job(edit queue, "a", 9ms, urgency: :high)
  add_job(edit queue, "other", 9ms, urgency: :high)
  b = add_job(edit queue, "b", 1ms, urgency: :low, after: [a])
  add_job(edit queue, "c", 1ms, urgency: :high, after: [b])
  expect run_frames(edit queue, 8ms, count: 2) == "|"
  expect queue.set_urgency(a, :low)
  expect run_frames(edit queue, 8ms) == "a"
}

test "a lowered task stops at what's lent to it, and has the rest when the lender has gone" {
  var queue = Queue<Job>.new()
  a = add_job(edit queue, "a", 1ms, steps: 2, urgency: :high)
  add_job(edit queue, "n", 1ms, steps: 3)
  b = add_job(edit queue, "b", 1ms, after: [a])
  queue.set_urgency(a, :low)
  queue.cancel_where((id, _) => id == b)
  expect run_frames(edit queue, 8ms) == "n a n n a"
}

test "a blocked task that's set higher lends that down its chain at once" {
  var queue = Queue<Job>.new()
  a = add_job(edit queue, "a", 1ms, steps: 2, urgency: :low)
  b = add_job(edit queue, "b", 1ms, urgency: :low, after: [a])
  c = add_job(edit queue, "c", 1ms, urgency: :low, after: [b])
  add_job(edit queue, "n", 1ms)
  add_job(edit queue, "h", 1ms, urgency: :high)
  expect queue.set_urgency(c, :high) and queue.status(c) == :blocked
  expect run_frames(edit queue, 8ms) == "h a a b c n"
}

test "if a lender is set lower, the task at the end of its chain falls at once" {
  var queue = Queue<Job>.new()
  a = add_job(edit queue, "a", 1ms, steps: 2, urgency: :low)
  b = add_job(edit queue, "b", 1ms, urgency: :low, after: [a])
  c = add_job(edit queue, "c", 1ms, urgency: :high, after: [b])
  add_job(edit queue, "n", 1ms, steps: 2)
  queue.set_urgency(c, :low)
  expect run_frames(edit queue, 8ms) == "n n a a b c"
}

test "a blocked task that's set lower still passes on what's lent to it" {
  var queue = Queue<Job>.new()
  a = add_job(edit queue, "a", 1ms, steps: 2, urgency: :low)
  b = add_job(edit queue, "b", 1ms, urgency: :high, after: [a])
  add_job(edit queue, "c", 1ms, urgency: :high, after: [b])
  add_job(edit queue, "n", 1ms)
  queue.set_urgency(b, :low)
  expect run_frames(edit queue, 8ms) == "a a b c n"
}

test "a task whose lender has gone only moves if it's given a new urgency" {
  var queue = Queue<Job>.new()
  a = add_job(edit queue, "a", 1ms, urgency: :low)
  add_job(edit queue, "n", 1ms)
  b = add_job(edit queue, "b", 1ms, urgency: :high, after: [a])
  queue.cancel_where((id, _) => id == b)
  is_new = each(false, true)
  queue.set_urgency(a, if is_new { :normal } else { :low })
  expect run_frames(edit queue, 8ms) == if is_new { "n a" } else { "a n" }
}

test "a running task takes what's lent to it when it joins the line, now or after this frame" {
  var queue = Queue<Job>.new()
  a = add_job(edit queue, "a", 1ms, urgency: :low)
  queue.begin_frame(3ms)
  step = queue.next_step() else panic("the task should have a step")
  add_job(edit queue, "n", 1ms, steps: endless)
  queue.add_for_next_frame_after([a], job("b"), Kind { name: "b" }, :high)

  is_held = each(false, true)
  queue.finish_step(1ms, if is_held { :next_frame(step.work) } else { :more(step.work) })
  expect run_steps(edit queue) == if is_held { "n n" } else { "a n" }
  _ = queue.end_frame()
  expect run_frames(edit queue, 3ms) == if is_held { "a b n" } else { "b n n" }
}

// A task lends its urgency to those that it waits for, and takes it back if it's lowered.
import interframe { Kind, Patience, Queue, TaskId, Urgency }
import ./jobs { Job, add_job, endless, forced_in_frame, job, run_frames, run_steps }

test "urgency is lent down a chain, and a raised task goes to the back" {
  var queue = Queue<Job>.new()
  a = add_job(edit queue, "a", 1ms, steps: 2, urgency: :low)
  b = add_job(edit queue, "b", 1ms, urgency: :low, after: [a])
  add_job(edit queue, "n", 1ms, steps: endless)
  add_job(edit queue, "h", 1ms, urgency: :high)
  add_job(edit queue, "c", 1ms, urgency: :high, after: [b])
  expect run_frames(edit queue, 8ms) == "h a a b c n n n"
}

test "tasks that are raised together keep the order in which they stood" {
  var queue = Queue<Job>.new()
  a = add_job(edit queue, "a", 1ms, steps: 3, urgency: :low)
  b = add_job(edit queue, "b", 1ms, steps: 3, urgency: :low)
  expect run_frames(edit queue, 1ms) == "a"
  add_job(edit queue, "c", 1ms, urgency: :high, after: [a, b])
  expect run_frames(edit queue, 8ms) == "b a b a b c"
}

test "of tasks that are raised together the more urgent go first, and the rest keep their places" {
  var queue = Queue<Job>.new()
  low = add_job(edit queue, "low", 1ms, urgency: :low)
  normal = add_job(edit queue, "normal", 1ms)
  high = add_job(edit queue, "high", 1ms, urgency: :high)
  add_job(edit queue, "other", 1ms, urgency: :high)
  add_job(edit queue, "last", 1ms, urgency: :high, after: [low, normal, high])
  expect run_frames(edit queue, 8ms) == "high other normal low last"
}

test "a raised task's wait starts again, with the patience of its new urgency" {
  var queue = Queue<Job>.new()
  a = add_job(edit queue, "a", 9ms, urgency: :low)
  expect run_frames(edit queue, 8ms, count: 10) == "|||||||||"
  add_job(edit queue, "b", 1ms, urgency: :high, after: [a])
  expect run_frames(edit queue, 8ms, count: 2) == "|"
  queue.begin_frame(8ms)
  expect queue.next_step() is some(step) and step.task == a and step.is_forced
  queue.finish_step(9ms, :done)
  expect queue.next_step() is none
  _ = queue.end_frame()
  expect run_frames(edit queue, 8ms) == "b"
}

test "a task that isn't raised keeps its wait" {
  var queue = Queue<Job>.new(Patience { normal: 2 })
  a = add_job(edit queue, "a", 9ms)
  expect run_frames(edit queue, 8ms, count: 2) == "|"
  add_job(edit queue, "b", 1ms, urgency: each(:normal, :low), after: [a])
  expect run_frames(edit queue, 8ms) == "a"
}

test "a raised task stays midway" {
  var queue = Queue<Job>.new()
  write = add_job(edit queue, "write", 1ms, steps: 2, urgency: :low)
  expect run_frames(edit queue, 1ms) == "write"
  add_job(edit queue, "read", 1ms)
  add_job(edit queue, "last", 1ms, urgency: :high, after: [write])
  expect run_frames(edit queue, 8ms) == "write last"
}

test "a task can't be set below what's lent to it, and keeps its place and its wait" {
  var queue = Queue<Job>.new()
  a = add_job(edit queue, "a", 9ms, urgency: :high)
  add_job(edit queue, "other", 9ms, urgency: :high)
  b = add_job(edit queue, "b", 1ms, urgency: :low, after: [a])
  add_job(edit queue, "c", 1ms, urgency: :high, after: [b])
  expect run_frames(edit queue, 8ms, count: 2) == "|"
  expect queue.set_urgency(a, :low)
  expect run_frames(edit queue, 8ms) == "a"
}

test "a lowered task stops at what's lent to it, and has the rest when the lender has gone" {
  var queue = Queue<Job>.new()
  a = add_job(edit queue, "a", 1ms, steps: 2, urgency: :high)
  add_job(edit queue, "n", 1ms, steps: 3)
  b = add_job(edit queue, "b", 1ms, after: [a])
  queue.set_urgency(a, :low)
  queue.cancel_where((id, _) => id == b)
  expect run_frames(edit queue, 8ms) == "n a n n a"
}

test "a blocked task that's set higher lends that down its chain at once" {
  var queue = Queue<Job>.new()
  a = add_job(edit queue, "a", 1ms, steps: 2, urgency: :low)
  b = add_job(edit queue, "b", 1ms, urgency: :low, after: [a])
  c = add_job(edit queue, "c", 1ms, urgency: :low, after: [b])
  add_job(edit queue, "n", 1ms)
  add_job(edit queue, "h", 1ms, urgency: :high)
  expect queue.set_urgency(c, :high) and queue.status(c) == :blocked
  expect run_frames(edit queue, 8ms) == "h a a b c n"
}

test "a running task takes what's lent to it when it joins the line, now or after this frame" {
  var queue = Queue<Job>.new()
  a = add_job(edit queue, "a", 1ms, urgency: :low)
  queue.begin_frame(3ms)
  step = queue.next_step() else panic("the task should have a step")
  add_job(edit queue, "n", 1ms, steps: endless)
  queue.add_for_next_frame_after([a], job("b"), Kind { name: "b" }, :high)

  is_held = each(false, true)
  queue.finish_step(1ms, if is_held { :next_frame(step.work) } else { :more(step.work) })
  expect run_steps(edit queue) == if is_held { "n n" } else { "a n" }
  _ = queue.end_frame()
  expect run_frames(edit queue, 3ms) == if is_held { "a b n" } else { "b n n" }
}

// The next tests are on lowering a lender, which takes back the urgency that it lent.

// Adds a low A, N, a low C, and a high B that waits for A. Returns the ids of A and B.
fn lend_to_first(edit queue: Queue<Job>) -> (TaskId, TaskId) {
  a = add_job(edit queue, "a", 1ms, urgency: :low)
  add_job(edit queue, "n", 1ms)
  add_job(edit queue, "c", 1ms, urgency: :low)
  (a, add_job(edit queue, "b", 1ms, urgency: :high, after: [a]))
}

test "a task that's lent less goes at once to the back of its own urgency's line" {
  var queue = Queue<Job>.new()
  (_, b) = lend_to_first(edit queue)
  queue.set_urgency(b, :low)
  expect run_frames(edit queue, 8ms) == "n c a b"
}

test "a task that's lent less only falls as far as what's still lent" {
  var queue = Queue<Job>.new()
  (a, b) = lend_to_first(edit queue)
  add_job(edit queue, "d", 1ms, after: [a])
  queue.set_urgency(b, :low)
  expect run_frames(edit queue, 8ms) == "n a d c b"
}

test "if a lender is set lower, the task at the end of its chain falls at once" {
  var queue = Queue<Job>.new()
  a = add_job(edit queue, "a", 1ms, steps: 2, urgency: :low)
  b = add_job(edit queue, "b", 1ms, urgency: :low, after: [a])
  c = add_job(edit queue, "c", 1ms, urgency: :high, after: [b])
  add_job(edit queue, "n", 1ms, steps: 2)
  queue.set_urgency(c, :low)
  expect run_frames(edit queue, 8ms) == "n n a a b c"
}

test "a blocked task that's set lower still passes on what's lent to it" {
  var queue = Queue<Job>.new()
  a = add_job(edit queue, "a", 1ms, steps: 2, urgency: :low)
  b = add_job(edit queue, "b", 1ms, urgency: :high, after: [a])
  add_job(edit queue, "c", 1ms, urgency: :high, after: [b])
  add_job(edit queue, "n", 1ms)
  queue.set_urgency(b, :low)
  expect run_frames(edit queue, 8ms) == "a a b c n"
}

test "a task doesn't fall until the last of its most urgent lenders is lowered" {
  var queue = Queue<Job>.new()
  a = add_job(edit queue, "a", 1ms, urgency: :low)
  add_job(edit queue, "l", 1ms, urgency: :low)
  b = add_job(edit queue, "b", 1ms, urgency: :high, after: [a])
  c = add_job(edit queue, "c", 1ms, urgency: :high, after: [a])
  add_job(edit queue, "h", 1ms, urgency: :high)
  add_job(edit queue, "n", 1ms)
  queue.set_urgency(b, :low)
  are_both_lowered = each(false, true)
  if are_both_lowered { queue.set_urgency(c, :low) }
  expect run_frames(edit queue, 8ms) == if are_both_lowered { "h n l a b c" } else { "a h c n l b" }
}

test "a held task whose lender is lowered stays held, and joins the line with what's still lent" {
  var queue = Queue<Job>.new()
  a = add_job(edit queue, "a", 1ms, steps: 2, urgency: :low, is_animation: true)
  b = add_job(edit queue, "b", 1ms, urgency: :high, after: [a])
  add_job(edit queue, "n", 1ms)
  queue.begin_frame(1ms)
  expect run_steps(edit queue) == "a"
  is_lowered = each(false, true)
  if is_lowered { queue.set_urgency(b, :low) }
  expect queue.status(a) == :held
  _ = queue.end_frame()
  expect run_frames(edit queue, 8ms) == if is_lowered { "n a b" } else { "a b n" }
}

test "a task that falls loses its wait, and one whose own urgency holds it up keeps it" {
  var queue = Queue<Job>.new()
  is_high = each(false, true)
  a = add_job(edit queue, "a", 9ms, urgency: if is_high { :high } else { :normal })
  b = add_job(edit queue, "b", 1ms, urgency: :high, after: [a])
  expect run_frames(edit queue, 8ms, count: 2) == "|"
  queue.set_urgency(b, :low)
  missed = if is_high { 0 } else { 15 }
  expect run_frames(edit queue, 8ms, count: missed + 1) == "|".repeat(missed) + "a"
}

test "tasks that fall together keep the order in which they stood" {
  var queue = Queue<Job>.new()
  a = add_job(edit queue, "a", 1ms, steps: 2, urgency: :low)
  b = add_job(edit queue, "b", 1ms, urgency: :low)
  c = add_job(edit queue, "c", 1ms)
  last = add_job(edit queue, "last", 1ms, urgency: :high, after: [a, b, c])
  expect run_frames(edit queue, 2ms) == "c a"
  d = add_job(edit queue, "d", 1ms)
  add_job(edit queue, "other", 1ms, urgency: :low)
  end = add_job(edit queue, "end", 1ms, urgency: :high, after: [d, last])
  for id in [last, end] { queue.set_urgency(id, :low) }
  expect run_frames(edit queue, 8ms) == "d other b a last end"
}

test "of tasks that fall together, the more urgent go first" {
  var queue = Queue<Job>.new()
  a = add_job(edit queue, "a", 1ms, urgency: :low)
  b = add_job(edit queue, "b", 1ms, urgency: :low)
  last = add_job(edit queue, "last", 1ms, after: [a, b])
  doomed = add_job(edit queue, "doomed", 1ms, urgency: :high, after: [b])
  queue.cancel_where((id, _) => id == doomed)
  queue.set_urgency(last, :low)
  expect run_frames(edit queue, 8ms) == "b a last"
}

test "a task doesn't starve if its lender is lowered and raised again before every frame" {
  var queue = Queue<Job>.new()
  a = add_job(edit queue, "a", 9ms, urgency: :low)
  b = add_job(edit queue, "b", 1ms, urgency: :high, after: [a])

  // It loses its wait before frames 2 to 101, and is raised for the last time before frame 101.
  for frame in 1..=103 {
    queue.set_urgency(b, :low)
    queue.set_urgency(b, :high)
    expect run_frames(edit queue, 8ms) == if frame == 103 { "a" } else { "" }
  }
}

test "a task doesn't starve if a lender keeps raising it and it keeps being set lower" {
  var queue = Queue<Job>.new()
  a = add_job(edit queue, "a", 9ms, urgency: :low)
  b = add_job(edit queue, "b", 1ms, urgency: :low, after: [a])
  for frame in 1..=103 {
    queue.set_urgency(b, :high)
    queue.set_urgency(b, :low)
    queue.set_urgency(a, :normal)
    queue.set_urgency(a, :low)
    expect forced_in_frame(edit queue) == if frame == 103 { a } else { none }
  }
}

test "a write doesn't starve if its lender keeps changing and every frame ends after one step" {
  var queue = Queue<Job>.new()
  add_job(edit queue, "read", 1ms, steps: endless, urgency: :high)
  write = add_job(edit queue, "write", 1ms, urgency: :low)
  lender = add_job(edit queue, "lender", 1ms, urgency: :high, after: [write])
  var frames = 0
  while frames < 1000 and queue.status(write) == :in_line {
    queue.set_urgency(lender, :low)
    queue.set_urgency(lender, :high)
    _ = run_frames(edit queue, 8ms, max_steps: 1)
    frames += 1
  }

  // It's last moved before frame 101, when the read goes first, and then it's the write's turn.
  expect frames == 102
}

test "the photo on screen is shown in frame 2 once the others' tasks are lowered" {
  var queue = Queue<Job>.new()
  urgency = each(Urgency.low, :high)
  decodes = List.filled_by(21, _ => add_job(edit queue, "decode", 3ms, steps: 3, urgency: urgency))
  shows = decodes.map(id => add_job(edit queue, "show", 1ms, urgency: :high, after: [id]))
  for id in each(shows[..20] + decodes[..20], decodes[..20] + shows[..20]) {
    queue.set_urgency(id, :low)
  }

  expect run_frames(edit queue, 8ms, count: 2) == "decode decode|decode show decode"
  expect queue.status(shows[20]) == :not_in_queue
}

// The rest are on dropping a lender, which takes nothing back at once.

test "a task doesn't fall at once if its lender is canceled" {
  var queue = Queue<Job>.new()
  (_, b) = lend_to_first(edit queue)
  queue.cancel_where((id, _) => id == b)
  expect run_frames(edit queue, 8ms) == "a n c"
}

test "a task whose lender is canceled falls back only when it next joins the line" {
  var queue = Queue<Job>.new()
  a = add_job(edit queue, "a", 1ms, steps: 2, urgency: :low)
  add_job(edit queue, "n", 1ms, steps: endless)
  b = add_job(edit queue, "b", 1ms, urgency: :high, after: [a])
  expect queue.cancel_where((id, _) => id == b) == 1
  expect run_frames(edit queue, 8ms) == "a n n n n n n n"
}

test "a chain whose lender is dropped falls back to what its other lenders lend" {
  var queue = Queue<Job>.new()
  a = add_job(edit queue, "a", 1ms, steps: 2, urgency: :low)
  b = add_job(edit queue, "b", 1ms, urgency: :low, after: [a])
  add_job(edit queue, "c", 1ms, after: [b])
  add_job(edit queue, "n", 1ms, steps: endless)
  doomed = add_job(edit queue, "doomed", 1ms, urgency: :high)
  add_job(edit queue, "lender", 1ms, urgency: :high, after: [b, doomed])
  queue.begin_frame(9ms)
  expect queue.next_step()?.task == doomed
  queue.finish_step(1ms, :give_up)
  expect run_steps(edit queue) == "a n a n b n c n"
}

test "a task whose lender has gone only moves if it's given a new urgency" {
  var queue = Queue<Job>.new()
  a = add_job(edit queue, "a", 1ms, urgency: :low)
  add_job(edit queue, "n", 1ms)
  b = add_job(edit queue, "b", 1ms, urgency: :high, after: [a])
  queue.cancel_where((id, _) => id == b)
  is_new = each(false, true)
  queue.set_urgency(a, if is_new { :normal } else { :low })
  expect run_frames(edit queue, 8ms) == if is_new { "n a" } else { "a n" }
}

test "what a canceled lender lent is only given up if what's still lent is then lessened" {
  var queue = Queue<Job>.new()
  (a, b) = lend_to_first(edit queue)
  d = add_job(edit queue, "d", 1ms, after: [a])
  e = add_job(edit queue, "e", 1ms, after: [a])
  queue.cancel_where((id, _) => id == b)
  queue.set_urgency(d, :low)
  is_lessened = each(false, true)
  if is_lessened { queue.set_urgency(e, :low) }
  expect run_frames(edit queue, 8ms) == if is_lessened { "n c a d e" } else { "a n e c d" }
}

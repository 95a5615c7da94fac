// Setting a lender lower takes back the urgency that it lent.
import interframe { Queue, TaskId, Urgency }
import ./jobs { Job, add_job, endless, run_frames, run_steps }

// Adds a low A, N, a low C, and a high B that waits for A. Returns the ids of A and B.
fn lend_to_first(edit queue: Queue<Job>) -> (TaskId, TaskId) {
  a = add_job(edit queue, "a", 1ms, urgency: :low)
  add_job(edit queue, "n", 1ms)
  add_job(edit queue, "c", 1ms, urgency: :low)
  (a, add_job(edit queue, "b", 1ms, urgency: :high, after: [a]))
}

test "a task that's lent less goes at once to the back of its own urgency's line" {
  var queue = Queue<Job>.new()
  (_, b) = lend_to_first(edit queue)
  queue.set_urgency(b, :low)
  expect run_frames(edit queue, 8ms) == "n c a b"
}

test "it stops at what's still lent" {
  var queue = Queue<Job>.new()
  (a, b) = lend_to_first(edit queue)
  add_job(edit queue, "d", 1ms, after: [a])
  queue.set_urgency(b, :low)
  expect run_frames(edit queue, 8ms) == "n a d c b"
}

test "a task doesn't fall until the last of its most urgent lenders is lowered" {
  var queue = Queue<Job>.new()
  a = add_job(edit queue, "a", 1ms, urgency: :low)
  add_job(edit queue, "l", 1ms, urgency: :low)
  b = add_job(edit queue, "b", 1ms, urgency: :high, after: [a])
  c = add_job(edit queue, "c", 1ms, urgency: :high, after: [a])
  add_job(edit queue, "h", 1ms, urgency: :high)
  add_job(edit queue, "n", 1ms)
  queue.set_urgency(b, :low)
  are_both_lowered = each(false, true)
  if are_both_lowered { queue.set_urgency(c, :low) }
  expect run_frames(edit queue, 8ms) == if are_both_lowered { "h n l a b c" } else { "a h c n l b" }
}

test "a held task whose lender is lowered stays held, and joins the line with what's still lent" {
  var queue = Queue<Job>.new()
  a = add_job(edit queue, "a", 1ms, steps: 2, urgency: :low, is_animation: true)
  b = add_job(edit queue, "b", 1ms, urgency: :high, after: [a])
  add_job(edit queue, "n", 1ms)
  queue.begin_frame(1ms)
  expect run_steps(edit queue) == "a"
  is_lowered = each(false, true)
  if is_lowered { queue.set_urgency(b, :low) }
  expect queue.status(a) == :held
  _ = queue.end_frame()
  expect run_frames(edit queue, 8ms) == if is_lowered { "n a b" } else { "a b n" }
}

test "it doesn't fall at once if its lender is canceled" {
  var queue = Queue<Job>.new()
  (_, b) = lend_to_first(edit queue)
  queue.cancel_where((id, _) => id == b)
  expect run_frames(edit queue, 8ms) == "a n c"
}

test "what a canceled lender lent is only given up if what's still lent is then lessened" {
  var queue = Queue<Job>.new()
  (a, b) = lend_to_first(edit queue)
  d = add_job(edit queue, "d", 1ms, after: [a])
  e = add_job(edit queue, "e", 1ms, after: [a])
  queue.cancel_where((id, _) => id == b)
  queue.set_urgency(d, :low)
  is_lessened = each(false, true)
  if is_lessened { queue.set_urgency(e, :low) }
  expect run_frames(edit queue, 8ms) == if is_lessened { "n c a d e" } else { "a n e c d" }
}

test "a task that falls loses its wait, and one whose own urgency holds it up keeps it" {
  var queue = Queue<Job>.new()
  is_high = each(false, true)
  a = add_job(edit queue, "a", 9ms, urgency: if is_high { :high } else { :normal })
  b = add_job(edit queue, "b", 1ms, urgency: :high, after: [a])
  expect run_frames(edit queue, 8ms, count: 2) == "|"
  queue.set_urgency(b, :low)
  missed = if is_high { 0 } else { 15 }
  expect run_frames(edit queue, 8ms, count: missed + 1) == "|".repeat(missed) + "a"
}

test "tasks that fall together keep the order in which they stood" {
  var queue = Queue<Job>.new()
  a = add_job(edit queue, "a", 1ms, steps: 2, urgency: :low)
  b = add_job(edit queue, "b", 1ms, urgency: :low)
  c = add_job(edit queue, "c", 1ms)
  last = add_job(edit queue, "last", 1ms, urgency: :high, after: [a, b, c])
  expect run_frames(edit queue, 2ms) == "c a"
  d = add_job(edit queue, "d", 1ms)
  add_job(edit queue, "other", 1ms, urgency: :low)
  end = add_job(edit queue, "end", 1ms, urgency: :high, after: [d, last])
  for id in [last, end] { queue.set_urgency(id, :low) }
  expect run_frames(edit queue, 8ms) == "d other b a last end"
}

test "the more urgent of them go first" {
  var queue = Queue<Job>.new()
  a = add_job(edit queue, "a", 1ms, urgency: :low)
  b = add_job(edit queue, "b", 1ms, urgency: :low)
  last = add_job(edit queue, "last", 1ms, after: [a, b])
  doomed = add_job(edit queue, "doomed", 1ms, urgency: :high, after: [b])
  queue.cancel_where((id, _) => id == doomed)
  queue.set_urgency(last, :low)
  expect run_frames(edit queue, 8ms) == "b a last"
}

test "a task doesn't starve if its lender is lowered and raised again before every frame" {
  var queue = Queue<Job>.new()
  a = add_job(edit queue, "a", 9ms, urgency: :low)
  b = add_job(edit queue, "b", 1ms, urgency: :high, after: [a])

  // It loses its wait before frames 2 to 101, and is raised for the last time before frame 101.
  for frame in 1..=103 {
    queue.set_urgency(b, :low)
    queue.set_urgency(b, :high)
    expect run_frames(edit queue, 8ms) == if frame == 103 { "a" } else { "" }
  }
}

test "nor does a write, if every frame is also ended after one step" {
  var queue = Queue<Job>.new()
  add_job(edit queue, "read", 1ms, steps: endless, urgency: :high)
  write = add_job(edit queue, "write", 1ms, urgency: :low)
  lender = add_job(edit queue, "lender", 1ms, urgency: :high, after: [write])
  var frames = 0
  while frames < 1000 and queue.status(write) == :in_line {
    queue.set_urgency(lender, :low)
    queue.set_urgency(lender, :high)
    _ = run_frames(edit queue, 8ms, max_steps: 1)
    frames += 1
  }

  // It's last moved before frame 101, when the read goes first, and then it's the write's turn.
  expect frames == 102
}

test "the photo on screen is shown in frame 2 once the others' tasks are lowered" {
  var queue = Queue<Job>.new()
  urgency = each(Urgency.low, :high)
  decodes = List.filled_by(21, _ => add_job(edit queue, "decode", 3ms, steps: 3, urgency: urgency))
  shows = decodes.map(id => add_job(edit queue, "show", 1ms, urgency: :high, after: [id]))
  for id in each(shows[..20] + decodes[..20], decodes[..20] + shows[..20]) {
    queue.set_urgency(id, :low)
  }

  expect run_frames(edit queue, 8ms, count: 2) == "decode decode|decode show decode"
  expect queue.status(shows[20]) == :not_in_queue
}

// A task's urgency is set by its id. lending.tests has what that does to tasks that wait.
import interframe { Kind, Queue }
import ./jobs { Job, add_job, forced_in_frame, job, run_frames, run_steps }

test "a task that's set higher goes to the back of that line" {
  var queue = Queue<Job>.new()
  add_job(edit queue, "a", 1ms, steps: 2, urgency: :low)
  add_job(edit queue, "b", 1ms, steps: 2, urgency: :high)
  c = add_job(edit queue, "c", 1ms, steps: 2, urgency: :low)
  expect queue.set_urgency(c, :high)
  expect run_frames(edit queue, 8ms) == "b c b c a a"
}

test "a task that's set lower goes to the back of that line" {
  var queue = Queue<Job>.new()
  a = add_job(edit queue, "a", 1ms, steps: 2, urgency: :high)
  add_job(edit queue, "b", 1ms)
  add_job(edit queue, "c", 1ms, urgency: :low)
  expect queue.set_urgency(a, :low)
  expect run_frames(edit queue, 8ms) == "b c a a"
}

test "a task whose urgency is set starts its wait again, with the patience of the new one" {
  var queue = Queue<Job>.new()
  a = add_job(edit queue, "a", 9ms, urgency: :low)
  expect run_frames(edit queue, 8ms, count: 10) == "|||||||||"
  queue.set_urgency(a, :high)
  expect run_frames(edit queue, 8ms, count: 2) == "|"
  expect forced_in_frame(edit queue) == a
}

test "a task that's given the same urgency keeps its place" {
  var queue = Queue<Job>.new()
  a = add_job(edit queue, "a", 1ms)
  add_job(edit queue, "b", 1ms)
  expect queue.set_urgency(a, :normal)
  expect run_frames(edit queue, 8ms) == "a b"
}

test "a task keeps its wait if it's given the same urgency before every frame" {
  var queue = Queue<Job>.new()
  a = add_job(edit queue, "a", 9ms)
  for frame in 1..=16 {
    expect queue.set_urgency(a, :normal)
    expect forced_in_frame(edit queue) == if frame == 16 { a } else { none }
  }
}

test "a task stays midway when its urgency is set" {
  var queue = Queue<Job>.new()
  write = add_job(edit queue, "write", 1ms, steps: 3)
  expect run_frames(edit queue, 1ms) == "write"
  add_job(edit queue, "read", 1ms)
  queue.set_urgency(write, :high)
  expect run_frames(edit queue, 8ms, count: 2) == "write write|read"
}

test "a step that a task has had in this frame still counts after its urgency is set" {
  var queue = Queue<Job>.new()
  read = add_job(edit queue, "read", 3ms, steps: 2)
  add_job(edit queue, "write", 1ms, urgency: :high)
  queue.begin_frame(8ms)
  expect run_steps(edit queue, max_steps: 1) == "read"

  // A second step would leave less than half of the frame, so it can't pass the write again.
  queue.set_urgency(read, :low)
  expect run_steps(edit queue) == "write"
}

test "a running task whose urgency is set stays running, and joins the line with the new one" {
  var queue = Queue<Job>.new()
  a = add_job(edit queue, "a", 1ms, steps: 2, urgency: :high)
  add_job(edit queue, "b", 1ms)
  queue.begin_frame(8ms)
  expect queue.next_step()?.task == a
  expect queue.set_urgency(a, :low) and queue.status(a) == :running
  queue.finish_step(1ms, :more(job("a")))
  expect run_steps(edit queue) == "b a"
}

test "a held task whose urgency is set stays held, and joins the line with the new one" {
  var queue = Queue<Job>.new()
  queue.begin_frame(8ms)
  queue.add_for_next_frame(job("a"), Kind { name: "a" })
  b = queue.add_for_next_frame(job("b"), Kind { name: "b" }, :low)
  expect queue.set_urgency(b, :high) and queue.status(b) == :held
  expect run_steps(edit queue) == ""
  _ = queue.end_frame()
  expect run_frames(edit queue, 8ms) == "b a"
}

test "a held task keeps its place among the held work when its urgency is set" {
  var queue = Queue<Job>.new()
  queue.begin_frame(8ms)
  a = queue.add_for_next_frame(job("a"), Kind { name: "a" }, :low)
  b = queue.add_for_next_frame(job("b"), Kind { name: "b" }, :low)
  queue.add_for_next_frame(job("c"), Kind { name: "c" }, :low)
  queue.set_urgency(b, :high)
  queue.set_urgency(b, :normal)
  queue.set_urgency(a, :normal)
  expect run_steps(edit queue) == ""
  _ = queue.end_frame()
  expect run_frames(edit queue, 8ms) == "a b c"
}

test "a blocked task whose urgency is set stays blocked, and joins the line with the new one" {
  var queue = Queue<Job>.new()
  a = add_job(edit queue, "a", 1ms)
  b = add_job(edit queue, "b", 1ms, after: [a])
  add_job(edit queue, "c", 1ms, steps: 2)
  expect queue.set_urgency(b, :low) and queue.status(b) == :blocked
  expect run_frames(edit queue, 8ms) == "a c c b"
}

test "the photo on screen is decoded in frame 2 if the others are lowered, and else in frame 32" {
  var queue = Queue<Job>.new()
  others = List.filled_by(20, _ => add_job(edit queue, "other", 3ms, steps: 3, urgency: :high))
  photo = add_job(edit queue, "photo", 3ms, steps: 3, urgency: :high)
  are_lowered = each(false, true)
  if are_lowered {
    for id in others { queue.set_urgency(id, :low) }
  }

  var frames = 0
  while queue.status(photo) != :not_in_queue {
    _ = run_frames(edit queue, 8ms)
    frames += 1
  }

  expect frames == if are_lowered { 2 } else { 32 }
}

test "a task doesn't starve if it's lowered and raised again before every frame" {
  var queue = Queue<Job>.new()
  a = add_job(edit queue, "a", 9ms, urgency: :high)

  // It loses its wait before frames 2 to 101, and is raised for the last time before frame 101.
  for frame in 1..=103 {
    queue.set_urgency(a, :low)
    queue.set_urgency(a, :high)
    expect forced_in_frame(edit queue) == if frame == 103 { a } else { none }
  }
}

test "a task that can't be moved down has its new urgency after its step, and can be moved again" {
  var queue = Queue<Job>.new()
  a = add_job(edit queue, "a", 1ms, steps: 3, urgency: :high)
  add_job(edit queue, "n", 1ms, steps: 3)
  for _ in 0..100 {
    _ = run_frames(edit queue, 0s, max_steps: 0)
    queue.set_urgency(a, :low)
    queue.set_urgency(a, :high)
  }

  queue.set_urgency(a, :low)
  expect run_frames(edit queue, 3ms) == "n a n"
  queue.set_urgency(a, :high)
  queue.set_urgency(a, :low)
  expect run_frames(edit queue, 8ms) == "n a a"
}

test "any number of changes between two frames only loses one wait" {
  var queue = Queue<Job>.new()
  a = add_job(edit queue, "a", 1ms)
  add_job(edit queue, "b", 1ms)
  expect run_frames(edit queue, 0s) == ""
  for _ in 0..1000 {
    queue.set_urgency(a, :high)
    queue.set_urgency(a, :low)
  }

  add_job(edit queue, "c", 1ms)
  expect run_frames(edit queue, 8ms) == "b c a"
}

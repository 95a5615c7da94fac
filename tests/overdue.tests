// Each frame gives one overdue task a step. overdue_writes.tests has what happens if it's a write.
import interframe { Kind, Patience, Queue, Urgency }
import ./jobs { Job, add_job, endless, job, report_of_frame, run_frames }

const impatient = Patience { high: 0, normal: 0, low: 0 }

test "a step that never fits is forced once its task has waited, and then it waits again" {
  var queue = Queue<Job>.new(Patience { normal: 2 })
  add_job(edit queue, "a", 20ms, steps: 2)
  expect run_frames(edit queue, each(5ms, 0s, -3ms), count: 6) == "||a|||a"
}

test "by default, the three urgencies wait for 2, 15 and 60 frames" {
  for (urgency, frames) in [(Urgency.high, 2), (:normal, 15), (:low, 60)] {
    var queue = Queue<Job>.new()
    add_job(edit queue, "a", 20ms, urgency: urgency)
    expect run_frames(edit queue, 5ms, count: frames + 1) == "|".repeat(frames) + "a"
  }
}

test "a frame forces only one step" {
  var queue = Queue<Job>.new(impatient)
  for name in ["a", "b", "c"] { add_job(edit queue, name, 20ms) }
  expect run_frames(edit queue, 5ms, count: 3) == "a|b|c"
}

test "a step says whether it's forced, and one that's overdue but fits isn't" {
  var queue = Queue<Text>.new(impatient)
  queue.add("a", Kind { name: "a", first_guess: 5ms })
  time_left = each(4ms, 5ms)
  queue.begin_frame(time_left)
  expect queue.next_step()?.is_forced == (time_left == 4ms)
}

test "a forced step that turns out to be quick doesn't let a second one through" {
  var queue = Queue<Job>.new(impatient)
  for name in ["a", "b"] { queue.add(job(name, 1ms), Kind { name, first_guess: 20ms }) }

  expect run_frames(edit queue, 5ms, count: 2) == "a|b"
}

test "endless urgent work doesn't starve the rest" {
  var queue = Queue<Job>.new(Patience { low: 2 })
  add_job(edit queue, "high", 1ms, steps: endless, urgency: :high)
  add_job(edit queue, "low", 1ms, urgency: :low)
  expect run_frames(edit queue, 2ms, count: 3) == "high high|high high|low high"
}

test "an overdue backlog of small steps causes no overrun, and doesn't shut out urgent work" {
  var queue = Queue<Job>.new(Patience { low: 0 })
  for _ in 0..50 { add_job(edit queue, "low", 2ms, urgency: :low) }
  expect report_of_frame(edit queue, 7ms).time_left == 1ms
  add_job(edit queue, "high", 2ms, urgency: :high)
  expect run_frames(edit queue, 7ms) == "low high low"
}

test "the urgencies take turns at the overdue step" {
  var queue = Queue<Job>.new(impatient)
  for _ in 0..50 { add_job(edit queue, "low", 20ms, urgency: :low) }
  add_job(edit queue, "normal", 20ms, steps: endless)
  add_job(edit queue, "high", 20ms, steps: endless, urgency: :high)
  expect run_frames(edit queue, 5ms, count: 6) == "high|normal|low|high|normal|low"
}

test "an overdue task can miss three frames for each task ahead of it, and two more" {
  var queue = Queue<Job>.new(impatient)
  for name in ["ahead", "last"] { add_job(edit queue, name, 20ms, urgency: :low) }
  add_job(edit queue, "normal", 20ms, steps: endless)
  add_job(edit queue, "high", 20ms, steps: endless, urgency: :high)
  expect run_frames(edit queue, 5ms, count: 6) == "high|normal|ahead|high|normal|last"
}

test "work for the next frame isn't forced in this one" {
  var queue = Queue<Text>.new(impatient)
  queue.begin_frame(0s)
  queue.add_for_next_frame("a", Kind { name: "a" })
  expect queue.next_step() is none
  _ = queue.end_frame()
  queue.begin_frame(0s)
  expect queue.next_step()?.work == "a"
}

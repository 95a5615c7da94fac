// A read that passes a more urgent write leaves a margin of an eighth of the frame.
import interframe { Overrun, Patience, Queue }
import ./jobs { Job, add_job, endless, groups, reads_beside_animation, run_frames, run_steps }

test "low reads leave an animation its time and an eighth of the frame, and no more" {
  for (write_time, reads) in [(2ms, 5), (2001us, 4)] {
    var queue = reads_beside_animation(:backlog, :low, write_time: write_time)
    for _ in 1..=10 {
      expect run_frames(edit queue, 8ms) == groups(reads, writes: 1)
    }
  }
}

test "a read goes before more urgent writes only if it leaves them time and the margin" {
  var queue = Queue<Job>.new()
  for _ in 0..2 { add_job(edit queue, "write", 2ms, urgency: :high) }
  add_job(edit queue, "read", 2ms, urgency: :low)
  time_left = each(6858us, 6857us)
  expected = if time_left == 6858us { "read write write|" } else { "write write|read" }
  expect run_frames(edit queue, time_left, count: 2) == expected
}

test "reads leave no margin for an equally urgent write" {
  var queue = reads_beside_animation(:backlog, :high, write_time: 2ms)
  expect run_frames(edit queue, 8ms) == groups(reads: 6, writes: 1)
}

test "an animation skips no frames beside reads that run a little over" {
  var queue = reads_beside_animation(:backlog, :low, read_time: 1190us, write_time: 2ms)
  for _ in 1..=10 {
    var names = List<Text>(), time_left = 8ms
    queue.begin_frame(time_left)
    loop {
      name = run_steps(edit queue, max_steps: 1)
      if name == "" { break }
      names.push(name)
      time_left -= 11us + if name == "read" { 1190us } else { 2ms }
      queue.lower_time_left(time_left)
    }

    expect names.join(" ") == groups(reads: 4, writes: 1) and queue.end_frame().overruns == []
  }
}

test "an eighth of an odd number of microseconds isn't rounded down" {
  var queue = reads_beside_animation(:backlog, :low, read_time: 1us, write_time: 1us)
  expect run_frames(edit queue, 9us) == groups(reads: 6, writes: 1)
}

test "the margin is of the time that the frame began with, even if that's then lowered" {
  var queue = reads_beside_animation(:backlog, :low, write_time: 2ms)
  queue.begin_frame(16ms)
  queue.lower_time_left(8ms)
  expect run_steps(edit queue) == groups(reads: 4, writes: 1)
}

test "the margin comes on top of the time for an overdue write, and for each task that's passed" {
  var queue = Queue<Job>.new(Patience { high: 0 })
  add_job(edit queue, "write", 2ms, urgency: :high)
  add_job(edit queue, "sum", 1ms)
  for _ in 0..5 { add_job(edit queue, "read", 1ms, urgency: :low) }
  expect run_frames(edit queue, 8ms) == groups(reads: 4, writes: 1) + " sum"
}

test "the margin doesn't come on top of the half, and a read may leave exactly both" {
  var queue = Queue<Job>.new()
  (write_time, reads) = each((3ms, 4), (3001us, 3))
  add_job(edit queue, "write", write_time, urgency: :high)
  add_job(edit queue, "read", 1ms, steps: 100)
  expect run_frames(edit queue, 8ms) == groups(reads, writes: 1)
}

test "a frame with no time left has no margin, and one that's late has no step" {
  var queue = Queue<Job>.new()
  add_job(edit queue, "write", 0s, urgency: :high)
  add_job(edit queue, "read", 0s, urgency: :low)
  is_late = each(false, true)
  queue.begin_frame(if is_late { -1us } else { 0s })
  expect run_steps(edit queue) == if is_late { "" } else { "read write" }
  expect queue.end_frame().overruns
    == if is_late { [Overrun { cause: :late_start, excess: 1us }] } else { [] }
}

test "a more urgent write only calls for a margin while it fits" {
  var queue = Queue<Job>.new()
  add_job(edit queue, "write_large", 9ms, urgency: :high)
  add_job(edit queue, "write", 2ms)
  for _ in 0..9 { add_job(edit queue, "read", 1ms) }
  expect run_frames(edit queue, 8ms) == groups(reads: 6, writes: 1)
}

test "an overdue read has its step without leaving the margin" {
  var queue = Queue<Job>.new(Patience { low: 1 })
  add_job(edit queue, "write", 500us, steps: endless, urgency: :high, is_animation: true)
  add_job(edit queue, "read", 7500us, urgency: :low)
  expect run_frames(edit queue, 8ms, count: 2) == "write|read write"
}

// A read may pass again while it leaves half of the frame.
import interframe { Patience, Queue, Urgency }
import ./jobs { Job, add_job, endless, groups, reads_beside_animation, run_frames, run_steps }

test "a long read has up to half of each frame beside an animation" {
  var queue = reads_beside_animation(:long)
  for (time_left, reads) in [(8ms, 4), (8ms, 4), (7ms, 3), (3ms, 1)] {
    expect run_frames(edit queue, time_left) == groups(reads, writes: 1)
  }
}

test "a read that passes again still has to leave the write its time and the margin" {
  var queue = reads_beside_animation(:long, write_time: 5ms)
  expect run_frames(edit queue, 8ms) == "read read write"
}

test "a read of 500 small steps is done in frame 13" {
  var queue = Queue<Job>.new()
  add_job(edit queue, "read", 100us, steps: 500)
  add_job(edit queue, "write", 100us, steps: endless, urgency: :high, is_animation: true)
  for _ in 1..=12 {
    expect run_frames(edit queue, 8ms) == groups(reads: 40, writes: 1)
  }

  expect run_frames(edit queue, 8ms) == groups(reads: 20, writes: 1)
  expect queue.task_count() == 1
}

test "a low read has half a frame before a high write begins, and then waits until it's overdue" {
  var queue = Queue<Job>.new(Patience { low: 3 })
  add_job(edit queue, "write", 1ms, steps: endless, urgency: :high)
  add_job(edit queue, "read", 1ms, steps: endless, urgency: :low)
  expect run_frames(edit queue, 8ms) == groups(reads: 4, writes: 4)
  for _ in 2..=4 { expect run_frames(edit queue, 8ms) == groups(writes: 8) }
  expect run_frames(edit queue, 8ms) == groups(reads: 1, writes: 7)
}

test "an equally urgent long read and long write have one step and seven in every frame" {
  var queue = Queue<Job>.new()
  for name in each(["read", "write"], ["write", "read"]) {
    add_job(edit queue, name, 1ms, steps: endless)
  }

  for _ in 0..20 {
    expect run_frames(edit queue, 8ms) == groups(reads: 1, writes: 7)
  }
}

test "half of an odd number of microseconds isn't rounded down" {
  var queue = reads_beside_animation(:long, read_time: 1us, write_time: 1us)
  expect run_frames(edit queue, 7us) == groups(reads: 3, writes: 1)
}

test "the half doesn't limit a read's first step of a frame" {
  var queue = reads_beside_animation(:long, read_time: 6ms)
  expect run_frames(edit queue, 8ms, count: 2) == "read write|read write"
}

test "the half doesn't limit a step that passes nothing" {
  var queue = Queue<Job>.new()
  add_job(edit queue, "write", 1ms, urgency: :low)
  add_job(edit queue, "read", 1ms, steps: 7)
  expect run_frames(edit queue, 8ms) == groups(reads: 7, writes: 1)
}

test "the half is of the time that the frame began with, even if that's then lowered" {
  var queue = reads_beside_animation(:long)
  queue.begin_frame(8ms)
  queue.lower_time_left(6ms)
  expect run_steps(edit queue) == "read read write"
}

test "the half includes the time that's set aside for an overdue write" {
  var queue = Queue<Job>.new(Patience { high: 0 })
  add_job(edit queue, "write", 2ms, urgency: :high)
  add_job(edit queue, "read", 1ms, steps: endless)
  expect run_frames(edit queue, 8ms) == groups(reads: 4, writes: 1)
}

test "equally urgent reads take turns at passing, and share the half" {
  var queue = reads_beside_animation(:long)
  add_job(edit queue, "read2", 1ms, steps: endless)
  expect run_frames(edit queue, 10ms, count: 2)
    == "read read2 read read2 read write|read2 read read2 read read2 write"
}

test "a read doesn't pass again while an equally urgent task waits" {
  var queue = reads_beside_animation(:long)
  add_job(edit queue, "sum", 1ms)
  expect run_frames(edit queue, 8ms) == "read write sum"
}

test "when the half stops the first read in line, the reads behind it wait too" {
  var queue = reads_beside_animation(:long)
  queue.begin_frame(8ms)
  expect run_steps(edit queue, max_steps: 4) == groups(reads: 4)
  add_job(edit queue, "read_new", 1ms)
  expect run_steps(edit queue) == "write"
}

test "a read whose steps take no time passes until the caller lowers the time left" {
  var queue = reads_beside_animation(:long, read_time: 0s)
  queue.begin_frame(8ms)
  expect run_steps(edit queue, max_steps: 100) == groups(reads: 100)
  queue.lower_time_left(3999us)
  expect run_steps(edit queue) == "write"
}

test "a read whose steps take no time doesn't starve a write if frames are ended early" {
  var queue = reads_beside_animation(:long, read_time: 0s)
  expect run_frames(edit queue, 8ms, count: 4, max_steps: 2)
    == "read read|read read|read read|write"
}

// These two cover the table in README.md's advice on urgencies.
test "beside a long write, the more urgent task has the frame unless the other is overdue" {
  var queue = Queue<Job>.new(Patience { normal: 2, low: 2 })
  add_job(edit queue, "write", 1ms, steps: endless)
  urgency = each(Urgency.all)
  add_job(edit queue, "read", 1ms, steps: endless, urgency: urgency)
  for reads in match urgency {
    :low => [4, 0, 0, 1, 0]
    :normal => [1, 1, 1, 1, 1]
    :high => [8, 8, 7, 8, 8]
  } {
    expect run_frames(edit queue, 8ms) == groups(reads, writes: 8 - reads)
  }
}

test "beside an animation, only a less urgent read has several steps without stalling it" {
  var queue = Queue<Job>.new(Patience { normal: 2 })
  add_job(edit queue, "write", 1ms, steps: endless, is_animation: true)
  urgency = each(Urgency.all)
  add_job(edit queue, "read", 1ms, steps: endless, urgency: urgency)
  for reads in match urgency {
    :low => [4, 4, 4, 4]
    :normal => [1, 1, 1, 1]
    :high => [8, 8, 7, 8]
  } {
    expect run_frames(edit queue, 8ms) == groups(reads, writes: Int(reads < 8))
  }
}

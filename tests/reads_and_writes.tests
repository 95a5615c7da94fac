// A frame runs its reads and then its writes. When a read may pass a write is also the subject of
// long_reads.tests, margin.tests and midway.tests.
import interframe { Kind, Patience, Queue }
import ./jobs { Job, add_job, endless, job, run_frames, run_steps }

test "interleaved reads and writes run as a group of reads and then a group of writes" {
  var queue = Queue<Job>.new()
  for name in ["write1", "read1", "write2", "read2"] { add_job(edit queue, name, 1ms) }
  expect run_frames(edit queue, 9ms) == "read1 read2 write1 write2"
}

test "a backlog is grouped a frame at a time" {
  var queue = Queue<Job>.new()
  for _ in 0..4 {
    for name in ["write", "read"] { add_job(edit queue, name, 1ms) }
  }

  expect run_frames(edit queue, 4ms, count: 2) == "read read write write|read read write write"
}

test "a read that arrives after a write waits for the next frame, and other work doesn't" {
  var queue = Queue<Job>.new()
  queue.begin_frame(9ms)
  add_job(edit queue, "write", 1ms)
  expect run_steps(edit queue) == "write"
  add_job(edit queue, "read", 1ms, urgency: :high)
  add_job(edit queue, "sum", 1ms)
  expect run_steps(edit queue) == "sum"
  _ = queue.end_frame()
  expect run_frames(edit queue, 9ms) == "read"
}

test "a step that doesn't fit holds up neither reads nor writes" {
  var queue = Queue<Job>.new()
  for name in ["read_all", "write_all"] { add_job(edit queue, name, 20ms) }
  for name in ["write", "read"] { add_job(edit queue, name, 1ms) }
  expect run_frames(edit queue, 5ms) == "read write"
}

test "an endless read passes an urgent write only until that has begun" {
  var queue = Queue<Job>.new()
  add_job(edit queue, "write", 1ms, steps: endless, urgency: :high)
  add_job(edit queue, "read", 1ms, steps: endless, urgency: :low)
  expect run_frames(edit queue, 3ms, count: 2) == "read write write|write write write"
}

test "an equally urgent read and write take turns, when a frame has room for one" {
  var queue = Queue<Job>.new()
  for name in ["read", "write"] { add_job(edit queue, name, 3ms, steps: endless) }
  expect run_frames(edit queue, 4ms, count: 4) == "read|write|read|write"
}

test "the groups can give one side most of a frame, whatever the urgencies" {
  var queue = Queue<Job>.new()
  for name in ["read", "write"] { add_job(edit queue, name, 1ms, steps: endless) }
  expect run_frames(edit queue, 8ms) == "read" + " write".repeat(7)

  queue = Queue<Job>.new()
  add_job(edit queue, "write", 1ms, steps: endless, urgency: :high)
  for _ in 0..20 { add_job(edit queue, "read", 1ms, urgency: :low) }
  expect run_frames(edit queue, 8ms) == "read ".repeat(6) + "write write"
}

test "a read that has passed an equally urgent write doesn't pass it again in the next frame" {
  var queue = Queue<Job>.new()
  for name in ["write", "read"] { add_job(edit queue, name, 1ms, steps: endless) }
  expect run_frames(edit queue, 3ms, count: 4, max_steps: 1) == "read|write|read|write"
}

test "a read doesn't use an urgent write to get more turns than an equally urgent task" {
  var queue = Queue<Job>.new(Patience { normal: 3 })
  for name in ["sum", "read"] { add_job(edit queue, name, 1ms, steps: endless) }

  // Each frame has a new write, since one that's midway would hold the read back anyway.
  var frames = List<Text>()
  for steps in [2, 3, 3, 1] {
    add_job(edit queue, "write", 1ms, steps: steps, urgency: :high)
    frames.push(run_frames(edit queue, 3500us))
  }

  expect frames.join("|") == "read write write|write write write|write write write|sum read write"
}

test "a read that runs once in each frame stays ahead of a write that has had steps since" {
  var queue = Queue<Job>.new()
  add_job(edit queue, "write", 1ms, steps: endless)
  queue.add(job("read", 1ms), Kind { name: "read", access: :read })
  for _ in 0..3 {
    queue.begin_frame(3ms)
    step = queue.next_step() else panic("the read should have a step")
    expect step.work.name == "read"
    queue.finish_step(1ms, :next_frame(step.work))
    expect run_steps(edit queue) == "write write"
    _ = queue.end_frame()
  }
}

test "endless urgent writes don't starve a read" {
  var queue = Queue<Job>.new(Patience { low: 1 })
  add_job(edit queue, "write", 3ms, steps: endless, urgency: :high)
  add_job(edit queue, "read", 3ms, urgency: :low)
  expect run_frames(edit queue, 4ms, count: 3) == "write|read|write"
}

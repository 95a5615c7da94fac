// An overdue write has its time set aside while reads go first, unless an earlier frame put one
// off.
import interframe { Kind, Patience, Queue, TaskId }
import ./jobs { Job, add_job, endless, job, run_frames }

test "an overdue write has its time set aside, and is the first of the writes" {
  var queue = Queue<Job>.new(Patience { low: 0 })
  add_job(edit queue, "write_old", 2ms, urgency: :low)
  add_job(edit queue, "read", 1ms, steps: 3, urgency: :high)
  add_job(edit queue, "write_new", 1ms)
  time_left = each(1ms, 4ms, 6ms)
  expect run_frames(edit queue, time_left) == match time_left.ms() {
    1 => "write_old"
    4 => "read read write_old"
    else => "read read read write_old write_new"
  }
}

test "an overdue write's time is set aside only once" {
  var queue = Queue<Job>.new(Patience { normal: 0 })
  for name in ["write", "write", "read"] { add_job(edit queue, name, 1ms) }
  expect run_frames(edit queue, 3ms) == "read write write"
}

test "a read passes a lone overdue write if there's just time for both" {
  var queue = Queue<Job>.new(Patience { normal: 0 })
  add_job(edit queue, "write", 1ms)
  is_less_urgent = each(false, true)
  add_job(edit queue, "read", 2ms, urgency: if is_less_urgent { :low } else { :normal })

  // A less urgent read has to leave the margin too.
  enough = if is_less_urgent { 3429us } else { 3ms }
  time_left = each(enough, enough - 1us)
  expect run_frames(edit queue, time_left)
    == if time_left == enough { "read write" } else { "write" }
}

test "a read that passes an overdue write leaves time for the writes behind that one too" {
  var queue = Queue<Job>.new(Patience { normal: 0 })
  for name in ["write", "write", "read"] { add_job(edit queue, name, 1ms) }
  expect run_frames(edit queue, 2999us) == "write write"
}

test "a backlog of overdue writes takes turns" {
  var queue = Queue<Job>.new(Patience { normal: 0 })
  for n in 1..=4 { add_job(edit queue, "write{n}", 1ms, steps: endless) }
  expect run_frames(edit queue, 3ms, count: 2) == "write1 write2 write3|write4 write1 write2"
}

test "a task that only fits in an overdue write's time lets the write go first, and nothing else" {
  var queue = Queue<Job>.new(Patience { normal: 2, low: 0 })
  add_job(edit queue, "large", 3ms, steps: endless)
  add_job(edit queue, "small", 1ms, steps: endless)
  add_job(edit queue, "write", 2ms, steps: endless, urgency: :low)
  expect run_frames(edit queue, 4ms, count: 3) == "write small small|write small small|large small"
}

test "a task that needs an overdue write's time has its turn if the write is quick enough" {
  var queue = Queue<Job>.new(Patience { low: 0 })
  add_job(edit queue, "large", 3ms)
  add_job(edit queue, "small", 1ms, steps: endless)
  place = Kind { name: "place", access: :write, first_guess: 2ms }
  queue.add(job("write", 1ms), place, :low)
  expect run_frames(edit queue, 4ms) == "write large"
}

test "a read may pass a task that needs an overdue write's time, but only once while it waits" {
  var queue = Queue<Job>.new(Patience { low: 0 })
  add_job(edit queue, "large", 3ms)
  add_job(edit queue, "read", 1ms, steps: endless)
  add_job(edit queue, "write", 2ms, steps: endless, urgency: :low)
  expect run_frames(edit queue, 4ms, count: 2) == "read write|write write"
}

test "frames that are always ended early don't starve a write, or the overdue tasks after it" {
  var queue = Queue<Job>.new(Patience { high: 9, normal: 0, low: 0 })
  add_job(edit queue, "high", 1ms, steps: endless, urgency: :high)
  add_job(edit queue, "write", 1ms)
  add_job(edit queue, "low", 1ms, urgency: :low)
  expect run_frames(edit queue, 9ms, count: 4, max_steps: 2)
    == "high high|write high|low high|high high"
}

test "an overdue write only goes before the reads after a frame that put it off" {
  var queue = Queue<Job>.new(Patience { high: 9, normal: 0 })
  add_job(edit queue, "read", 1ms, steps: endless, urgency: :high)
  add_job(edit queue, "write", 1ms, steps: endless)
  expect run_frames(edit queue, 2ms, max_steps: 1) == "read"
  expect run_frames(edit queue, 2ms, count: 2) == "write write|read write"
}

const write = TaskId(0)

// Frame 3 has started a read ahead of an overdue write of 2 ms, and has 3 ms.
fn put_off_a_write() -> Queue<Job> {
  var queue = Queue<Job>.new(Patience { normal: 2 })
  add_job(edit queue, "write", 2ms)
  expect run_frames(edit queue, 1ms, count: 2) == "|"
  first_read = add_job(edit queue, "read_first", 1ms)
  queue.begin_frame(3ms)
  expect queue.next_step()?.task == first_read
  queue
}

test "a write that was put off and then canceled doesn't shut out a later frame's reads" {
  var queue = put_off_a_write()
  queue.cancel_where((id, _) => id == write)
  queue.finish_step(1500us, :done)
  expect queue.next_step() is none
  _ = queue.end_frame()
  _ = run_frames(edit queue, 8ms, count: each(1000, 0))

  add_job(edit queue, "write_later", 2ms)
  expect run_frames(edit queue, 1ms, count: 2) == "|"
  add_job(edit queue, "read", 1ms, urgency: :high)
  expect run_frames(edit queue, 8ms) == "read write_later"
}

test "a write that was put off and then moved doesn't shut out a later frame's reads" {
  var queue = put_off_a_write()
  add_job(edit queue, "x", 1ms, urgency: :high, after: [write])
  queue.finish_step(1500us, :done)
  expect queue.next_step() is none
  _ = queue.end_frame()

  expect run_frames(edit queue, 1ms, count: 2) == "|"
  add_job(edit queue, "read", 1ms, urgency: :high)
  expect run_frames(edit queue, 8ms) == "read write x"
}

test "a write that's still put off goes first in the next frame that asks for a step" {
  var queue = put_off_a_write()

  // A call that's refused doesn't count as asking.
  expect queue.next_step() fails :step_not_finished
  queue.finish_step(1500us, :done)
  _ = queue.end_frame()
  _ = run_frames(edit queue, 8ms, count: each(0, 3), max_steps: 0)

  add_job(edit queue, "read", 1ms, urgency: :high)
  expect run_frames(edit queue, 8ms, count: 2) == "write|read"
}

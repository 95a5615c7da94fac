// An overdue write only skips its wait for reads if the last step that was asked for went ahead of
// one.
import interframe { Patience, Queue, TaskId }
import ./jobs { Job, add_job, run_frames }

const write = TaskId(0)

// Frame 3 has started a read ahead of an overdue write of 2 ms, and has 3 ms.
fn put_off_a_write() -> Queue<Job> {
  var queue = Queue<Job>.new(Patience { normal: 2 })
  add_job(edit queue, "write", 2ms)
  expect run_frames(edit queue, 1ms, count: 2) == "|"
  first_read = add_job(edit queue, "read_first", 1ms)
  queue.begin_frame(3ms)
  expect queue.next_step()?.task == first_read
  queue
}

test "a write that was put off and then canceled doesn't shut out a later frame's reads" {
  var queue = put_off_a_write()
  queue.cancel_where((id, _) => id == write)
  queue.finish_step(1500us, :done)
  expect queue.next_step() is none
  _ = queue.end_frame()
  _ = run_frames(edit queue, 8ms, count: each(1000, 0))

  add_job(edit queue, "write_later", 2ms)
  expect run_frames(edit queue, 1ms, count: 2) == "|"
  add_job(edit queue, "read", 1ms, urgency: :high)
  expect run_frames(edit queue, 8ms) == "read write_later"
}

test "nor does one that was moved" {
  var queue = put_off_a_write()
  add_job(edit queue, "x", 1ms, urgency: :high, after: [write])
  queue.finish_step(1500us, :done)
  expect queue.next_step() is none
  _ = queue.end_frame()

  expect run_frames(edit queue, 1ms, count: 2) == "|"
  add_job(edit queue, "read", 1ms, urgency: :high)
  expect run_frames(edit queue, 8ms) == "read write x"
}

test "a write that's still put off goes first in the next frame that asks for a step" {
  var queue = put_off_a_write()

  // A call that's refused doesn't count as asking.
  expect queue.next_step() fails :step_not_finished
  queue.finish_step(1500us, :done)
  _ = queue.end_frame()
  _ = run_frames(edit queue, 8ms, count: each(0, 3), max_steps: 0)

  add_job(edit queue, "read", 1ms, urgency: :high)
  expect run_frames(edit queue, 8ms, count: 2) == "write|read"
}

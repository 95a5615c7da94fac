// `status` says where a task is.
import interframe { Kind, Queue, TaskId }

const tick = Kind { name: "tick" }

test "a task's status follows it through the queue" {
  var queue = Queue<Int>.new()
  id = queue.add(0, tick)
  expect queue.status(id) == :in_line

  queue.begin_frame(8ms)
  expect queue.next_step()?.task == id and queue.status(id) == :running
  queue.finish_step(1ms, :more(1))
  expect queue.status(id) == :in_line
  expect queue.next_step()?.task == id
  queue.finish_step(1ms, :next_frame(2))
  expect queue.status(id) == :held
  _ = queue.end_frame()
  expect queue.status(id) == :in_line

  queue.begin_frame(8ms)
  expect queue.next_step()?.task == id
  queue.finish_step(1ms, :done)
  expect queue.status(id) == :not_in_queue
}

test "work for the next frame is held only during a frame, and until it's canceled" {
  var queue = Queue<Int>.new()
  early = queue.add_for_next_frame(0, tick)
  queue.begin_frame(8ms)
  late = queue.add_for_next_frame(0, tick)
  expect queue.status(early) == :in_line and queue.status(late) == :held
  queue.cancel_where((_, _) => true)
  expect queue.status(early) == :not_in_queue and queue.status(late) == :not_in_queue
}

test "an id that was never given out is not in the queue" {
  var queue = Queue<Int>.new()
  queue.add(0, tick)
  expect queue.status(TaskId(each(Int.min_value(), -64, -1, 1, 64, Int.max_value())))
    == :not_in_queue
}

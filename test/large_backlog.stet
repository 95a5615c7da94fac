// Runs a million tasks through the queue. A queue that looked at each waiting task for every step
// would take hours, as would one that closed the gap after each task that it canceled.
import interframe { Access, Kind, Queue, Urgency }

const task_count = 1_000_000
const steps_per_task = 2
const kind_count = 10

// The work of a task that's canceled before the first frame.
const unwanted = 0

fn main() -> u8 {
  kinds = List.filled_by(kind_count, i => Kind { name: "kind {i}", access: Access.all[i % 3] })
  var queue = Queue<Int>.new()
  for i in 0..task_count {
    queue.add(steps_per_task, kinds[i % kind_count], Urgency.all[i % 3])
    if i % 7 == 0 {
      queue.add(unwanted, kinds[i % kind_count], Urgency.all[i % 3])
    }
  }

  if queue.cancel_where((_, work) => work == unwanted) != task_count.ceil_div(7) { return 1 }

  started = Clock.monotonic()
  var step_count = 0, overrun_count = 0
  while queue.task_count() > 0 {
    queue.begin_frame(8ms)
    while queue.next_step() is some(step) {
      queue.finish_step(70us, if step.work > 1 { :more(step.work - 1) } else { :done })
    }

    report = queue.end_frame()
    step_count += report.step_count
    overrun_count += report.overruns.size
  }

  nanos_per_step = (Clock.monotonic() - started).micros() * 1000 / step_count
  Console.print("{step_count} steps at {nanos_per_step} ns each, with {overrun_count} overruns")
  if step_count == task_count * steps_per_task and overrun_count == 0 { 0 } else { 1 }
}

// Changes urgencies in a queue of 100,000 tasks. A change should cost about what a raise by a new
// waiter does, and setting the urgency that a task already has should cost next to nothing.
import interframe { Kind, Queue, TaskId, Urgency }

const size = 100_000

const step_kind = Kind { name: "step", first_guess: 70us }

// A task is cheap to move from the front of the line, and dearest from the middle.
type Case = same | front | middle | held | blocked | end_of_chain

data Wrong { what: Text }

// Adds tasks at `:low`, during a frame.
fn fill(edit queue: Queue<Int>, case: Case) {
  queue.add(0, step_kind, :low)
  for i in 1..size {
    match case {
      :same | :front | :middle => queue.add(i, step_kind, :low)
      :held => queue.add_for_next_frame(i, step_kind, :low)
      :blocked => queue.add_after([TaskId(0)], i, step_kind, :low)
      :end_of_chain => queue.add_after([TaskId(i - 1)], i, step_kind, :low)
    }
  }
}

// Returns the ids that are set, and what each is set to in turn.
fn changes_for(case: Case) -> (List<Int>, List<Urgency>) {
  match case {
    :same => (List.filled_by(size, i => i), [:low, :low])
    :front | :blocked => (List.filled_by(size, i => i), [:high, :normal])
    :middle | :held => (List.filled_by(500, i => size / 2 + i), [:high, :normal])
    :end_of_chain => ([size - 1], [:high, :normal])
  }
}

// Runs every task, and returns their work in the order that they ran.
fn run_all(edit queue: Queue<Int>) -> List<Int> {
  var order = List<Int>()
  queue.begin_frame(1h)
  while queue.next_step() is some(step) {
    order.push(step.work)
    queue.finish_step(70us, :done)
  }

  order
}

fn check(case: Case) {
  var queue = Queue<Int>.new()
  queue.begin_frame(1h)
  fill(edit queue, case)
  (ids, urgencies) = changes_for(case)

  started = Clock.monotonic()
  for urgency in urgencies {
    for id in ids {
      if not queue.set_urgency(TaskId(id), urgency) { fail Wrong { what: "the answer" } }
    }
  }

  time = Clock.monotonic() - started
  count = ids.size * urgencies.size
  Console.print("{case}: {count} calls, at {time.micros() * 1000 / count} ns each")
  if time > 20s { fail Wrong { what: "the time" } }

  _ = queue.end_frame()
  order = run_all(edit queue)
  if order.size != size { fail Wrong { what: "the count of tasks" } }
  if case != :end_of_chain and order[..ids.size] != ids { fail Wrong { what: "the order" } }
}

fn time_to_set(edit queue: Queue<Int>, id: TaskId, urgency: Urgency) -> Duration {
  started = Clock.monotonic()
  queue.set_urgency(id, urgency)
  Clock.monotonic() - started
}

// One lender raises every task, and then lets every second one fall, from all along the line.
// Moving those one at a time would take seconds.
fn check_falling_together() {
  var queue = Queue<Int>.new()
  ids = List.filled_by(size, i => queue.add(i, step_kind, :low))
  lender = queue.add_after(ids, size, step_kind, :low)
  rise = time_to_set(edit queue, lender, :high)
  for i in 0..size by 2 { queue.set_urgency(TaskId(i), :high) }
  fall = time_to_set(edit queue, lender, :low)

  Console.print("together: raising took {rise}, and lowering {fall}")
  if fall > rise * 10 + 1s { fail Wrong { what: "the time" } }
  in_order = List.filled_by(size, i => i).sorted_by(i => i % 2)
  if run_all(edit queue) != in_order + [size] { fail Wrong { what: "the order" } }
}

fn main() {
  for case in Case.all { check(case) }
  check_falling_together()
}

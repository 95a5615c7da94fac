// Adds, raises, and then runs or drops 100,000 tasks in each shape of waits. A queue that looked at
// each task for every wait would take minutes, and one that recursed down a chain would crash.
import interframe { Kind, Outcome, Queue, TaskId }

const size = 100_000

const step_kind = Kind { name: "step", first_guess: 70us }

// A task's work says whether it's part of the shape, or a bystander that's there to be in the way.
type Role = member | bystander

type Shape = chain | one_waits_for_all | all_wait_for_one | pairs
type Ending = run | cancel | give_up

data Wrong { what: Text }

// Adds the shape's tasks at `:low`, and returns those that no other waits for.
fn add_shape(edit queue: Queue<Role>, shape: Shape) -> List<TaskId> {
  var ids: List<TaskId> = [queue.add(:member, step_kind, :low)]
  for _ in 0..size {
    queue.add(:bystander, step_kind, :low)
    ids.push(match shape {
      :chain => queue.add_after([ids[ids.size - 1]], :member, step_kind, :low)
      :all_wait_for_one => queue.add_after([ids[0]], :member, step_kind, :low)
      :one_waits_for_all => queue.add(:member, step_kind, :low)
      :pairs => queue.add_after([queue.add(:member, step_kind, :low)], :member, step_kind)
    })
  }

  match shape {
    :chain => [ids[size]]
    :all_wait_for_one => copy ids[1..]
    :one_waits_for_all => [queue.add_after(ids, :member, step_kind, :low)]
    :pairs => ids
  }
}

// Runs every task, and returns how many members had steps before any bystander did.
fn run_all(edit queue: Queue<Role>, outcome: Outcome<Role>) -> Int {
  var count = 0, has_bystander_run = false
  while queue.task_count() > 0 {
    queue.begin_frame(1h)
    while queue.next_step() is some(step) {
      if step.work == :bystander { has_bystander_run = true }
      if not has_bystander_run { count += 1 }
      queue.finish_step(70us, outcome)
    }

    _ = queue.end_frame()
  }

  count
}

fn check(shape: Shape, ending: Ending) {
  started = Clock.monotonic()
  var queue = Queue<Role>.new()
  last = queue.add_after(add_shape(edit queue, shape), :member, step_kind, :high)
  member_count = queue.task_count() - size
  unblocked =
    Set.of(List.filled_by(Int(last), i => TaskId(i)).filter(id => queue.status(id) == :in_line))

  is_right = match ending {
    :run => run_all(edit queue, :done) == member_count
    :cancel =>
      queue.cancel_where((id, role) => role == :member and unblocked.has(id)) == member_count
    :give_up => run_all(edit queue, :give_up) == unblocked.size - size
  }

  time = Clock.monotonic() - started
  Console.print("{shape}, {ending}: {time}")
  if not is_right { fail Wrong { what: "the count of tasks" } }
  if time > 20s { fail Wrong { what: "the time" } }
}

fn main() {
  for shape in Shape.all {
    for ending in Ending.all { check(shape, ending) }
  }
}

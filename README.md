# interframe

A cooperative task queue for Stet programs that draw frames. It fits resumable background work into
the time left before each frame, and learns how long each kind of step takes.

The queue runs nothing and reads no clock. It hands you a step, and you run it and say how long it
took, so it works with any frame loop.

## Using it
Add this folder to your project with `stet add DIR local/interframe`. This program adds up a million
numbers, and gives that about 4 ms of each frame:

```stet
import local/interframe { Kind, Outcome, Queue }

// A task's work is a type of your own, which says what's left to do.
data Sum { next: Int = 0, total: Int = 0 }

const summing = Kind { name: "sum" }

fn add_some(take sum: Sum) -> Outcome<Sum> {
  for n in sum.next..sum.next + 10_000 { sum.total += n }
  sum.next += 10_000
  if sum.next < 1_000_000 { return :more(sum) }
  Console.print("the total is {sum.total}")
  :done
}

fn main() {
  var queue = Queue<Sum>.new()
  queue.add(Sum {}, summing, :low)

  while queue.task_count() > 0 {
    // Draw the frame here, and then work out when the next one is due.
    deadline = Clock.monotonic() + 4ms

    queue.begin_frame(deadline - Clock.monotonic())
    while queue.next_step() is some(step) {
      started = Clock.monotonic()
      outcome = add_some(step.work)
      queue.finish_step(Clock.monotonic() - started, outcome)
      queue.lower_time_left(deadline - Clock.monotonic())
    }

    for overrun in queue.end_frame().overruns { Log.line("{overrun}") }
  }
}
```

demo/main.stet is a larger example, with reads, writes and an overrun.

| Call | What it does |
|-|-|
| `Queue<Work>.new(patience)` | Makes a queue. The default is `Patience { high: 2, normal: 15, low: 60 }`, in frames. |
| `add(work, kind, urgency)` | Queues a task and returns its id. The urgency is `:high`, `:normal` (the default) or `:low`. |
| `add_for_next_frame(work, kind, urgency)` | The same, but the task won't run in the frame that's under way. |
| `begin_frame(time_left)` | Begins a frame. |
| `next_step()` | Returns a step for you to run, or none if no more can start in this frame. |
| `finish_step(took, outcome)` | Ends that step with `:done`, `:more(work)` or `:next_frame(work)`. Call it even if your step failed. |
| `lower_time_left(time_left)` | Accounts for time that went outside the steps. It's optional. |
| `end_frame()` | Ends the frame, and returns a report with its overruns. |
| `cancel_where((id, work) => …)` | Drops the waiting tasks that match. |
| `task_count()`, `predict(kind)` | Return how many tasks are unfinished, and how long a step should take. |

A call that's out of order, or a negative `took`, fails with a `Misuse` and changes nothing.

A `Kind` has a `name`, an `access` (`:read`, `:write` or by default `:neither`) and a `first_guess`
(1 ms by default). Use one kind for each sort of step, and not one for each task: kinds are never
forgotten, and choosing a step takes time for each kind that's waiting. It doesn't look at each
task, so with a million tasks of ten kinds, a step costs about half a microsecond.

## How it chooses
- **Predictions.** A step is expected to take as long as the second slowest of its kind's last
  eight. So one hiccup is ignored, and two are believed.
- **The line.** The most urgent task that fits goes next. After a step, it goes behind the others
  that are as urgent. A task that doesn't fit keeps its place.
- **Reads and writes.** Once a frame has started a write, reads wait for the next frame. Before
  that, the first read in line that fits may pass a write, if it hasn't had a step in this frame and
  it leaves time for a step of each task that it passes.
- **Overdue tasks.** A task is overdue once it has gone as many whole frames without a step as its
  urgency's patience. Each frame gives one overdue task a step, whether or not that fits. The
  urgencies take turns at this, each sending the task that has waited longest.
- **Overruns.** Each has an `excess` and a `cause`. That's a step that was `:forced`,
  `:underestimated` or a `:wrong_guess` (with its task, kind, prediction and real time), or else a
  `:late_start` or `:other_work`.

## What's proved
These are proved of calls that return, for the types of work that this package, its demo and its
script use.
- A step that's predicted to exceed the time left starts only if its task is overdue, and a frame
  starts at most one.
- Work that's queued for the next frame doesn't start before this frame ends.
- No read starts after a write in the same frame.
- A task with more to do in this frame gets the latest turn, and no task starts while an equally
  urgent one that can start has an earlier turn. That leaves out a read that passes tasks which
  aren't reads, and any choice that's made while an overdue write is waiting.
- If a task in line fits, and isn't a read that has missed its group, `next_step` returns a step.
- Apart from canceling, a task leaves the queue only by being done. One that has left never runs
  again.
- A report's time left is what the frame began with, less the times that you reported, and if it's
  negative, the overruns add up to it exactly.
- A call is refused only if it's out of order or `took` is negative, and then changes nothing.

## What's only tested
- That no task starves, and that more urgent tasks go first.
- That waits are counted from the right frame, and that a task keeps its turn, kind and work as
  others come and go.
- The predictions, when a read passes a write, which cause an overrun is given, and which tasks
  `cancel_where` drops.

Besides examples of each, tests/rules.tests watches long random sessions from the caller's side.
The overflow of counters and some indexes are checked at run time, as is that a `first_guess` isn't
negative.

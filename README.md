# interframe

A cooperative task queue for Stet programs that draw frames. It fits resumable background work into
the time left before each frame, and learns how long each kind of step takes.

The queue runs nothing and reads no clock. It hands you a step, and you run it and say how long it
took, so it works with any frame loop.

## Using it
Add this folder to your project with `stet add DIR local/interframe`. This program adds up a million
numbers, and gives that about 4 ms of each frame:

```stet
import local/interframe { Kind, Outcome, Queue }

// A task's work is a type of your own, which says what's left to do.
data Sum { next: Int = 0, total: Int = 0 }

const summing = Kind { name: "sum" }

fn add_some(take sum: Sum) -> Outcome<Sum> {
  for n in sum.next..sum.next + 10_000 { sum.total += n }
  sum.next += 10_000
  if sum.next < 1_000_000 { return :more(sum) }
  Console.print("the total is {sum.total}")
  :done
}

fn main() {
  var queue = Queue<Sum>.new()
  queue.add(Sum {}, summing, :low)

  while queue.task_count() > 0 {
    // Draw the frame here, and then work out when the next one is due.
    deadline = Clock.monotonic() + 4ms

    queue.begin_frame(deadline - Clock.monotonic())
    while queue.next_step() is some(step) {
      started = Clock.monotonic()
      outcome = add_some(step.work)
      queue.finish_step(Clock.monotonic() - started, outcome)
      queue.lower_time_left(deadline - Clock.monotonic())
    }

    for overrun in queue.end_frame().overruns { Log.line("{overrun}") }
  }
}
```

demo/main.stet is a larger example, with reads, writes, chains of tasks and an overrun.

| Call | What it does |
|-|-|
| `Queue<Work>.new(patience)` | Makes a queue. The default is `Patience { high: 2, normal: 15, low: 60 }`, in frames. |
| `add(work, kind, urgency)` | Queues a task and returns its id. The urgency is `:high`, `:normal` (the default) or `:low`. |
| `add_for_next_frame(work, kind, urgency)` | The same, but the task won't run in the frame that's under way. |
| `add_after(ids, work, kind, urgency)` | Queues a task that waits until those tasks are done. |
| `add_for_next_frame_after(ids, work, kind, urgency)` | The same, but the task won't run in the frame that's under way. |
| `begin_frame(time_left)` | Begins a frame. |
| `next_step()` | Returns a step for you to run, or none if no more can start in this frame. |
| `finish_step(took, outcome)` | Ends that step with `:done`, `:more(work)`, `:next_frame(work)` or `:give_up`. Call it even if your step failed. |
| `lower_time_left(time_left)` | Accounts for time that went outside the steps. It's optional. |
| `end_frame()` | Ends the frame, and returns a report with its overruns. |
| `set_urgency(id, urgency)` | Makes a task more or less urgent, and returns whether it's still in the queue. |
| `cancel_where((id, work) => …)` | Drops the tasks that match, apart from a running one, and all that wait for them. |
| `status(id)` | Returns `:blocked`, `:held` for the next frame, `:in_line`, `:running` or `:not_in_queue`. |
| `task_count()`, `predict(kind)` | Return how many tasks are unfinished, and how long a step should take. |

A call that's out of order, a negative `took`, or a wait or an urgency for an id that the queue
hasn't given out fails with a `Misuse` and changes nothing in the queue. A refused call doesn't give
its work or its outcome back, so time steps with a monotonic clock.

A `Kind` has a `name`, an `access` (`:read`, `:write` or by default `:neither`) and a `first_guess`
(1 ms by default). Use one kind for each sort of step, and not one for each task: kinds are never
forgotten, and choosing a step takes time for each kind that's waiting. It doesn't look at each
task, so with a million tasks of ten kinds, a step costs under a microsecond. `cancel_where` does
look at each one, so cancel many tasks in one call.

## Waiting for other tasks
```stet
decoded = queue.add(:decode(photo), decode, :low)
measured = queue.add_after([decoded], :measure(photo), measure, :low)
placed = queue.add_after([measured], :place(photo), place, :low)

// Later, the photo scrolls into view. This hurries whatever is left of its chain.
queue.add_after([placed], :show(photo), show, :high)
```

- **Blocked tasks.** Until all that it waits for are done, a task counts as unfinished, but it isn't
  in line, can't be overdue and holds nothing back. Then it joins the back of the line, and may run
  in that frame. Tasks that are freed together go in the order that they were added.
- **Lending urgency.** A task joins the line with the highest of its own urgency and those of all
  that wait for it, directly or through others. Every rule goes by that one, patience included. If
  a new task lends more to one that's in line, that one moves to the back of the higher urgency's
  line, and its wait starts again. If the lender is dropped, it falls back when it next joins.
- **Dropping.** If a task is canceled, or its step ends with `:give_up`, every task that waits for
  it is dropped too. What it waited for stays.

**A task that has already left the queue is no wait at all, even if it was canceled or gave up.** If
the photo above had failed to decode before it scrolled into view, `show` would still run. So add a
whole chain at once, or keep your own note of what has failed. `status` can't tell you how a task
left.

Adding, raising and running 100,000 tasks that wait takes under a second. Raising one task moves
those of its kind between it and the nearer end of the line, which in the middle of 100,000 takes
about half a millisecond. So to hurry thousands, have one task wait for them all. The first raise
also indexes the line, which for 100,000 tasks takes about 5 ms.

## Changing an urgency
```stet
// Do this before each frame. Setting the urgency that you last gave a task changes nothing.
for photo in photos {
  queue.set_urgency(photo.decoding, if photo.is_on_screen { :high } else { :low })
}
```

You can call it at any time, even during a step. If the task has left, it returns false.
- **A task in line** whose urgency changes moves at once to the back of its new urgency's line, and
  its wait starts again. It stays midway if it was, and a step that it has had in this frame still
  counts. One that's running, held or blocked stays so, and joins the line with its new urgency.
- **Lending still applies.** A task doesn't fall below those that wait for it, so lower them too,
  in any order. A blocked task lends its new urgency at once. If a task in line is then lent less,
  it takes the higher of its own urgency and what's still lent, and moves if that's a change. Tasks
  that fall together keep the order in which they stood, more urgent first.
- **Set each task once a frame,** as above. If you lower them all and then raise some again, those
  lose their places and their waits every time. So that such a task can't starve, once it has lost
  its wait in 100 frames with no step between, it isn't moved down until it has had one.

With 100,000 tasks, moving one costs what raising one does, index included, and finding a held one
takes up to a third of a millisecond. Giving a task in line the urgency that it has takes under a
microsecond, and like `add`, some time for each kind that's waiting. Changing a blocked task takes
time for each wait that the change passes down, which for a chain of 100,000 is about 25 ms.
Lowering thousands through one lender costs about what raising them does.

## How it chooses
- **Predictions.** A step is expected to take as long as the second slowest of its kind's last
  eight. So one hiccup is ignored, unless it's the kind's only time, and two are believed.
  If a forced step takes no more than the time that was left, its kind forgets its earlier times.
  The same goes for the frame's overdue step, if its kind has had no step since the previous frame
  began.
- **The line.** The most urgent task that fits goes next. After a step, it goes behind the others
  that are as urgent. A task that doesn't fit keeps its place.
- **Reads and writes.** Once a frame has started a write, reads wait for the next frame. Before
  that, the first read in line that fits may pass a write, if all of these hold:
  - It leaves time for a step of each task that it passes. While a more urgent write fits, it also
    leaves a *margin* beyond that, of an eighth of the time that the frame began with.
  - It hasn't had a step in this frame, or it leaves at least half of the time that the frame began
    with.
  - It wouldn't be having a second step while an equally urgent task that fits has waited.
  - No more urgent task that fits is *midway*, which means that its latest step ended with `:more`.
- **Overdue tasks.** A task is overdue once it has gone as many whole frames without a step as its
  urgency's patience. Each frame gives one overdue task a step, whether or not that fits. The
  urgencies take turns at this, each sending the task that has waited longest. If that's a write,
  its time is set aside while reads and more urgent work go first. It stops waiting when the first
  task in line that fits would need that time. So that ending frames early can't starve it, it
  doesn't wait if your last `next_step` in an earlier frame gave a step ahead of an overdue write.
- **Overruns.** Each has an `excess` and a `cause`. That's a step that was `:forced`,
  `:underestimated` or a `:wrong_guess` (with its task, kind, prediction and real time), or else a
  `:late_start` or `:other_work`. If steps went ahead of an overdue write that's then forced, its
  overrun's `crowded_out_by` and its message also name what first left it too little time. That's a
  `:step` (with the same four details) or `:other_work`.

### Choosing urgencies for a long read
**A long read gets only one step a frame beside an equally urgent write,** which is what happens if
you leave both at `:normal`. The write has the next turn, and that ends the frame's reads. To avoid
this, give them different urgencies. In frames of eight steps:

| The write | A less urgent read has | An equally urgent one has | A more urgent one has |
|-|-|-|-|
| is long, and ends its steps with `:more` | a step when it's overdue, once the write has begun | one step, and the write has seven | all eight, except when the write is overdue |
| has one step a frame, and ends it with `:next_frame` | four steps, and then the write has its own | one step, and the rest goes unused | all eight, except when the write is overdue |

So make an animation's write more urgent than the read. Beside a long write, make whichever should
finish first the more urgent.

**A read can still outrun the margin.** If it runs over its prediction by more than an eighth of the
frame, counting time that goes outside the steps, the animation may skip that frame, and no report
says so. An overdue read has its step without leaving any margin. So keep a read's steps short.

## What's proved
The claims about one call are in interframe.stet and src/, and those about any run of calls are in
proved.stet. Here a task *can start* if it's in line, it fits in the time left, and it isn't a read
in a frame that has started a write.

A task is *moved* if its urgency changes while it's in line, whether that's set or lent. It goes to
the back of its new urgency's line, and its wait starts again. **So the rules on order, turns and
starvation count from its latest move,** as if it had only then joined the line.

- **Fitting.** A step that's predicted to exceed the time left starts only if its task is overdue,
  and a frame starts at most one. If any task can start, `next_step` returns a step.
- **Predictions.** A kind's is its first guess, then its only time, and then the second slowest of
  its last eight. It forgets its earlier times just if a step takes no more than the time that was
  left, and was either forced, or the frame's overdue step and its kind's first since the previous
  frame began.
- **The next frame.** Work that's queued for it doesn't start before this frame ends, even if it was
  blocked and is freed in this one.
- **Reads and writes.** No read starts after a write in the same frame.
- **Order.** No task starts while one that can start is more urgent, or is as urgent and joined the
  line earlier. There are two exceptions:
  - The frame's overdue task may pass more urgent ones.
  - A read may pass a write, or a task that leaves no time for an overdue write. It may then pass
    the tasks behind that one too, except for reads that leave time for any overdue write. If it has
    already had a step in this frame, it only passes if it's predicted to leave at least half of the
    time that the frame began with.
- **Midway tasks.** A task is midway just if its latest step ended with `:more`. Unless it's the
  frame's overdue task, no read starts while a more urgent task is midway and can start.
- **The margin.** Unless it's the frame's overdue task, a read that starts while a more urgent write
  can start is predicted to leave at least an eighth of the time that the frame began with.
- **Turns.** While a task waits, over any number of frames, an equally urgent one gets no second
  step at a moment when the first can start.
- **Waits.** A task's wait starts when it joins the line, which held work does at the end of its
  frame. It keeps its place and its wait until it starts, is canceled or is moved. While it's in
  line, it keeps its kind and work, and stays midway if it was.
- **No starvation.** Say that a task joins the line behind n equally urgent ones. Once it's overdue,
  it misses at most 3n + 2 frames in which you go on until `next_step` returns none. However early
  you end them, it misses at most 6n + 5 in which you call `next_step` at all. Moves can restart its
  wait from a later frame at most 102 times before it has a step.
- **Blocked tasks.** A new task waits for just those that it named and that are still in the queue.
  It doesn't start until each of them is done, and never starts if one is dropped. When the last is
  done, it joins the back of the line or of the held work, and tasks that are freed together go in
  the order that they were added. A blocked task always waits for an earlier one that's still in
  the queue, so its waits lead to a task that isn't blocked.
- **Lending.** A task in line is at least as urgent as every task that waits for it, directly or
  through others. It joins the line with the highest of those urgencies and its own. If it's later
  lent more than it has, it's moved up at once. If a lender is dropped, it keeps its urgency
  until it next joins the line, unless `set_urgency` changes its own or lessens what's lent to it.
- **Setting an urgency.** `set_urgency` says whether the task is in the queue. It never drops a
  task, frees a blocked one, or lets work for the next frame run in this one.
  - Nothing changes if the task has left, or if you give it the urgency that you last gave it.
  - Otherwise, a task in line takes the higher of your urgency and what's lent to it, and is moved
    only if that's a change.
  - A task that's running, held or blocked stays so, and only its urgency changes. If that lessens
    what's lent to a task in line, that one at once takes the higher of its own urgency and what's
    still lent, and is moved only if that's a change.
  - But no task is moved down if it has lost its wait in 100 frames since its last step. No other
    call moves a task down.
- **No loss.** A task leaves the queue just if it's done, it gives up, it matches in `cancel_where`
  and isn't running, or one that it waits for is dropped. One that has left never runs again.
- **Status.** `status` says where a task really is.
- **Overruns.** A report's time left is what the frame began with, less the steps' times and what
  `lower_time_left` took off. If it's negative, the overruns add up to it exactly. Each is blamed on
  the call that spent its time. A step is `:forced` just if it was handed out as forced, and
  otherwise a `:wrong_guess` just if its kind had never been timed. Only a forced write's overrun
  has a `crowded_out_by`.
- **Refusals.** A call is refused only if it's out of order, `took` is negative, or it waits for or
  sets an id that hasn't been given out, and then changes nothing in the queue.

### Where the proofs stop
- They're about calls that return. That none panics or runs forever isn't proved.
- They're for work that's an `Int` or one of the types in demo/ and test/, though the queue never
  looks inside it.
- They all hold for a caller that cancels. `cancel_where` is proved for the closures that this
  package passes it, and one of those matches any list of ids. No two tasks share an id, so that
  covers every set of tasks that your closure could pick.
- A Duration stops at about 36,000 years, so a debt beyond that isn't reported.

## What's only tested
- That a read does pass a write when it may, for the first time or again, and leaves time for the
  tasks that it passes, with the margin on top. The function that decides this is proved, but not
  when it's asked or how much time it's given.
- The numbers of steps in the table on choosing urgencies.
- That an overdue write does wait for its frame's reads and more urgent work.
- When a forced write's overrun has a `crowded_out_by`, and what that names.
- The order of tasks that are raised together, or fall together.
- The numbers that `task_count` and `cancel_where` return, a report's `frame` and `step_count`,
  which `Misuse` a refusal gives, the defaults, and the wording of the messages that tests cover.
- That a million tasks can be run, and many canceled, without looking at each one for every step,
  and that 100,000 in a chain, waiting for one or awaited by one can be added, raised, run or
  dropped within seconds. The same goes for the cost of changing an urgency.

Besides examples, there are long random sessions. tests/rules.tests watches them from the caller's
side for a broken rule, and tests/model.tests compares each step with what a plain list would give.

## What's checked at run time
The overflow of counters, some indexes and lookups by id, and that a `first_guess` isn't negative.

# interframe

This is a task queue for Stet programs that draw frames, and that have background work to do without
making the screen stutter. You split the work into short steps. The queue fits those into the time
that's left before each frame, and learns how long each kind of step takes.

The queue runs nothing and reads no clock. It hands you a step, and you run it and say how long it
took, so it works with any frame loop.

## A first program
Make a project, and add this package to it. Here DIR is the path of this folder.

```sh
stet new sum tool empty
cd sum
stet add DIR local/interframe
```

Put this in src/main.stet. It adds up a million numbers, and gives that about 4 ms of each frame.

```stet
import local/interframe { Kind, Outcome, Queue }

// A task's work is a type of your own, which says what's left to do.
data Sum { next: Int = 0, total: Int = 0 }

const summing = Kind { name: "sum" }

fn add_some(take sum: Sum) -> Outcome<Sum> {
  for n in sum.next..sum.next + 10_000 { sum.total += n }
  sum.next += 10_000
  if sum.next < 1_000_000 { return :more(sum) }
  Console.print("the total is {sum.total}")
  :done
}

fn main() {
  var queue = Queue<Sum>.new()
  queue.add(Sum {}, summing, :low)

  while queue.task_count() > 0 {
    // Draw the frame here, and then work out when the next one is due.
    deadline = Clock.monotonic() + 4ms

    queue.begin_frame(deadline - Clock.monotonic())
    while queue.next_step() is some(step) {
      started = Clock.monotonic()
      outcome = add_some(step.work)
      queue.finish_step(Clock.monotonic() - started, outcome)
      queue.lower_time_left(deadline - Clock.monotonic())
    }

    for overrun in queue.end_frame().overruns { Log.line("{overrun}") }
  }
}
```

`stet run` then prints `the total is 499999500000`, and logs a line for any frame that runs late.
For a larger example, with reads, writes and chains of tasks, run `stet run demo/main.stet` in this
folder.

## How a step is chosen
Each task has an **urgency**, which is `:high`, `:normal` or `:low`, and a **kind**. A `Kind` has a
`name`, a `first_guess` at how long a step takes, and an `access`. That says whether its steps
`:read` what's drawn, `:write` it, or do `:neither`.

### The line
Tasks that are ready stand in a line, by urgency and then in the order that they joined it. A step
*fits* if it's predicted to take no more than the time left. Apart from the overdue tasks and the
reads that are described below, the first task in line that fits goes next. After its step, a task
goes behind the others that are as urgent, so they take turns. One that doesn't fit keeps its place.

A step that ends with `:more` leaves its task *midway*, and it may go on in the same frame. With
`:next_frame`, the task is *held*, and joins the line when this frame ends.

### Predictions
Until a kind has been timed, its prediction is its first guess. After that it's the second slowest
of its last eight steps. So one hiccup is ignored, unless it's the kind's only time, and two are
believed.

### Overdue tasks
A task's *wait* starts each time that it joins the line. It's *overdue* once it has waited as many
whole frames as its urgency's patience. Each frame gives one overdue task a step, whether or not it
fits, and that step is called *forced* if it doesn't. This *overdue step* goes first unless it's a
write. The urgencies take turns at it, and each sends the task that has waited longest.

The overdue step also lets a kind recover from slow times. If it takes no more than the time that
was left, and it was either forced or its kind's first step since the previous frame began, the kind
forgets its earlier times.

### Reads and writes
Once a frame has started a write, reads wait for the next frame. So before that write, the first
read in line that fits may *pass* it, if the read meets all five of these conditions.

1. **It leaves the half.** If it has already had a step in this frame, it leaves at least half of
   the time that the frame began with.
2. **It takes its turn.** It isn't having a second step while an equally urgent task that fits has
   waited.
3. **It lets midway tasks finish.** No more urgent task that fits is midway.
4. **It has time to spare.** It leaves time for a step of each task that it passes.
5. **It leaves the margin.** If a more urgent write fits, the time to spare is at least an eighth of
   the time that the frame began with.

An overdue write would shut out the reads if it went first, so it's *put off*. Its time is set aside
while reads and more urgent work go ahead, until the first task in line that fits would need that
time. So that ending frames early can't starve it, it isn't put off if your last `next_step` in an
earlier frame gave a step ahead of an overdue write.

## The calls
| Call | What it does |
|-|-|
| `Queue<Work>.new(patience)` | Makes a queue. |
| `add(work, kind, urgency)` | Queues a task, and returns its id. |
| `add_after(ids, work, kind, urgency)` | Queues a task that waits until those tasks are done. |
| `add_for_next_frame(…)`, `add_for_next_frame_after(…)` | Do the same, but the task won't run in the frame that's under way. |
| `begin_frame(time_left)` | Begins a frame. |
| `next_step()` | Returns a step for you to run, or none if no more can start in this frame. |
| `finish_step(took, outcome)` | Ends that step with `:done`, `:more(work)`, `:next_frame(work)` or `:give_up`. Call it even if your step failed. |
| `lower_time_left(time_left)` | Accounts for time that went outside the steps. It's optional. |
| `end_frame()` | Ends the frame, and returns a report. |
| `set_urgency(id, urgency)` | Makes a task more or less urgent, and returns whether it's still in the queue. |
| `cancel_where((id, work) => …)` | Drops the tasks that match, apart from a running one. |
| `status(id)` | Returns `:blocked`, `:held`, `:in_line`, `:running` or `:not_in_queue`. |
| `task_count()`, `predict(kind)` | Return how many tasks are unfinished, and how long a step should take. |

By default, an urgency is `:normal`, an access is `:neither`, a first guess is 1 ms, and patience is
`Patience { high: 2, normal: 15, low: 60 }`.

A call fails with a `Misuse` if it's out of order, if `took` is negative, or if it waits for or sets
an id that the queue hasn't given out. It then changes nothing in the queue, but it doesn't give its
work or its outcome back, so time your steps with a monotonic clock.

## Overruns
If a frame ends past its deadline, its report lists the overruns. A step that's slower than
predicted isn't one if it still ends in time. Each overrun has an `excess`, and one of these causes.

| Cause | What used the time |
|-|-|
| `:forced` | It was a forced step. |
| `:wrong_guess` | It was a step that was predicted to fit, of a kind that had never been timed. |
| `:underestimated` | It was any other step. |
| `:late_start` | The frame began with a negative time left. |
| `:other_work` | It was work that you reported to `lower_time_left`. |

A step comes with its task, kind, prediction and real time. If steps went ahead of a write that was
then forced, its overrun's `crowded_out_by` and its message also name what first left it too little
time, which is a `:step` or `:other_work`.

## Waiting for other tasks
In a photo gallery like the demo's, each photo might have a chain of tasks:

```stet fragment
decoded = queue.add(:decode(photo), decode, :low)
measured = queue.add_after([decoded], :measure(photo), measure, :low)
placed = queue.add_after([measured], :place(photo), place, :low)

// Later, the photo scrolls into view. This hurries whatever is left of its chain.
queue.add_after([placed], :show(photo), show, :high)
```

- **Blocking.** A task is *blocked* until all that it waits for are done. It counts as unfinished,
  but it isn't in line, can't be overdue and holds nothing back. Then it joins the back of the line,
  and may run in that frame. Tasks that are freed together go in the order that they were added.
- **Lending.** A task joins the line with the highest of its own urgency and those of all that wait
  for it, directly or through others. Every rule goes by that one, patience included. A task in line
  that's lent more than it has is moved up at once. If its lender is dropped, it keeps that urgency
  until it next joins the line, unless you change its own or lessen what's still lent to it.
- **Dropping.** If a task is canceled, or its step ends with `:give_up`, every task that waits for
  it is dropped too. What it waited for stays.

**A task that has already left the queue is no wait at all, even if it was canceled or gave up.** If
the photo above had failed to decode before it scrolled into view, `show` would still run. So add a
whole chain at once, or keep your own note of what has failed. `status` can't tell you how a task
left.

## Changing an urgency
You can set a task's own urgency at any time, even during a step. Setting the one that you last gave
it changes nothing, so a small gallery can do this before each frame. For thousands of tasks, only
set those that have changed, since [each call has a cost](#what-it-costs).

```stet fragment
for photo in photos {
  queue.set_urgency(photo.decoding, if photo.is_on_screen { :high } else { :low })
}
```

- **A task in line** takes the higher of your urgency and what's lent to it, so to lower it, lower
  its lenders too, in any order. A task that's running, held or blocked stays so, and joins the line
  with its new urgency.
- **A blocked task** lends its new urgency at once. A task in line that's then lent less takes the
  higher of its own urgency and what's still lent.
- **A task in line is *moved* if its urgency changes,** whether that's set or lent. It goes to the
  back of its new urgency's line, and its wait starts again. It stays midway if it was, and a step
  that it has had in this frame still counts. Tasks that move together keep the order in which they
  stood, more urgent first.
- **Set each task at most once a frame.** If you lower them all and then raise some again, those
  lose their places and their waits every time. So that such a task can't starve, once it has lost
  its wait in 100 frames with no step between, it isn't moved down until it has had one.

## Choosing urgencies for a long read
A long read gets only one step a frame beside an equally urgent write, which is what happens if you
leave both at `:normal`. The write has the next turn, and that ends the frame's reads. To avoid
this, give them different urgencies. In frames of eight steps:

| The write | A less urgent read has | An equally urgent one has | A more urgent one has |
|-|-|-|-|
| is long, and ends its steps with `:more` | a step when it's overdue, once the write has begun | one step, and the write has seven | all eight, except when the write is overdue |
| has one step a frame, and ends it with `:next_frame` | four steps, and then the write has its own | one step, and the rest goes unused | all eight, except when the write is overdue |

So make an animation's write more urgent than the read. Beside a long write, make whichever should
finish first the more urgent.

Keep a read's steps short, too. If one runs over its prediction by more than the margin, counting
time that goes outside the steps, the animation may skip that frame, and no report says so. An
overdue read has its step without leaving any margin.

## What it costs
Use one kind for each sort of step, and not one for each task. Kinds are never forgotten, and most
calls take time for each kind that's waiting. These times are from optimized builds on one machine,
and the tasks are of one kind unless a row says otherwise.

| What you do | About how long it takes |
|-|-|
| Run a step, with a million tasks of ten kinds in line | under 1 µs |
| Call `cancel_where`, which looks at every task, with a million in line | 15 ms |
| Add, raise and run 100,000 tasks that wait for others | under 1 s |
| Move a task for the first time in a line of 100,000, which indexes the line | 5 ms |
| Set 10,000 tasks in line to the urgencies that they have | 4 ms |
| Do that with ten kinds and all three urgencies | **17 ms, which is a whole frame** |
| Move one task from the middle of a line of 100,000 | 0.5 ms |
| Lower all of those 100,000, in the order that they stand | 40 ms |
| Lower them all in a shuffled order | **11 s** |
| Raise or lower them all by setting one task that waits for them | 50 ms |
| Set the last of a chain of 100,000 blocked tasks | 25 ms |
| Set one of 100,000 held tasks, even to the urgency that it has | up to 0.3 ms |
| Set each of those 100,000 | **13 s** |

Moving a task shifts those of its kind and urgency between it and the nearer end of the line, and
setting a held one searches the held work. So to move thousands of tasks, add them as `:low`, have
one task wait for them all, and set that one. Set urgencies between frames, when nothing is held,
and cancel many tasks in one call.

## What's proved
`stet prove` proves these for any run of calls. The claims about one call are in interframe.stet and
src/, and those about several are in proved.stet. Here a task *can start* if it's in line, it fits,
and it isn't a read in a frame that has started a write.

- **Fitting.** A step that doesn't fit only starts if its task is overdue, and a frame starts at
  most one. If any task can start, `next_step` returns a step.
- **Predictions** follow the rules above, including when a kind forgets.
- **The next frame.** Work that's queued for it doesn't start before this frame ends, even if it was
  blocked and is freed in this one.
- **Reads and writes.** No read starts after a write in the same frame. Apart from the overdue step,
  every read lets midway tasks finish, and one that starts while a more urgent write can start is
  predicted to leave at least an eighth of the frame.
- **Order.** No task starts while one that's ahead of it in line can start, with two exceptions.
  - The frame's overdue task may pass more urgent ones.
  - A read that leaves the half may pass a write, or a task that leaves no time for an overdue
    write. It may then pass the tasks behind that one too, except for reads that leave time for any
    overdue write.
- **Turns.** While a task waits, over any number of frames, an equally urgent one gets no second
  step at a moment when the first can start.
- **Places.** A task's wait starts when it joins the line, and it keeps its place and its wait until
  it starts, is dropped or is moved. It keeps its kind and its work, and is midway just if its
  latest step ended with `:more`.
- **No starvation.** Say that a task joins the line behind n equally urgent ones. Once it's overdue,
  it misses at most 3n + 2 frames in which you go on until `next_step` returns none. However early
  you end them, it misses at most 6n + 5 in which you call `next_step` at all.
- **Moves.** Order, turns and those limits count from a task's latest move. Moves can restart its
  wait from a later frame at most 102 times before it has a step.
- **Blocking, lending, dropping and changing an urgency** follow the rules above, apart from the
  order of tasks that move together. `set_urgency` never drops a task, frees a blocked one or lets
  work for the next frame run in this one, and no other call moves a task down. A blocked task
  always waits for an earlier one that's still in the queue, so waits never go round in a circle.
- **No loss.** A task leaves the queue just if it's done or dropped, and then never runs again.
  `status` says where a task really is.
- **Overruns.** A report's time left is what the frame began with, less the steps' times and what
  `lower_time_left` took off. If it's negative, the overruns add up to it exactly, and each has the
  cause that the table above gives. Only a forced write's has a `crowded_out_by`.
- **Refusals.** A call is refused just for the reasons above, and then changes nothing.

### Where the proofs stop
- They're about calls that return. That none panics or runs forever isn't proved. The overflow of
  counters, some indexes and lookups, and that a `first_guess` isn't negative are checked as the
  program runs.
- They're for work that's an `Int` or one of the types in demo/ and test/, though the queue never
  looks inside it.
- `cancel_where` is proved for the closures that this package passes it. One of those matches any
  list of ids, and no two tasks share an id, so that covers every set of tasks that you could pick.
- A Duration stops at about 36,000 years, so a debt beyond that isn't reported.

## What's only tested
`stet test --scripts` runs the tests. Besides examples, there are long random sessions.
tests/rules.tests watches them from the caller's side for a broken rule, and tests/model.tests
compares each step with what a plain list would give. These are tested but not proved:

- A read does pass a write when it may, and has time to spare with the margin on top. The function
  that decides this is proved, but not when it's asked or how much time it's given.
- A long read has the numbers of steps in the table on choosing urgencies.
- An overdue write is put off for its frame's reads and more urgent work.
- A forced write's overrun has a `crowded_out_by` when it should, and that names the right thing.
- Tasks that move together keep their order.
- `task_count`, `cancel_where` and a report's `frame` and `step_count` give the right numbers. Each
  refusal gives the right `Misuse`, and the defaults and the messages are right.
- A million tasks can be run, and 100,000 can wait for others or change their urgencies, within
  seconds. The times in the table of costs were measured by hand, and no test holds it to them.

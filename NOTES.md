# Notes

## Open questions about the spec
There are none.

## Rules that must always hold
1. A step that isn't expected to fit never starts, unless its task is overdue, and a frame starts
   at most one such step.
2. Work that I queue for the next frame never runs in this one, whatever urgency I then give it.
3. Equally urgent tasks that fit take turns.
4. Once a frame has started a write, it starts no more reads.
5. No task waits forever, however slow its steps are, however busy the queue is, however early I end
   frames and however often I change urgencies, unless one that it waits for never ends.
6. No task is lost, and none runs again after it's done or dropped. Changing an urgency drops none.
7. Whenever a frame overruns, I'm told what caused it.
8. A kind's prediction comes from its last eight times, counting from its latest step that made it
   forget. That's one that took no more than the time that was left when it started, and was either
   forced, or the frame's overdue step and its kind's first since the previous frame began.
9. Unless it's the frame's overdue step, a read never starts while a more urgent task is midway and
   could start, and if a more urgent write fits, it's predicted to leave at least an eighth of the
   frame. A task of any access is midway if its latest step ended with `:more`.
10. A task stays blocked until every task that it waits for is done, whatever urgency I give it, and
    never starts if one of them is dropped. One that had already left the queue when it was named
    is no wait at all.
11. A task in line is at least as urgent as every task that waits for it, directly or through
    others. While it's in line, it only loses urgency if I set that task's own, or set one that
    lessens what's lent to it.
12. Setting the urgency that I last gave a task, or added it with, changes nothing.

## Other rules that a user would notice

### Times
- Exactly enough time is enough, whether that's to fit, to leave the half or to leave the margin.
- Reported times are trusted. If an endless task's steps are all reported as 0, only
  `lower_time_left` or `end_frame` stops it from running on in that frame. If it's a read, a write
  that it passes waits until then.
- `lower_time_left` never adds time, and changes neither the half nor the margin.
- Two kinds share what's learned only if their name, access and first guess are all equal.
- A kind that has forgotten its earlier times still counts as timed, so its next overrun isn't a
  `:wrong_guess`.
- A step that gives up is spent, learned and blamed like any other.

### Reads and writes
- A group is one frame's reads or writes, and isn't a dependency between tasks. So a read that
  doesn't fit never holds a write back, and a write that needs a read's answer has to wait for it.
- The margin comes on top of the time for an overdue write, and not on top of the half. The half
  includes that write's time, so in a frame of 8 ms with an overdue write of 2 ms, a read may pass
  again until 4 ms are left.
- If the first read in line that fits may not pass, the reads behind it wait too, even those that
  have had no step in this frame.
- A midway task holds less urgent reads back wherever it is in the line, and even if it needs the
  time that's set aside for an overdue write.

### The overdue step
- A frame has its overdue step even if it has no time at all, or began late.
- A task that needs an overdue write's time runs after that write, if it still fits. Under a backlog
  of overdue writes, it may wait until it's overdue itself, and an equally urgent read gets only
  one step meanwhile.
- If an earlier frame put off an overdue write, the next one goes first and its frame has no reads,
  even if the write that was put off has left since. That goes by my last `next_step`. A call that's
  refused doesn't count, and one that returns none does.
- If the frame's overdue write is canceled or moved, and another write is forced in its place, the
  steps so far count as having gone ahead of that one. If it wouldn't have fit even when the frame
  began, nothing is named as having crowded it out.

### Work for the next frame
- Between frames, `add_for_next_frame` is the same as `add`.
- Held work goes to the back of the line when this frame ends, in the order that it was held. A held
  task keeps its place in that order when its urgency is set.
- A blocked task for the next frame is held only if it's freed in the frame in which it was added,
  and then goes behind the work that's already held.

### Urgencies and ids
- A task lends its urgency as soon as it's added, even if it's for the next frame.
- A task that's running, held or blocked takes what's lent to it at the moment when it joins the
  line, so a lender that has been dropped by then counts for nothing.
- When I lower a lender, a task in line only falls if the highest urgency that's lent to it is then
  lower than before. It then also gives up what a dropped lender had lent.
- A move only counts toward the limit of 100 lost waits if a frame has begun since that wait
  started. At the limit, a task can still be raised, and a lower urgency takes effect when it next
  joins the line.
- Canceling can't drop a running task, so the tasks that wait for it stay unless they match too.
- A negative id is one that the queue hasn't given out.

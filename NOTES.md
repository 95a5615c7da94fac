# Notes

## Open questions about the spec
- **Does a read's margin come on top of the half too?** We take it that it's on top of the time for
  the tasks that the read passes and for an overdue write, and that the half is a separate test. So
  a long read still has four steps of eight beside an animation. The alternative gives it three.

### Decided by the owner
- A group is one frame's reads or writes, and a frame has no second group of reads. It isn't a
  dependency between tasks, so a read that doesn't fit never holds a write back. A write that needs
  a read's answer waits for that read.
- If a read and a write are equally urgent, the groups win over strict turns. In frames of eight
  steps, a long read has one and a long write has seven.
- A negative `took` is refused, and the outcome that came with it is dropped.
- Patience is counted in frames, and a frame forces one overdue task through.
- An overdue write goes before a task that needs its time, which then runs if it still fits. Under
  a backlog of overdue writes, that task may wait until it's overdue itself, and an equally urgent
  read gets only one step meanwhile.
- The half that a read has to leave includes an overdue write's time. In a frame of 8 ms with an
  overdue write of 2 ms, a read may pass again until 4 ms are left.
- A read whose steps are all reported as 0 may keep passing. If it's endless, the write that it
  passes waits until the caller uses `lower_time_left` or `end_frame`.
- Work for the next frame that's freed in the frame in which it was added goes behind the work
  that's held by then.
- The limit of 100 lost waits stays. Once a task has lost its wait in 100 frames with no step
  between, it isn't moved down until it has had one, so that it can't starve.
- A task that has left the queue is no wait at all, even if it failed.

## Rules that must always hold
1. A step that isn't expected to fit never starts, unless its task is overdue, and a frame starts
   at most one such step.
2. Work that I queue for the next frame never runs in this one.
3. Equally urgent tasks that fit take turns.
4. Once a frame has started a write, it starts no more reads.
5. No task waits forever, however slow its steps are, however busy the queue is, however early I end
   frames and however often I change urgencies, unless one that it waits for never ends.
6. No task is lost, and none runs again after it's done or dropped.
7. Whenever a frame overruns, I'm told what caused it.
8. A kind's prediction comes from its last eight times, counting from its latest step that made it
   forget. That's one that took no more than the time that was left when it started, and was either
   forced, or the frame's overdue step and its kind's first since the previous frame began.
9. Unless it's the frame's overdue task, a read never starts while a more urgent task is midway and
   could start. A task of any access is midway if its latest step ended with `:more`.
10. A task never starts until every task that it waits for is done, and never starts if one of them
    is dropped. One that had already left the queue when it was named is no wait at all.
11. A task in line is at least as urgent as every task that waits for it, directly or through
    others. While it's in line, it only loses urgency if I set that task's own, or set one that
    lessens what's lent to it.
12. Changing an urgency never drops a task, frees a blocked one, or lets work for the next frame run
    in this one.
13. Setting the urgency that I last gave a task changes nothing.
14. Unless it's the frame's overdue task, a read that starts ahead of a more urgent write that fits
    is predicted to leave at least an eighth of the frame.

## Other rules that a user would notice
- A step that's predicted to take exactly the time left fits.
- A kind that has forgotten its earlier times still counts as timed, so its next overrun isn't a
  `:wrong_guess`.
- A read that has had a step in this frame may pass again if its predicted time would leave at least
  half of the time that `begin_frame` was given. `lower_time_left` changes neither that half nor the
  margin, and exactly a half or an eighth is enough.
- Only the first read in line that fits may pass. If the half or the margin stops it, the reads
  behind it wait too, even those that have had no step in this frame.
- A midway task holds less urgent reads back wherever it is in the line, and even if it needs the
  time that's set aside for an overdue write.
- The overdue task goes first in its frame. If it's a write, it's the first of the writes, and the
  steps before it have to fit in the time that it leaves.
- An overdue write only skips that wait if my last `next_step` in an earlier frame gave one of those
  steps, even if the write that it went ahead of has left since. Then its frame has no reads. A call
  that's refused doesn't count, and one that returns none does.
- A frame forces its overdue task through even if it has no time at all, or began late.
- A task's wait starts again after each of its steps. So a task whose steps never fit has one step
  each time that its patience runs out.
- Work for the next frame goes to the back of the line when this frame ends. Between frames,
  `add_for_next_frame` is the same as `add`.
- Reported times are trusted. If an endless task's steps are all reported as 0, only
  `lower_time_left` or `end_frame` stops it from running on in that frame.
- `lower_time_left` never adds time.
- A step that's slower than predicted isn't an overrun unless it ends past the deadline.
- If the frame's overdue write is canceled or moved, and another write is forced in its place, the
  steps so far count as having gone ahead of that one. If it wouldn't have fit even when the frame
  began, nothing is named as having crowded it out.
- Two kinds share what's learned only if their name, access and first guess are all equal.
- A blocked task can't be overdue and holds nothing back. Its wait starts when it joins the line.
- Tasks that are freed together go in the order that they were added.
- A blocked task for the next frame is held only if it's freed in the frame in which it was added.
- A task lends its urgency as soon as it's added, even if it's for the next frame.
- A raised task goes to the back of its new urgency's line, and its wait starts again. It stays
  midway if it was, and a step that it has had in this frame still counts. Tasks that are raised
  together keep the order in which they stood, more urgent first.
- A task that's running, held or blocked takes what's lent to it at the moment when it joins the
  line, so a lender that has been dropped by then counts for nothing.
- The urgency that I set is the task's own. One in line then has the higher of that and what's lent
  to it now, and if that's the one that it had, it keeps its place and its wait.
- The urgency that a task was added with counts as the first that I gave it.
- A blocked task lends its new urgency at once. A task in line only falls if the highest urgency
  that's lent to it is then lower than before. It then also gives up what a dropped lender had lent.
- A held task keeps its place among the held work when its urgency is set.
- A task loses its wait if it's raised or lowered in line, and a frame has begun since that wait
  started. After 100 of those with no step between, it can still be raised, but a lower urgency only
  takes effect when it next joins the line.
- A step that gives up is spent, learned and blamed like any other.
- Canceling can't drop a running task, so the tasks that wait for it stay unless they match too.
- A negative id is one that the queue hasn't given out.

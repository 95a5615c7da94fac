# Notes

## Open questions about the spec
- **What is a group of reads or writes?** We take it to be those of one frame: a frame's reads run
  together, and then its writes. It isn't a dependency between tasks, so a read that doesn't fit
  never holds a write back. A write that needs a read's answer is added when that read is done.
- **Which wins, if a read and a write are equally urgent?** They can't both take strict turns and
  stay in groups. The groups win: once the writes begin, the read waits for the next frame. So in
  frames of eight steps, a long read has one and a long write has seven. The alternatives are to
  leave the rest of the frame idle, or to allow a second group of reads in it.
- **How much of a frame may less urgent reads take from a write?** All but one step. In frames of
  eight steps, a backlog of low reads has seven and a long high write has one. The alternative is
  that a read never passes a more urgent write, and so waits for a later frame.
- **How soon should a kind recover from slow steps?** Once it's predicted not to fit, it's only
  timed again when it's overdue. A slow first step costs one such wait, and two slow steps in a row
  cost seven, which is 427 frames for a lone low task. The alternative is to forget old times as
  frames pass, which would cause more overruns for kinds that really are slow.
- **Should a negative `took` be refused?** It is, and the outcome that came with it is dropped. If
  the work can't be copied, the caller then has nothing left to finish the step with but `:done`.
  The alternative is to count it as 0, which would hide a clock that goes back.
- **How long is too long?** The package has no clock, so it counts frames, and the user chooses a
  number for each urgency.
- **Must every overdue task run at once?** We force one through in each frame. If all of them went
  first, a large old backlog would shut out urgent work, and make every frame overrun.
- **Should a task run if it fits, but needs the time that's set aside for an overdue write?** We run
  the write first, and then the task if it still fits. So under a backlog of overdue writes it may
  wait until it's overdue itself, and an equally urgent read gets only one step meanwhile. The
  alternative is to run the task first, and let the write overrun the frame.

## Rules that must always hold
1. A step that isn't expected to fit never starts, unless its task is overdue, and a frame starts
   at most one such step.
2. Work that I queue for the next frame never runs in this one.
3. Equally urgent tasks that fit take turns.
4. Once a frame has started a write, it starts no more reads.
5. No task waits forever, however slow its steps are and however busy the queue is.
6. No task is lost, and none runs again after it's done.
7. Whenever a frame overruns, I'm told what caused it.

## Other rules that a user would notice
- A step that's predicted to take exactly the time left fits.
- The overdue task goes first in its frame. If it's a write, it's the first of the writes, and the
  steps before it have to fit in the time that it leaves.
- If a frame is ended after some of those steps but before that write, the next frame's overdue task
  goes first even if it's a write, and then that frame has no reads.
- A frame forces its overdue task through even if it has no time at all, or began late.
- A task's wait starts again after each of its steps. So a task whose steps never fit has one step
  each time that its patience runs out.
- Work for the next frame goes to the back of the line when this frame ends. Between frames,
  `add_for_next_frame` is the same as `add`.
- Reported times are trusted. If an endless task's steps are all reported as 0, only
  `lower_time_left` or `end_frame` stops it from running on in that frame.
- `lower_time_left` never adds time.
- A step that's slower than predicted isn't an overrun unless it ends past the deadline.
- Two kinds share what's learned only if their name, access and first guess are all equal.

# Notes

## Open questions about the spec
- **What is a group of reads or writes?** We take it to be those of one frame: a frame's reads run
  together, and then its writes. It isn't a dependency between tasks, so a read that doesn't fit
  never holds a write back. A write that needs a read's answer is added when that read is done.
- **Which wins, if a read and a write are equally urgent?** They can't both take strict turns and
  stay in groups. The groups win: once the writes begin, the read waits for the next frame.
- **How long is too long?** The package has no clock, so it counts frames, and the user chooses a
  number for each urgency.
- **Must every overdue task run at once?** We force one through in each frame. If all of them went
  first, a large old backlog would shut out urgent work, and make every frame overrun.

## Rules that must always hold
1. A step that isn't expected to fit never starts, unless its task is overdue, and a frame starts
   at most one such step.
2. Work that I queue for the next frame never runs in this one.
3. Equally urgent tasks that fit take turns.
4. Once a frame has started a write, it starts no more reads.
5. No task waits forever, however slow its steps are and however busy the queue is.
6. No task is lost, and none runs again after it's done.
7. Whenever a frame overruns, I'm told what caused it.

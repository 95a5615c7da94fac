# Reviews

## 2027-01-07, after `set_urgency`
One small bug, which delays a read by a frame. Nothing that I tried lost a task or panicked.

### What I tried
I read the code and its claims, and used a separate program that imports the package.
- The README's first example, and 50 MB of work that can't be copied.
- A million random frames with waits, cancels and changes of urgency during steps. Of 6.8 million
  steps, each had its own task's work. Every task was accounted for, and memory stayed at 14 MB.
- 300,000 random frames without `set_urgency`, before and after it was added. The steps were the
  same, and so was the speed.
- The largest and smallest times, ids and patience.
- Changing 100,000 urgencies in several orders, in line, held and blocked.
- The ticket's photo story with chains, and with urgencies that keep changing.

### Bug: an overdue write shuts out a frame's reads, long after another write was canceled
Patience is the default. Every task is `:high`, and has one step and a kind of its own. Steps take
as long as their first guesses unless it says otherwise, and frames go on until there's no step.
1. Add W0, a write of 2 ms. Run two frames of 1 ms, which have no step.
2. Add R0, a read of 1 ms. Begin a frame of 3 ms, which starts R0. During that step, cancel W0.
   Finish R0 in 1.5 ms, get none from `next_step`, and end the frame.
3. Run 1,000 frames of 8 ms. The queue is empty.
4. Add W, a write of 3 ms. Run two frames of 2 ms, which have no step.
5. Add R, a read of 1 ms. Run two frames of 8 ms.

**The right answer** is R and then W in the first of those frames, as it is without steps 1 and 2.
README.md says that an overdue write's "time is set aside while reads and more urgent work go
first". The one exception in NOTES.md is for "the next frame" after one that ended before its write.

**The program** runs W alone, though 5 ms are left, and R waits for the second frame. It does the
same if W0 is set to `:low` in step 2, and only canceled after that frame.

### For the owner to decide
README.md or NOTES.md names each of these, so I don't count them as bugs. Each could hurt a user.
1. **Should there be a way to lower many tasks at once?** With 100,000 of one kind in line, lowering
   them all takes 0.06 s in the order added. Lowering every second one takes 7.6 s, and all of them
   in a shuffled order 12 s, or 104 s for 300,000. Raising them one by one costs the same, so the
   ticket is met. But one waiter can raise thousands in a call, and nothing does that for lowering.
2. **Should setting a held task be as cheap as raising one?** Giving 100,000 held tasks the urgency
   that they already have takes 13.6 s. That takes 0.03 s in line, and lending to each held one
   takes 0.06 s. A caller meets this if its tasks end their steps with `:next_frame`, and it runs
   the README's loop before `end_frame`.
3. **Should lowering a lender lower the task in line at once?** This is open in NOTES.md. Take the
   ticket's 20 photos, but add each as `:low` with a `:high` task that waits for it, as the README's
   chain does. Then set all 40 to `:low`. The photo on screen is decoded in frame 12, and not 2. If
   the photos were added as `:high`, it's frame 2 if the waiters are lowered first, and else 12.
4. **Is the limit of 100 lost waits right?** This is open in NOTES.md too, and it has two costs.
   - A task of three 9 ms steps that's lowered and raised before each frame of 8 ms takes 309
     frames, against 9 if it's left `:high`.
   - Once the ticket's 20 photos have lost 100 waits, lowering them returns true but leaves them
     `:high` for a step each. The photo on screen is again decoded in frame 12.
5. **Should a wait for a task that has failed count as met?** If a decode gives up, a `show` that's
   then added after it still runs, and `status` can't tell the caller that the decode failed.

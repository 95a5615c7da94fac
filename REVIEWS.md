# Reviews

## 2027-01-07, after `set_urgency`
One small bug, which delays a read by a frame. Nothing that I tried lost a task or panicked.

### What I tried
I read the code and its claims, and used a separate program that imports the package.
- The README's first example, and 50 MB of work that can't be copied.
- A million random frames with waits, cancels and changes of urgency during steps. Of 6.8 million
  steps, each had its own task's work. Every task was accounted for, and memory stayed at 14 MB.
- 300,000 random frames without `set_urgency`, before and after it was added. The steps were the
  same, and so was the speed.
- The largest and smallest times, ids and patience.
- Changing 100,000 urgencies in several orders, in line, held and blocked.
- The ticket's photo story with chains, and with urgencies that keep changing.

### Bug: an overdue write shuts out a frame's reads, long after another write was canceled
Patience is the default. Every task is `:high`, and has one step and a kind of its own. Steps take
as long as their first guesses unless it says otherwise, and frames go on until there's no step.
1. Add W0, a write of 2 ms. Run two frames of 1 ms, which have no step.
2. Add R0, a read of 1 ms. Begin a frame of 3 ms, which starts R0. During that step, cancel W0.
   Finish R0 in 1.5 ms, get none from `next_step`, and end the frame.
3. Run 1,000 frames of 8 ms. The queue is empty.
4. Add W, a write of 3 ms. Run two frames of 2 ms, which have no step.
5. Add R, a read of 1 ms. Run two frames of 8 ms.

**The right answer** is R and then W in the first of those frames, as it is without steps 1 and 2.
README.md says that an overdue write's "time is set aside while reads and more urgent work go
first". The one exception in NOTES.md is for "the next frame" after one that ended before its write.

**The program** runs W alone, though 5 ms are left, and R waits for the second frame. It does the
same if W0 is set to `:low` in step 2, and only canceled after that frame.

### For the owner to decide
README.md or NOTES.md names each of these, so I don't count them as bugs. Each could hurt a user.
1. **Should there be a way to lower many tasks at once?** With 100,000 of one kind in line, lowering
   them all takes 0.06 s in the order added. Lowering every second one takes 7.6 s, and all of them
   in a shuffled order 12 s, or 104 s for 300,000. Raising them one by one costs the same, so the
   ticket is met. But one waiter can raise thousands in a call, and nothing does that for lowering.
2. **Should setting a held task be as cheap as raising one?** Giving 100,000 held tasks the urgency
   that they already have takes 13.6 s. That takes 0.03 s in line, and lending to each held one
   takes 0.06 s. A caller meets this if its tasks end their steps with `:next_frame`, and it runs
   the README's loop before `end_frame`.
3. **Should lowering a lender lower the task in line at once?** This is open in NOTES.md. Take the
   ticket's 20 photos, but add each as `:low` with a `:high` task that waits for it, as the README's
   chain does. Then set all 40 to `:low`. The photo on screen is decoded in frame 12, and not 2. If
   the photos were added as `:high`, it's frame 2 if the waiters are lowered first, and else 12.
4. **Is the limit of 100 lost waits right?** This is open in NOTES.md too, and it has two costs.
   - A task of three 9 ms steps that's lowered and raised before each frame of 8 ms takes 309
     frames, against 9 if it's left `:high`.
   - Once the ticket's 20 photos have lost 100 waits, lowering them returns true but leaves them
     `:high` for a step each. The photo on screen is again decoded in frame 12.
5. **Should a wait for a task that has failed count as met?** If a decode gives up, a `show` that's
   then added after it still runs, and `status` can't tell the caller that the decode failed.

## 2027-01-07, a second look at the same code
No new bug. The one above is still open, and I found a second way to it.

### What I tried
I read the code, and looked where the review above didn't, from separate programs that import it.
- Adopting the package: `stet add`, and then `stet release` and `stet prove deps` of the README's
  first example. All passed.
- A queue in a web page's state, and builds for JavaScript and Wasm. In 2,000 random sessions, both
  builds gave exactly the native one's answers, and ran 100,000 tasks in about a second or less.
- A Python model of the rules in README.md and NOTES.md, against 20,000 random sessions with 2.3
  million steps. They had late frames, early ends, wrong predictions, waits, cancels and changes of
  urgency. The steps, predictions and counts agreed, but for 36 steps of the sort described below.
- Steps whose times vary, on a simulated clock and a real one, and recovering from hiccups.
- Eight shapes of waits with 100,000 and 400,000 tasks, such as ladders, trees, random graphs and
  repeated ids. Only raising from the middle of the line was slow, which is question 1 above.
- Up to 1,000 kinds, and kinds whose names are empty or have newlines, escapes or other scripts.

### The bug above, with nothing canceled or lowered
Patience is `{ normal: 2 }`. Each task has one step and a kind of its own, as above.
1. Add W, a normal write of 2 ms. Run two frames of 1 ms, which have no step.
2. Add R0, a normal read of 1 ms. Begin a frame of 3 ms, which starts R0. During that step, add a
   `:high` X of 1 ms that waits for W. Finish R0 in 1.5 ms, get none from `next_step`, and end it.
3. Run two frames of 1 ms, which have no step.
4. Add R, a `:high` read of 1 ms. Run two frames of 8 ms.

**The right answer** is R, W, X in the first of those frames, since it isn't "the next frame" after
step 2. **The program** runs W, X, and R waits for the second.

The write also goes first in a later frame if those between never call `next_step`, which was 35 of
the model's 36 differences. That looks right, since the same write is still waiting, but NOTES.md
only says "the next frame".

### For the owner to decide
These follow from rules in README.md or NOTES.md, so I don't count them as bugs. Frames have 8 ms.
1. **Should reads leave a margin for a more urgent write that they pass?** They leave just its
   predicted time, so `:low` reads can make a `:high` animation skip frames. Take a write of 2 ms
   that ends each step with `:next_frame`, and a backlog of low reads with one step each.
   - If the reads take 50 to 150 µs, the README's loop on a real clock skips the write in 18 to 26
     frames of 600. If those tasks are `:neither`, it skips none. A skip isn't reported.
   - If they take exactly 1,190 µs, and `lower_time_left` takes off 11 µs more after each step, the
     write skips two frames in three, and is forced into an overrun in the third.
2. **Should an overdue step that fits make its kind forget, as a forced one does?** As it is, mild
   hiccups cost more than bad ones. Take a low task of 100 steps of 1 ms, beside a high one that has
   a 1 ms step in each frame. It takes 15 frames. If its third and fourth steps take 100 ms, it
   takes 76. If they take 7.5 ms, it takes **441**, since it has to be overdue seven times.
3. **Should a report name a slow step that used up an overdue write's time?** An overdue write of
   2 ms waits for a read that's predicted to take 1 ms, and takes 8 ms. The only overrun is "2ms
   over, because an overdue step was forced: W (task 0) took 2ms, predicted 2ms". The read, which
   is what the user would have to mend, isn't mentioned.
4. **Should setting an unchanged urgency be cheaper with several kinds?** The README's loop over
   10,000 tasks in line, of ten kinds and all three urgencies, takes 18 ms before each frame, and
   over 100,000 it takes 345 ms. With one kind, that's 3 ms and 45 ms. README.md says that kinds
   cost time here "like `add`", but adding those 100,000 takes 10 ms.

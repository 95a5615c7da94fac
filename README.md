# interframe

A cooperative task queue that fits resumable work into the time left before each frame.

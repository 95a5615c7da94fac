// A cooperative task queue that fits resumable work into the time left before each frame.

pub module

import ./src/kinds

pub type Kind = kinds.Kind

// A cooperative task queue that fits resumable work into the time left before each frame.

pub module

import ./src/kinds
import ./src/line

pub type Kind = kinds.Kind
pub type TaskId = line.TaskId
pub type Urgency = line.Urgency

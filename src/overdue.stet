// Which tasks have waited too long, and which of them a frame forces through.

import ./line { Lane, Line, Urgency }

// How many whole frames a task can go without a step before it's overdue. With 0, it's overdue as
// soon as another frame begins.
pub data Patience { high: Size = 2, normal: Size = 15, low: Size = 60 }

pub fn Patience.frames_for(self, urgency: Urgency) -> Size {
  match urgency {
    :high => @high
    :normal => @normal
    :low => @low
  }
}

pub fn is_overdue<Work: Owned>(lane: Lane<Work>, patience: Patience, frame_number: Int) -> Bool {
  frame_number - lane.front().since > patience.frames_for(lane.urgency)
}

// The urgencies take turns at being forced through, starting after the one that was served last. If
// the most urgent always won, the others could starve. If the oldest always won, an urgent task
// would wait for a whole backlog of slow ones.
table rotation_after(last_served: Urgency) -> [Urgency; 3] {
  :high   => [:normal, :low, :high]
  :normal => [:low, :high, :normal]
  :low    => [:high, :normal, :low]
}

// Returns the position of the lane whose front task is to be forced through, if any is overdue.
pub fn find_overdue<Work: Owned>(
  line: Line<Work>,
  patience: Patience,
  frame_number: Int,
  last_served: Urgency,
) -> Int? {
  claim if result is some(at) {
    0 <= at < line.lanes.size and is_overdue(line.lanes[at], patience, frame_number)
  }

  claim if result is some(at) {
    every lane in line.lanes {
      if lane.urgency == line.lanes[at].urgency { not lane.is_ahead_of(line.lanes[at]) }
    }
  }

  for urgency in rotation_after(last_served) {
    // The first in line has waited longest.
    at = line.first_where((_, lane) => lane.urgency == urgency) else continue
    if is_overdue(line.lanes[at], patience, frame_number) { return at }
  }

  none
}

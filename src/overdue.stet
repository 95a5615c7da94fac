// Which tasks have waited too long, and which of them a frame forces through.

import ./line { Lane, Line, Place, Urgency, fronts_stand_for_all }

// How many whole frames a task can go without a step before it's overdue. With 0, it's overdue as
// soon as another frame begins.
pub data Patience { high: Size = 2, normal: Size = 15, low: Size = 60 }

pub fn Patience.frames_for(self, urgency: Urgency) -> Size {
  match urgency {
    :high => @high
    :normal => @normal
    :low => @low
  }
}

pub fn is_overdue<Work: Owned>(lane: Lane<Work>, patience: Patience, frame_number: Int) -> Bool {
  frame_number - lane.front().since > patience.frames_for(lane.urgency)
}

// The urgencies take turns at being forced through, starting after the one that was served last. If
// the most urgent always won, the others could starve. If the oldest always won, an urgent task
// would wait for a whole backlog of slow ones.
table rotation_after(last_served: Urgency) -> [Urgency; 3] {
  :high   => [:normal, :low, :high]
  :normal => [:low, :high, :normal]
  :low    => [:high, :normal, :low]
}

// Returns the position of the lane whose front task is to be forced through, if any is overdue.
pub fn find_overdue<Work: Owned>(
  line: Line<Work>,
  patience: Patience,
  frame_number: Int,
  last_served: Urgency,
) -> Int? {
  claim if result is some(at) { 0 <= at < line.lanes.size }

  // It's overdue, and goes before every other task that is.
  claim if result is some(at) {
    has_waited_too_long(line.lanes[at].first_place(), patience, frame_number)
  }

  claim every place: Place<Work> {
    if line.is_in_order_at(frame_number)
        and line.has(place)
        and has_waited_too_long(place, patience, frame_number) {
      result is some(at) and not is_served_before(place, line.lanes[at].first_place(), last_served)
    }
  }

  proof fronts_stand_for_all(line)
  for urgency in rotation_after(last_served) {
    // The first in line has waited longest.
    at = line.first_where((_, lane) => lane.urgency == urgency) else continue
    if is_overdue(line.lanes[at], patience, frame_number) { return at }
  }

  none
}

pub spec fn has_waited_too_long<Work: Owned>(
  place: Place<Work>,
  patience: Patience,
  frame_number: Int,
) -> Bool {
  frames_missed = frame_number - place.since - 1
  match place.task.urgency {
    :high => frames_missed >= patience.high
    :normal => frames_missed >= patience.normal
    :low => frames_missed >= patience.low
  }
}

// How many urgencies have their turn at being forced through before this one does.
pub spec fn urgencies_before(urgency: Urgency, last_served: Urgency) -> Int {
  gap = Int(urgency) - Int(last_served)
  if gap > 0 { gap - 1 } else { gap + 2 }
}

pub spec fn is_served_before<Work: Owned>(
  place: Place<Work>,
  other: Place<Work>,
  last_served: Urgency,
) -> Bool {
  if place.task.urgency == other.task.urgency { return place.turn < other.turn }
  urgencies_before(place.task.urgency, last_served)
    < urgencies_before(other.task.urgency, last_served)
}

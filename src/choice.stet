// Chooses which task has the next step.

import ./frame { Frame }
import ./kinds { Estimates }
import ./line { Line }
import ./passing { read_before_writes }

// Returns the position of the lane whose front task goes next. `overdue_at` is the lane of the task
// that's owed the frame's overdue step, and only if `can_put_off` may others go before it.
pub fn choose<Work: Owned>(
  line: Line<Work>,
  estimates: Estimates,
  frame: Frame,
  overdue_at: Int?,
  can_put_off: Bool,
) -> Int? {
  require if overdue_at is some(at) { 0 <= at < line.lanes.size }

  // Any task but the overdue one has to fit, and can't be a read that follows a write.
  claim if result is some(at) and at != overdue_at {
    0 <= at < line.lanes.size
      and estimates.predict(line.lanes[at].kind) <= frame.time_left
      and frame.allows(line.lanes[at].kind.access)
  }

  // An overdue task goes first, when it's likeliest to fit. But a write would shut out the frame's
  // reads, so it's the first of the writes, and its time is set aside until then.
  var room = frame.time_left
  if overdue_at is some(at) {
    if line.lanes[at].kind.access != :write or not can_put_off { return at }
    room -= estimates.predict(line.lanes[at].kind)
  }

  first_at = try line.first_where((at, lane) => {
    at == overdue_at
      or (frame.allows(lane.kind.access) and estimates.fits(lane.kind, frame.time_left))
  })

  // If the first in line needs that time, the write goes now, and it may then still fit.
  first = line.lanes[first_at]
  if first.kind.access != :write and estimates.fits(first.kind, room) { return first_at }
  read_before_writes(line, estimates, frame, overdue_at, room) else overdue_at else first_at
}

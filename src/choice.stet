// Chooses which task has the next step.

import ./frame { Frame }
import ./kinds { Estimates }
import ./line { Lane, Line, Place, fronts_stand_for_all, midway_tasks_are_counted }

// Returns the position of the lane whose front task goes next. `overdue_at` is the lane of the task
// that's owed the frame's overdue step, and only if `can_put_off` may others go before it.
pub fn choose<Work: Owned>(
  line: Line<Work>,
  estimates: Estimates,
  frame: Frame,
  overdue_at: Int?,
  can_put_off: Bool,
) -> Int? {
  require if overdue_at is some(at) { 0 <= at < line.lanes.size }

  // Any task but the overdue one has to fit, and can't be a read that follows a write.
  claim if result is some(at) and at != overdue_at {
    0 <= at < line.lanes.size
      and estimates.predict(line.lanes[at].kind) <= frame.time_left
      and frame.allows(line.lanes[at].kind.access)
  }

  // An overdue task goes first, when it's likeliest to fit. But a write would shut out the frame's
  // reads, so it's the first of the writes, and its time is set aside until then.
  var room = frame.time_left
  if overdue_at is some(at) {
    if line.lanes[at].kind.access != :write or not can_put_off { return at }
    room -= estimates.predict(line.lanes[at].kind)
  }

  first_at = try line.first_where((at, lane) => {
    at == overdue_at or (frame.allows(lane.kind.access) and fits(lane, estimates, frame.time_left))
  })

  // If the first in line needs that time, the write goes now, and it may then still fit.
  first = line.lanes[first_at]
  if first.kind.access != :write and fits(first, estimates, room) { return first_at }
  read_before_writes(line, estimates, frame, overdue_at, room) else overdue_at else first_at
}

fn fits<Work: Owned>(lane: Lane<Work>, estimates: Estimates, room: Duration) -> Bool {
  estimates.predict(lane.kind) <= room
}

// Returns the lane of a read that may go before the frame's first write. So that reads can't
// crowd out writes, it has to leave time for a step of each task that it passes, and half of the
// frame if it has already had a step in it. They may not get that time, so it also can't have a
// second step while an equally urgent task waits. Nor can it hold up a more urgent one that's
// midway. It may run over, so it leaves a margin too if it passes a more urgent write.
fn read_before_writes<Work: Owned>(
  line: Line<Work>,
  estimates: Estimates,
  frame: Frame,
  overdue_at: Int?,
  room: Duration,
) -> Int? {
  // It's the first in line of the reads that fit.
  claim if result is some(at) {
    0 <= at < line.lanes.size
      and not frame.has_written
      and is_first_read(line, estimates, line.lanes[at], room)
      and not has_had_its_turn(line, estimates, frame, line.lanes[at])
      and not would_hold_up_urgent_work(line, estimates, frame, line.lanes[at])
  }

  // It leaves time for those that it passes, and the first read that fits is returned if it does.
  claim if result is some(at) { leaves_time(line, estimates, frame, at, overdue_at, room) }
  claim if result is none and not frame.has_written and any lane in line.lanes {
    lane.kind.access == :read and estimates.predict(lane.kind) <= room
  } {
    any at, lane in line.lanes {
      is_first_read(line, estimates, lane, room)
        and (has_had_its_turn(line, estimates, frame, lane)
          or would_hold_up_urgent_work(line, estimates, frame, lane)
          or not leaves_time(line, estimates, frame, at, overdue_at, room))
    }
  }

  if not frame.allows(:read) { return none }
  read_at =
    try line.first_where((_, lane) => { lane.kind.access == :read and fits(lane, estimates, room) })

  reads = line.lanes[read_at]
  if has_had_its_turn(line, estimates, frame, reads) { return none }
  if would_hold_up_urgent_work(line, estimates, frame, reads) { return none }

  var needed = estimates.predict(reads.kind)
  for at, lane in line.lanes {
    invariant needed.micros()
      == min(micros_needed(line.lanes[..at], estimates, reads, overdue_at, room), 1 << 60)

    var passed = lane.count_ahead_of(reads)
    if at == overdue_at and passed > 0 { passed -= 1 }  // Its time is set aside already.
    if fits(lane, estimates, room) { needed += estimates.predict(lane.kind) * passed }
  }

  if needed > room { return none }
  if frame.covers_margin(room - needed) { return read_at }
  if passes_an_urgent_write(line, estimates, frame, reads) { none } else { read_at }
}

fn passes_an_urgent_write<Work: Owned>(
  line: Line<Work>,
  estimates: Estimates,
  frame: Frame,
  reads: Lane<Work>,
) -> Bool {
  claim result == any place: Place<Work> {
    line.has(place)
      and place.task.kind.access == :write
      and Int(place.task.urgency) < Int(reads.urgency)
      and estimates.predict(place.task.kind) <= frame.time_left
  }

  proof fronts_stand_for_all(line)
  line.lanes.any(lane => {
    lane.kind.access == :write
      and lane.urgency.is_above(reads.urgency)
      and fits(lane, estimates, frame.time_left)
  })
}

fn has_had_its_turn<Work: Owned>(
  line: Line<Work>,
  estimates: Estimates,
  frame: Frame,
  reads: Lane<Work>,
) -> Bool {
  require reads.waiters.size > 0

  spec reader = reads.first_place().task

  spec is_past_half =
    2 * (frame.time_left - estimates.predict(reads.kind)).micros() < frame.time_at_start.micros()

  claim result
    == ((reader.last_step?.frame == frame.number and is_past_half) or any place: Place<Work> {
      line.has(place)
        and place.task.urgency == reader.urgency
        and reader.has_run_since(place.turn)
        and estimates.predict(place.task.kind) <= frame.time_left
    })

  proof fronts_stand_for_all(line)
  last_step = reads.front().last_step else return false
  if last_step.frame == frame.number and not frame.keeps_half_after(estimates.predict(reads.kind)) {
    return true
  }

  line.lanes.any(lane => {
    lane.urgency == reads.urgency
      and lane.front().turn < last_step.next_turn
      and fits(lane, estimates, frame.time_left)
  })
}

fn would_hold_up_urgent_work<Work: Owned>(
  line: Line<Work>,
  estimates: Estimates,
  frame: Frame,
  reads: Lane<Work>,
) -> Bool {
  claim result == any place: Place<Work> {
    line.has(place)
      and place.task.is_midway
      and Int(place.task.urgency) < Int(reads.urgency)
      and estimates.predict(place.task.kind) <= frame.time_left
  }

  proof midway_tasks_are_counted(line)
  line.lanes.any(lane => {
    lane.midway_count > 0
      and Int(lane.urgency) < Int(reads.urgency)
      and fits(lane, estimates, frame.time_left)
  })
}

spec fn is_first_read<Work: Owned>(
  line: Line<Work>,
  estimates: Estimates,
  reads: Lane<Work>,
  room: Duration,
) -> Bool {
  reads.kind.access == :read
    and estimates.predict(reads.kind) <= room
    and every lane in line.lanes {
      if lane.kind.access == :read and estimates.predict(lane.kind) <= room {
        not lane.is_ahead_of(reads)
      }
    }
}

// A sum of Durations stops at the longest one, which is 2^60 microseconds.
spec fn leaves_time<Work: Owned>(
  line: Line<Work>,
  estimates: Estimates,
  frame: Frame,
  read_at: Int,
  overdue_at: Int?,
  room: Duration,
) -> Bool {
  reads = line.lanes.get(read_at) else return false
  needed = min(micros_needed(line.lanes, estimates, reads, overdue_at, room), 1 << 60)
  spare = room.micros() - needed
  spare >= 0
    and if passes_an_urgent_write(line, estimates, frame, reads) {
      8 * spare >= frame.time_at_start.micros()
    }
}

// The time for a read, and for each task in these lanes that's ahead of it and fits, apart from the
// overdue one.
spec fn micros_needed<Work: Owned>(
  lanes: [Lane<Work>],
  estimates: Estimates,
  reads: Lane<Work>,
  overdue_at: Int?,
  room: Duration,
) -> Int {
  claim result >= estimates.predict(reads.kind).micros()

  lane = lanes.last() else return estimates.predict(reads.kind).micros()
  at = lanes.size - 1
  earlier = micros_needed(lanes[..at], estimates, reads, overdue_at, room)
  if lane.waiters.size == 0 or reads.waiters.size == 0 or estimates.predict(lane.kind) > room {
    return earlier
  }

  reader = reads.first_place()
  passed =
    lane.tasks_ahead_of(reader) - Int(at == overdue_at and lane.first_place().is_ahead_of(reader))
  earlier + passed * estimates.predict(lane.kind).micros()
}

// When a read may pass a write. The frame's first write shuts out its reads, so a read goes ahead
// of it if that does no harm. Each of README.md's five conditions is a function here.

import ./frame { Frame }
import ./kinds { Estimates }
import ./line { Lane, Line, Place, fronts_stand_for_all, midway_tasks_are_counted }

// Returns the lane of a read that may go before the frame's first write. `room` is the time left,
// less any that's set aside for the overdue write at `overdue_at`.
pub fn read_before_writes<Work: Owned>(
  line: Line<Work>,
  estimates: Estimates,
  frame: Frame,
  overdue_at: Int?,
  room: Duration,
) -> Int? {
  // It's the first in line of the reads that fit, and it meets every condition.
  claim if result is some(at) {
    0 <= at < line.lanes.size
      and not frame.has_written
      and is_first_read(line, estimates, line.lanes[at], room)
      and leaves_the_half(estimates, frame, line.lanes[at])
      and takes_its_turn(line, estimates, frame, line.lanes[at])
      and lets_midway_tasks_finish(line, estimates, frame, line.lanes[at])
      and leaves_time_and_margin(line, estimates, frame, at, overdue_at, room)
  }

  // The first read that fits is returned if it meets them.
  claim if result is none and not frame.has_written and any lane in line.lanes {
    lane.kind.access == :read and estimates.predict(lane.kind) <= room
  } {
    any at, lane in line.lanes {
      is_first_read(line, estimates, lane, room)
        and (not leaves_the_half(estimates, frame, lane)
          or not takes_its_turn(line, estimates, frame, lane)
          or not lets_midway_tasks_finish(line, estimates, frame, lane)
          or not leaves_time_and_margin(line, estimates, frame, at, overdue_at, room))
    }
  }

  if not frame.allows(:read) { return none }
  read_at =
    try line.first_where((_, lane) => lane.kind.access == :read and estimates.fits(lane.kind, room))
  reads = line.lanes[read_at]

  if not leaves_the_half(estimates, frame, reads) { return none }
  if not takes_its_turn(line, estimates, frame, reads) { return none }
  if not lets_midway_tasks_finish(line, estimates, frame, reads) { return none }
  spare = try time_to_spare(line, estimates, reads, overdue_at, room)
  if not leaves_the_margin(line, estimates, frame, reads, spare) { return none }
  read_at
}

// So that a long read can't take over the frame, one that has already had a step in it has to leave
// half of the time that the frame began with.
fn leaves_the_half<Work: Owned>(estimates: Estimates, frame: Frame, reads: Lane<Work>) -> Bool {
  require reads.waiters.size > 0

  spec micros_left = (frame.time_left - estimates.predict(reads.kind)).micros()

  claim result
    == (reads.first_place().task.last_step?.frame != frame.number
      or 2 * micros_left >= frame.time_at_start.micros())

  if reads.front().last_step?.frame != frame.number { return true }

  // Halving would round an odd number of microseconds.
  left = frame.time_left - estimates.predict(reads.kind)
  left >= frame.time_at_start - left
}

// The tasks that a read passes may not get the time that it leaves them, so it has no second step
// while an equally urgent task that fits has waited.
fn takes_its_turn<Work: Owned>(
  line: Line<Work>,
  estimates: Estimates,
  frame: Frame,
  reads: Lane<Work>,
) -> Bool {
  require reads.waiters.size > 0

  spec reader = reads.first_place().task

  claim result == not any place: Place<Work> {
    line.has(place)
      and place.task.urgency == reader.urgency
      and reader.has_run_since(place.turn)
      and estimates.predict(place.task.kind) <= frame.time_left
  }

  proof fronts_stand_for_all(line)
  last_step = reads.front().last_step else return true
  not line.lanes.any(lane => {
    lane.urgency == reads.urgency
      and lane.front().turn < last_step.next_turn
      and estimates.fits(lane.kind, frame.time_left)
  })
}

// A read doesn't hold up a more urgent task that's midway and fits.
fn lets_midway_tasks_finish<Work: Owned>(
  line: Line<Work>,
  estimates: Estimates,
  frame: Frame,
  reads: Lane<Work>,
) -> Bool {
  claim result == not any place: Place<Work> {
    line.has(place)
      and place.task.is_midway
      and Int(place.task.urgency) < Int(reads.urgency)
      and estimates.predict(place.task.kind) <= frame.time_left
  }

  proof midway_tasks_are_counted(line)
  not line.lanes.any(lane => {
    lane.midway_count > 0
      and lane.urgency.is_above(reads.urgency)
      and estimates.fits(lane.kind, frame.time_left)
  })
}

// So that reads can't crowd out writes, a read has to leave time for a step of each task that it
// passes. This returns what's left after those steps and its own, or none if they don't all fit.
fn time_to_spare<Work: Owned>(
  line: Line<Work>,
  estimates: Estimates,
  reads: Lane<Work>,
  overdue_at: Int?,
  room: Duration,
) -> Duration? {
  require reads.waiters.size > 0

  spec micros = min(micros_needed(line.lanes, estimates, reads, overdue_at, room), 1 << 60)

  claim if result is some(spare) {
    spare >= 0s and spare.micros() == room.micros() - micros
  } else {
    micros > room.micros()
  }

  var needed = estimates.predict(reads.kind)
  for at, lane in line.lanes {
    invariant needed.micros()
      == min(micros_needed(line.lanes[..at], estimates, reads, overdue_at, room), 1 << 60)

    var passed = lane.count_ahead_of(reads)
    if at == overdue_at and passed > 0 { passed -= 1 }  // Its time is set aside already.
    if estimates.fits(lane.kind, room) { needed += estimates.predict(lane.kind) * passed }
  }

  if needed > room { none } else { room - needed }
}

// A read may run over, so if it passes a more urgent write, the time to spare has to be at least an
// eighth of the time that the frame began with.
fn leaves_the_margin<Work: Owned>(
  line: Line<Work>,
  estimates: Estimates,
  frame: Frame,
  reads: Lane<Work>,
  spare: Duration,
) -> Bool {
  spare * 8 >= frame.time_at_start or not passes_an_urgent_write(line, estimates, frame, reads)
}

fn passes_an_urgent_write<Work: Owned>(
  line: Line<Work>,
  estimates: Estimates,
  frame: Frame,
  reads: Lane<Work>,
) -> Bool {
  claim result == any place: Place<Work> {
    line.has(place)
      and place.task.kind.access == :write
      and Int(place.task.urgency) < Int(reads.urgency)
      and estimates.predict(place.task.kind) <= frame.time_left
  }

  proof fronts_stand_for_all(line)
  line.lanes.any(lane => {
    lane.kind.access == :write
      and lane.urgency.is_above(reads.urgency)
      and estimates.fits(lane.kind, frame.time_left)
  })
}

spec fn is_first_read<Work: Owned>(
  line: Line<Work>,
  estimates: Estimates,
  reads: Lane<Work>,
  room: Duration,
) -> Bool {
  reads.kind.access == :read
    and estimates.predict(reads.kind) <= room
    and every lane in line.lanes {
      if lane.kind.access == :read and estimates.predict(lane.kind) <= room {
        not lane.is_ahead_of(reads)
      }
    }
}

// A sum of Durations stops at the longest one, which is 2^60 microseconds.
spec fn leaves_time_and_margin<Work: Owned>(
  line: Line<Work>,
  estimates: Estimates,
  frame: Frame,
  read_at: Int,
  overdue_at: Int?,
  room: Duration,
) -> Bool {
  reads = line.lanes.get(read_at) else return false
  needed = min(micros_needed(line.lanes, estimates, reads, overdue_at, room), 1 << 60)
  spare = room.micros() - needed
  spare >= 0
    and if passes_an_urgent_write(line, estimates, frame, reads) {
      8 * spare >= frame.time_at_start.micros()
    }
}

// The time for a read, and for each task in these lanes that's ahead of it and fits, apart from the
// overdue one.
spec fn micros_needed<Work: Owned>(
  lanes: [Lane<Work>],
  estimates: Estimates,
  reads: Lane<Work>,
  overdue_at: Int?,
  room: Duration,
) -> Int {
  claim result >= estimates.predict(reads.kind).micros()

  lane = lanes.last() else return estimates.predict(reads.kind).micros()
  at = lanes.size - 1
  earlier = micros_needed(lanes[..at], estimates, reads, overdue_at, room)
  if lane.waiters.size == 0 or reads.waiters.size == 0 or estimates.predict(lane.kind) > room {
    return earlier
  }

  reader = reads.first_place()
  passed =
    lane.tasks_ahead_of(reader) - Int(at == overdue_at and lane.first_place().is_ahead_of(reader))
  earlier + passed * estimates.predict(lane.kind).micros()
}

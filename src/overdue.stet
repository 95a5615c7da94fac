// Which tasks have waited too long, and the one step that each frame gives to one of them.
//
// That's the frame's *overdue step*. It starts whether or not it fits, and it's only called
// *forced* if it doesn't.

import ./frame { Frame }
import ./kinds { Estimates }
import ./report { Spender, TimedStep }
import ./task { Urgency }
import ./line { Lane, Line, Place, fronts_stand_for_all }

// How many whole frames a task can go without a step before it's overdue. With 0, it's overdue as
// soon as another frame begins.
pub data Patience { high: Size = 2, normal: Size = 15, low: Size = 60 }

pub fn Patience.frames_for(self, urgency: Urgency) -> Size {
  match urgency {
    :high => @high
    :normal => @normal
    :low => @low
  }
}

// How far the latest frame has got with its overdue step.
pub type Stage =
  // The frame hasn't had it.
  | pending
  // The frame's latest step went ahead of an overdue write.
  | put_off
  // An earlier frame ended at `put_off`, and no step has been asked for since.
  | carried_over
  // The frame's latest step was its overdue one.
  | given
  // The frame has had it, and another step has been asked for since.
  | past

// A step, and the time that was left when it started.
type StepAhead { step: TimedStep, time_left: Duration }

// All that the queue remembers about overdue steps.
pub type OverdueStep {
  pub readonly stage: Stage = :pending,
  // The urgency of the last task that had one.
  pub readonly last_served: Urgency = :low,
  // This frame's steps that went ahead of an overdue write. The list outlasts that write, since it
  // may be canceled or moved, and another forced in its place.
  steps_ahead: List<StepAhead> = [],
}

pub fn OverdueStep.new() -> OverdueStep { OverdueStep {} }

pub fn OverdueStep.begin_frame(edit self) {
  @stage = if @stage is :put_off | :carried_over { :carried_over } else { :pending }
  @steps_ahead.clear()
}

// Once the writes have begun it's too late, since the overdue task could be a read.
pub fn OverdueStep.can_come_in(self, frame: Frame) -> Bool {
  @stage is not :given | :past and not frame.has_written
}

// The caller may end every frame early, so a write would starve if each frame could put it off.
pub fn OverdueStep.can_be_put_off(self) -> Bool { @stage != :carried_over }

// Each `next_step` calls one of the next three. This one is for when no task is owed a step.
pub fn OverdueStep.skip(edit self) {
  @stage = if @stage is :given | :past { :past } else { :pending }
}

pub fn OverdueStep.put_off(edit self) { @stage = :put_off }

pub fn OverdueStep.give(edit self, urgency: Urgency) {
  @stage = :given
  @last_served = urgency
}

// Notes a step that has just ended, and that had this much time left when it started.
pub fn OverdueStep.finish_step(edit self, step: TimedStep, time_left: Duration) {
  // Steps that take no time crowd nothing out, and there may be no end to them. But the first is
  // kept, to show that something went ahead.
  if @stage == :put_off and (step.took > 0s or @steps_ahead.is_empty()) {
    @steps_ahead.push(StepAhead { step, time_left })
  }
}

// If this step is a forced write that others went ahead of, this returns what first left it too
// little time. Nothing did if the frame never had enough.
pub fn OverdueStep.what_crowded_out(
  self,
  step: TimedStep,
  is_forced: Bool,
  frame: Frame,
) -> Spender? {
  claim if result is not none { is_forced and step.kind.access == :write }

  if not is_forced or step.kind.access != :write { return none }
  if @steps_ahead.is_empty() or step.predicted > frame.time_at_start { return none }
  for ahead in @steps_ahead {
    time_after = ahead.time_left - ahead.step.took
    if time_after < step.predicted <= ahead.time_left { return :step(ahead.step) }
  }

  :other_work
}

// Whether this step, which has just ended, makes its kind forget its earlier times. A kind that's
// shut out is only timed when it's overdue, so its slow times would otherwise last too long.
pub fn OverdueStep.makes_kind_forget(
  self,
  step: TimedStep,
  is_forced: Bool,
  frame: Frame,
  estimates: Estimates,
) -> Bool {
  was_shut_out =
    is_forced or (@stage == :given and not estimates.has_run_since(step.kind, frame.number - 1))
  was_shut_out and step.took <= frame.time_left
}

pub fn is_overdue<Work: Owned>(lane: Lane<Work>, patience: Patience, frame_number: Int) -> Bool {
  frame_number - lane.front().since > patience.frames_for(lane.urgency)
}

// The urgencies take turns at the overdue step, starting after the one that was served last. If
// the most urgent always won, the others could starve. If the oldest always won, an urgent task
// would wait for a whole backlog of slow ones.
table rotation_after(last_served: Urgency) -> [Urgency; 3] {
  :high   => [:normal, :low, :high]
  :normal => [:low, :high, :normal]
  :low    => [:high, :normal, :low]
}

// Returns the position of the lane whose front task is owed the overdue step, if any is overdue.
pub fn find_overdue<Work: Owned>(
  line: Line<Work>,
  patience: Patience,
  frame_number: Int,
  last_served: Urgency,
) -> Int? {
  claim if result is some(at) { 0 <= at < line.lanes.size }

  // It's overdue, and goes before every other task that is.
  claim if result is some(at) {
    has_waited_too_long(line.lanes[at].first_place(), patience, frame_number)
  }

  claim every place: Place<Work> {
    if line.is_in_order_at(frame_number)
        and line.has(place)
        and has_waited_too_long(place, patience, frame_number) {
      result is some(at) and not is_served_before(place, line.lanes[at].first_place(), last_served)
    }
  }

  proof fronts_stand_for_all(line)
  for urgency in rotation_after(last_served) {
    // The first in line has waited longest.
    at = line.first_where((_, lane) => lane.urgency == urgency) else continue
    if is_overdue(line.lanes[at], patience, frame_number) { return at }
  }

  none
}

pub spec fn OverdueStep.differs_only_in_stage(self, before: OverdueStep) -> Bool {
  identical(self, OverdueStep { ..before, stage: @stage })
}

pub spec fn has_waited_too_long<Work: Owned>(
  place: Place<Work>,
  patience: Patience,
  frame_number: Int,
) -> Bool {
  frames_missed = frame_number - place.since - 1
  match place.task.urgency {
    :high => frames_missed >= patience.high
    :normal => frames_missed >= patience.normal
    :low => frames_missed >= patience.low
  }
}

// How many urgencies have their turn at the overdue step before this one does.
pub spec fn urgencies_before(urgency: Urgency, last_served: Urgency) -> Int {
  gap = Int(urgency) - Int(last_served)
  if gap > 0 { gap - 1 } else { gap + 2 }
}

pub spec fn is_served_before<Work: Owned>(
  place: Place<Work>,
  other: Place<Work>,
  last_served: Urgency,
) -> Bool {
  if place.task.urgency == other.task.urgency { return place.turn < other.turn }
  urgencies_before(place.task.urgency, last_served)
    < urgencies_before(other.task.urgency, last_served)
}

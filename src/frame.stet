// The state of the frame that's under way.

import ./kinds { Access }
import ./report { Cause, Overrun, Report, Spender, TimedStep, explains_debt }

// A step, and the time that was left when it started.
type StepAhead { step: TimedStep, time_left: Duration }

pub type Frame {
  // Frames are numbered from 1.
  pub readonly number: Int,
  pub readonly time_at_start: Duration,
  // This is negative once the frame has overrun.
  pub readonly time_left: Duration,
  // Whether this frame has forced an overdue task through. It does that only once.
  has_served_overdue: Bool = false,
  pub readonly has_written: Bool = false,
  step_count: Int = 0,
  // The steps that took time ahead of an overdue write. They're all kept, since that write may be
  // canceled or moved, and another forced in its place.
  steps_ahead: List<StepAhead> = [],
  pub readonly overruns: List<Overrun> = [],
}
  claim explains_debt(@overruns, @time_left)

pub fn Frame.new(number: Int, time_left: Duration) -> Frame {
  var frame = Frame { number, time_at_start: time_left, time_left: max(time_left, 0s) }
  frame.lower_time_left(time_left, :late_start)
  frame
}

// Once the writes have begun it's too late, since the overdue task could be a read.
pub fn Frame.can_serve_overdue(self) -> Bool { not @has_served_overdue and not @has_written }

pub fn Frame.allows(self, access: Access) -> Bool { access != :read or not @has_written }

// Whether a step this long would leave at least half of the time that the frame began with.
pub fn Frame.keeps_half_after(self, step_time: Duration) -> Bool {
  // Halving would round an odd number of microseconds.
  left = @time_left - step_time
  left >= @time_at_start - left
}

// Whether this much spare time is at least an eighth of the time that the frame began with.
pub fn Frame.covers_margin(self, spare: Duration) -> Bool { spare * 8 >= @time_at_start }

pub fn Frame.start_step(edit self, access: Access) {
  if access == :write { @has_written = true }
}

pub fn Frame.serve_overdue(edit self) { @has_served_overdue = true }

pub fn Frame.finish_step(
  edit self,
  take step: TimedStep,
  was_guess: Bool,
  is_ahead_of_write: Bool,
) {
  crowded_out_by = @what_crowded_out(step)
  if is_ahead_of_write and step.took > 0s {
    @steps_ahead.push(StepAhead { step, time_left: @time_left })
  }

  @step_count += 1
  time_left = @time_left - step.took
  cause: Cause = if step.predicted > @time_left {
    :forced(step)
  } else if was_guess {
    :wrong_guess(step)
  } else {
    :underestimated(step)
  }

  @lower_time_left(time_left, cause, crowded_out_by)
}

// If the running step is a forced write that others went ahead of, this returns what first left it
// too little time. Nothing did if the frame never had enough.
pub fn Frame.what_crowded_out(self, step: TimedStep) -> Spender? {
  claim if result is not none { step.kind.access == :write and step.predicted > @time_left }

  if step.kind.access != :write or @step_count == 0 { return none }
  if step.predicted <= @time_left or step.predicted > @time_at_start { return none }
  for ahead in @steps_ahead {
    time_after = ahead.time_left - ahead.step.took
    if time_after < step.predicted <= ahead.time_left { return :step(ahead.step) }
  }

  :other_work
}

// All time is spent through here, so that whatever is spent past the deadline has a cause.
pub fn Frame.lower_time_left(
  edit self,
  time_left: Duration,
  take cause: Cause,
  take crowded_out_by: Spender? = none,
) {
  excess = min(@time_left, 0s) - time_left
  if excess > 0s { @overruns.push(Overrun { cause, excess, crowded_out_by }) }
  @time_left = min(@time_left, time_left)
}

pub fn Frame.report(self) -> Report {
  Report { frame: @number, step_count: @step_count, time_left: @time_left, overruns: @overruns }
}

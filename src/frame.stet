// The state of the frame that's under way.

import ./kinds { Access }
import ./report { Cause, Overrun, Report, Spender, TimedStep, explains_debt }

pub type Frame {
  // Frames are numbered from 1.
  pub readonly number: Int,
  pub readonly time_at_start: Duration,
  // This is negative once the frame has overrun.
  pub readonly time_left: Duration,
  pub readonly has_written: Bool = false,
  step_count: Int = 0,
  pub readonly overruns: List<Overrun> = [],
}
  claim explains_debt(@overruns, @time_left)

pub fn Frame.new(number: Int, time_left: Duration) -> Frame {
  var frame = Frame { number, time_at_start: time_left, time_left: max(time_left, 0s) }
  frame.lower_time_left(time_left, :late_start)
  frame
}

pub fn Frame.allows(self, access: Access) -> Bool { access != :read or not @has_written }

pub fn Frame.start_step(edit self, access: Access) {
  if access == :write { @has_written = true }
}

pub fn Frame.finish_step(
  edit self,
  take step: TimedStep,
  is_forced: Bool,
  was_guess: Bool,
  take crowded_out_by: Spender?,
) {
  @step_count += 1
  time_left = @time_left - step.took
  cause: Cause = if is_forced {
    :forced(step)
  } else if was_guess {
    :wrong_guess(step)
  } else {
    :underestimated(step)
  }

  @lower_time_left(time_left, cause, crowded_out_by)
}

// All time is spent through here, so that whatever is spent past the deadline has a cause.
pub fn Frame.lower_time_left(
  edit self,
  time_left: Duration,
  take cause: Cause,
  take crowded_out_by: Spender? = none,
) {
  excess = min(@time_left, 0s) - time_left
  if excess > 0s { @overruns.push(Overrun { cause, excess, crowded_out_by }) }
  @time_left = min(@time_left, time_left)
}

pub fn Frame.report(self) -> Report {
  Report { frame: @number, step_count: @step_count, time_left: @time_left, overruns: @overruns }
}

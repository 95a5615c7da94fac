// The state of the frame that's under way.

import ./kinds { Access }

pub type Frame {
  // Frames are numbered from 1.
  pub readonly number: Int,
  // This is negative once the frame has overrun.
  pub readonly time_left: Duration,
  // Whether this frame has forced an overdue task through. It does that only once.
  pub readonly has_served_overdue: Bool = false,
  pub readonly has_written: Bool = false,
  step_count: Int = 0,
}

// What happened in a frame. `time_left` is negative if it overran.
pub data Report { frame: Int, step_count: Int, time_left: Duration }

pub fn Frame.new(number: Int, time_left: Duration) -> Frame { Frame { number, time_left } }

pub fn Frame.allows(self, access: Access) -> Bool { access != :read or not @has_written }

pub fn Frame.start_step(edit self, access: Access) {
  if access == :write { @has_written = true }
}

pub fn Frame.serve_overdue(edit self) { @has_served_overdue = true }

pub fn Frame.finish_step(edit self, took: Duration) {
  @step_count += 1
  @time_left -= took
}

pub fn Frame.report(self) -> Report {
  Report { frame: @number, step_count: @step_count, time_left: @time_left }
}

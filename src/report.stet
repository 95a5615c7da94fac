// What a caller is told when a frame ends.

import ./kinds { Kind }
import ./task { TaskId }

pub data TimedStep { task: TaskId, kind: Kind, predicted: Duration, took: Duration }

pub type Cause =
  // The step wasn't expected to fit, but its task was overdue.
  | forced(TimedStep)
  // The step was expected to fit, going by earlier steps of its kind.
  | underestimated(TimedStep)
  // The step was expected to fit, going by its kind's first guess.
  | wrong_guess(TimedStep)
  // The frame began with a negative time left.
  | late_start
  // The time went outside any step, as reported to `lower_time_left`.
  | other_work

// What took some of a frame's time.
pub type Spender = step(TimedStep) | other_work

pub data Overrun {
  cause: Cause,
  // The time past the deadline that this cause used.
  excess: Duration,
  // For a forced write that other steps went ahead of, this is what first left it too little time.
  crowded_out_by: Spender? = none,
}

// If the frame overran, `time_left` is negative, and the overruns' excesses add up to that debt.
pub data Report { frame: Int, step_count: Int, time_left: Duration, overruns: List<Overrun> }

pub spec fn explains_debt(overruns: [Overrun], time_left: Duration) -> Bool {
  overruns.sum(overrun => overrun.excess.micros()) == max(-time_left.micros(), 0)
    and every overrun in overruns { overrun.excess > 0s }
}

TimedStep is Shown {
  fn text(self) -> Text {
    "{@kind.name} (task {Int(@task)}) took {@took}, predicted {@predicted}"
  }
}

Overrun is Shown {
  fn text(self) -> Text {
    reason = match @cause {
      :forced(step) => "an overdue step was forced: {step}"
      :underestimated(step) => "a step was slower than usual: {step}"
      :wrong_guess(step) => "the first step of a kind was slower than guessed: {step}"
      :late_start => "the frame began late"
      :other_work => "time was spent outside the queue's steps"
    }

    crowding = match @crowded_out_by {
      some(:step(step)) => ". It was crowded out by a step: {step}"
      some(:other_work) => ". It was crowded out by work outside the queue's steps"
      none => ""
    }

    "{@excess} over, because {reason}{crowding}"
  }
}

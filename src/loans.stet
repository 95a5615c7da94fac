// How a change in a lender's urgency is passed from the blocked tasks to the line.

import ./task { TaskId, Urgency }

// A change in what's lent to a task. Either this urgency is now lent to it too, or if the loan is
// lessened, this is the most that's still lent.
pub data Loan { urgency: Urgency, is_lessened: Bool = false }

// The tasks that a lender's new urgency has reached, at the ends of its chains.
pub type Borrowers = Map<TaskId, Loan>

// Whether this loan points away from that urgency. A new loan never lowers a task, and a lessened
// one never raises it.
pub fn Loan.can_move(self, from: Urgency) -> Bool {
  if @is_lessened { from.is_above(@urgency) } else { @urgency.is_above(from) }
}

// Returns, for each urgency in order, whether any of these loans can move a task that has it.
pub fn movable_urgencies(borrowers: Borrowers) -> [Bool; 3] {
  [can_move_any(borrowers, :high), can_move_any(borrowers, :normal), can_move_any(borrowers, :low)]
}

fn can_move_any(borrowers: Borrowers, from: Urgency) -> Bool {
  borrowers.any((_, loan) => loan.can_move(from))
}

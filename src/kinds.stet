// Kinds of step, and what has been learned about how long each takes.

// How many of a kind's latest steps its prediction comes from.
const remembered_steps = 8

// What a step does to the state that's drawn, such as a page's layout. A step that both reads and
// changes it is a write.
pub type Access = read | write | neither

// Steps of one kind are expected to take about as long as each other. Two kinds are the same if all
// their fields are equal.
pub data Kind {
  name: Text,
  access: Access = :neither,
  // The prediction until a step of this kind has been timed.
  first_guess: Duration = 1ms,
} where first_guess >= 0s

type StepTime = Duration where it >= 0s

type History { recent: List<StepTime> = [], predicted: StepTime = 0s }

pub type Estimates { histories: Map<Kind, History> }

pub fn Estimates.new() -> Estimates { Estimates { histories: Map() } }

pub fn Estimates.has_timed(self, kind: Kind) -> Bool { @histories.has(kind) }

pub fn Estimates.predict(self, kind: Kind) -> StepTime {
  @histories.get(kind)?.predicted else kind.first_guess
}

pub fn Estimates.learn(edit self, kind: Kind, took: StepTime) {
  edit history = @histories.get_or_insert(kind, History {})
  if history.recent.size == remembered_steps { history.recent.remove(0) }
  history.recent.push(took)
  history.predicted = second_slowest(history.recent)
}

// An average would be too low for about half of all steps. The slowest would let a single hiccup
// shut its kind out of every frame, and a kind that doesn't run can't be timed again.
fn second_slowest(times: [StepTime]) -> StepTime {
  require not times.is_empty()

  times.sorted()[max(times.size - 2, 0)]
}

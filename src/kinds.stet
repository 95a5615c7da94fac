// Kinds of step, and what has been learned about how long each takes.

// How many of a kind's latest steps its prediction comes from.
const remembered_steps = 8

// What a step does to the state that's drawn, such as a page's layout. A step that both reads and
// changes it is a write.
pub type Access = read | write | neither

// Steps of one kind are expected to take about as long as each other. Two kinds are the same if all
// their fields are equal.
pub data Kind {
  name: Text,
  access: Access = :neither,
  // The prediction until a step of this kind has been timed.
  first_guess: Duration = 1ms,
} where first_guess >= 0s

type StepTime = Duration where it >= 0s

type History { recent: List<StepTime> = [], predicted: StepTime = 0s, last_frame: Int = 0 }

pub type Estimates { histories: Map<Kind, History> }
  claim every _, history in @histories {
    history.recent.size <= remembered_steps and is_second_slowest(history.predicted, history.recent)
  }

pub fn Estimates.new() -> Estimates { Estimates { histories: Map() } }

pub fn Estimates.has_timed(self, kind: Kind) -> Bool {
  claim result == not @recent(kind).is_empty()

  @histories.has(kind)
}

pub fn Estimates.predict(self, kind: Kind) -> StepTime {
  claim if @recent(kind).is_empty() {
    result == kind.first_guess
  } else {
    is_second_slowest(result, @recent(kind))
  }

  @histories.get(kind)?.predicted else kind.first_guess
}

// Whether a step of this kind is expected to take no more than this.
pub fn Estimates.fits(self, kind: Kind, room: Duration) -> Bool { @predict(kind) <= room }

// Whether this kind has had a step since that frame began.
pub fn Estimates.has_run_since(self, kind: Kind, frame_number: Int) -> Bool {
  @histories.get(kind) is some(history) and history.last_frame >= frame_number
}

// With `starts_over`, the kind forgets its earlier times.
pub fn Estimates.learn(
  edit self,
  kind: Kind,
  took: StepTime,
  frame_number: Int,
  starts_over: Bool = false,
) {
  claim @has_learned(kind, took, frame_number, old self, starts_over)

  edit history = @histories.get_or_insert(kind, History {})
  if starts_over { history.recent.clear() }
  if history.recent.size == remembered_steps { history.recent.remove(0) }
  history.recent.push(took)
  history.predicted = second_slowest(history.recent)
  history.last_frame = frame_number
}

// An average would be too low for about half of all steps. The slowest would let a single hiccup
// shut its kind out of every frame, and a kind that doesn't run can't be timed again.
fn second_slowest(times: [StepTime]) -> StepTime {
  require not times.is_empty()

  claim is_second_slowest(result, times)

  times.sorted()[max(times.size - 2, 0)]
}

spec fn Estimates.recent(self, kind: Kind) -> [StepTime] {
  if @histories.get(kind) is some(history) { history.recent } else { [] }
}

// The number of the frame in which this kind last had a step.
pub spec fn Estimates.last_frame(self, kind: Kind) -> Int? { @histories.get(kind)?.last_frame }

// Whether this kind's last eight times now end with `took` in this frame, which is its only one if
// it has started over, and no other kind's have changed.
pub spec fn Estimates.has_learned(
  self,
  kind: Kind,
  took: StepTime,
  frame_number: Int,
  before: Estimates,
  starts_over: Bool,
) -> Bool {
  times = before.recent(kind) + [took]
  @recent(kind) == times[max(times.size - if starts_over { 1 } else { 8 }, 0)..]
    and @last_frame(kind) == frame_number
    and every other: Kind {
      other == kind
        or (@recent(other) == before.recent(other)
          and @last_frame(other) == before.last_frame(other))
    }
}

// A lone time counts as its own second slowest.
spec fn is_second_slowest(time: Duration, times: [StepTime]) -> Bool {
  if times.size == 1 { return time == times[0] }
  times.count(each => each > time) <= 1 and times.count(each => each >= time) >= 2
}

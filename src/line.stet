// The tasks that are ready to run, in order of urgency and then of arrival.
//
// Tasks of one kind and urgency either all fit or all don't, so they share a lane, and choosing a
// step only looks at the front of each lane, however many tasks are waiting.

import arrays
import ./kinds { Kind }
import ./loans { Borrowers }
import ./task { StepStart, Task, TaskId, Urgency }

// A pass over a lane costs about as much as moving each of its tasks this many times.
const moves_per_pass = 4

// Moving a task starts its wait again, so one that kept moving would never be overdue. Once it has
// lost this many waits with no step between, it isn't moved down until it has had one.
pub const max_waits_lost = 100

// A task as it's kept in a lane. This repeats `Task`'s fields, and doesn't hold one, for speed: the
// lane has the kind and the urgency, so a backlog needs no copy of a kind's name for each task, and
// there's less to shift when a gap is closed. Only the next two functions convert between them.
pub data Waiter<Work: Owned> {
  id: TaskId,
  // Each arrival gets a higher turn than the one before.
  turn: Int,
  // The number of the last frame that had begun when it arrived.
  since: Int,
  own_urgency: Urgency,
  last_step: StepStart?,
  is_midway: Bool,
  waits_lost: u8,
  work: Work,
}

// Returns what a lane keeps of a task, and the task's kind.
fn into_waiter<Work: Owned>(take task: Task<Work>, turn: Int, since: Int) -> (Waiter<Work>, Kind) {
  Task { id, kind, own_urgency, last_step, is_midway, waits_lost, work, .. } = take task
  (Waiter { id, turn, since, own_urgency, last_step, is_midway, waits_lost, work }, kind)
}

fn Waiter.into_place(take self, take kind: Kind, urgency: Urgency) -> Place<Work> {
  Waiter { id, turn, since, own_urgency, last_step, is_midway, waits_lost, work } = take self
  Place {
    task: Task { id, kind, urgency, own_urgency, last_step, is_midway, waits_lost, work },
    turn,
    since,
  }
}

pub data Lane<Work: Owned> {
  kind: Kind,
  urgency: Urgency,
  waiters: Deque<Waiter<Work>>,
  // A midway task needn't be at the front, and this saves looking for one.
  midway_count: Int,
}

// All that the line knows about one task. Claims use it, so that they needn't speak of lanes.
pub data Place<Work: Owned> { task: Task<Work>, turn: Int, since: Int }

// A lane is dropped when its last task leaves.
pub type Line<Work: Owned> {
  pub readonly lanes: List<Lane<Work>>,
  pub readonly next_turn: Int,
  // The turn of each task that came before `indexed_to`, and of some that have left. It's only
  // brought up to date when a task has to be found, so that steps don't pay for it.
  turns: Map<TaskId, Int> = Map(),
  indexed_to: Int = 0,
}
  claim every lane in @lanes {
    every waiter in lane.waiters { waiter.turn >= 0 }
  }
  claim @next_turn >= 0
  claim every lane in @lanes { lane.waiters.size > 0 }
  claim every lane in @lanes { lane.is_in_turn_before(@next_turn) }
  claim every lane in @lanes { lane.is_counted() }
  claim @indexed_to <= @next_turn
  claim every lane in @lanes { lane.is_indexed_in(@turns, @indexed_to) }
  claim every at, lane in @lanes {
    every other in 0..at {
      @lanes[other].urgency != lane.urgency or @lanes[other].kind != lane.kind
    }
  }

pub fn Line.new() -> Line<Work> { Line { lanes: [], next_turn: 0 } }

pub fn Line.task_count(self) -> Int { @lanes.sum(lane => lane.waiters.size) }

// Puts a task behind all the others that are as urgent.
pub fn Line.push(edit self, take task: Task<Work>, frame_number: Int) {
  claim @has_added([old task], old self, frame_number)
  claim every place: Place<Work> {
    if place.turn < old @next_turn { @peers_ahead_of(place) == (old self).peers_ahead_of(place) }
  }

  claim every other: TaskId {
    @copies(other) == (old self).copies(other) + Int(other == old task.id)
  }

  (urgency, is_midway) = (task.urgency, task.is_midway)
  (waiter, kind) = into_waiter(task, turn: @next_turn, since: frame_number)
  @next_turn += 1

  match @lanes.find_where(lane => lane.urgency == urgency and lane.kind == kind) {
    some(at) => {
      @lanes[at].waiters.push_back(waiter)
      @lanes[at].midway_count += Int(is_midway)
    }
    none => {
      @lanes.push(Lane { kind, urgency, waiters: Deque.of([waiter]), midway_count: Int(is_midway) })
    }
  }
}

// Takes the task at the front of a lane. The other lanes' positions may change.
pub fn Line.pop(edit self, at: Int) -> Task<Work> {
  require 0 <= at < @lanes.size

  spec left = old @lanes[at]

  claim identical(result, left.first_place().task)
  claim @has_removed(left.first_place(), old self)
  claim every place: Place<Work> {
    @peers_ahead_of(place)
      == (old self).peers_ahead_of(place)
        - Int(left.urgency == place.task.urgency and left.first_place().turn < place.turn)
  }

  claim every other: TaskId {
    @copies(other) == (old self).copies(other) - Int(other == result.id)
  }

  Place { task, .. } = @remove(at, 0)
  task
}

fn Line.remove(edit self, lane_at: Int, at: Int) -> Place<Work> {
  require 0 <= lane_at < @lanes.size and 0 <= at < @lanes[lane_at].waiters.size

  claim identical(result, (old self).place_at(lane_at, at))
  claim @has_removed(result, old self)
  claim every place: Place<Work> {
    @peers_ahead_of(place)
      == (old self).peers_ahead_of(place)
        - Int(result.task.urgency == place.task.urgency and result.turn < place.turn)
  }

  claim every other: TaskId {
    @copies(other) == (old self).copies(other) - Int(other == result.task.id)
  }

  edit lane = @lanes[lane_at]
  place = lane.remove(at)
  if lane.waiters.is_empty() { _ = @lanes.swap_remove(lane_at) }
  place
}

fn Lane.remove(edit self, at: Int) -> Place<Work> {
  require 0 <= at < @waiters.size

  claim @is_part_of(old self)
  claim identical(@waiters.items(), (old @waiters).items().without(at))
  claim identical(result, @place_of((old @waiters).items()[at]))

  waiter = @waiters.remove(at)
  @midway_count -= Int(waiter.is_midway)
  waiter.into_place(@kind, @urgency)
}

// Moves those of these tasks that are in line, if their loans raise them or let them fall.
pub fn Line.move_borrowers(edit self, take borrowers: Borrowers, frame_number: Int) {
  proved require @is_in_order_at(frame_number) and every id: TaskId { @copies(id) <= 1 }

  claim every id: TaskId { @copies(id) == (old self).copies(id) }
  claim @next_turn >= old @next_turn and @is_in_order_at(frame_number)
  claim if (old borrowers).is_empty() { identical(self, old self) }
  claim every place: Place<Work> {
    if (old self).has(place) { @peers_ahead_of(place) <= (old self).peers_ahead_of(place) }
  }

  // The others keep their places, and a moved task keeps all but its urgency, turn and wait.
  claim every place: Place<Work> {
    if place.turn < old @next_turn {
      @has(place) == ((old self).has(place) and not place.is_moved_by(old borrowers))
    } else if @has(place) {
      place.since == frame_number and any former: Place<Work> {
        (old self).has(former)
          and former.is_moved_by(old borrowers)
          and identical(place.task, former.as_moved_by(old borrowers, frame_number))
      }
    }
  }

  // Only the lanes that some loan can move a task from are searched, and if there are none, the
  // line needn't be indexed.
  is_movable = arrays.map(Urgency.all, from => borrowers.any((_, loan) => loan.can_move(from)))
  if not @lanes.any(lane => is_movable[Int(lane.urgency)]) { return }
  @update_index()
  proof ids_tell_places(self, frame_number)
  proof counted_tasks_have_places(self)

  // Its lane is enough to tell whether a task rises, but not whether it falls.
  borrowers.retain((id, loan) => not loan.is_lessened or @would_fall(id, loan.urgency))
  prove every place: Place<Work> {
    if @has(place) {
      place.is_reached_by(borrowers) == place.is_moved_by(old borrowers)
    }
  }

  moved = @take_out(borrowers, is_movable)
  spec all_moved = moved
  spec before = self
  for at, place in take moved {
    invariant @has_added(
      all_moved[..at].map(each => each.as_moved_by(old borrowers, frame_number)),
      before,
      frame_number,
    )
    invariant every id: TaskId {
      @copies(id) == before.copies(id) + all_moved[..at].count(each => each.task.id == id)
    }

    lent = borrowers[place.task.id].urgency
    @put_back(place, lent, frame_number)
  }
}

fn Line.would_fall(self, id: TaskId, lent: Urgency) -> Bool {
  claim if result {
    any place: Place<Work> {
      @has(place) and place.task.id == id and place.falls_if_lent(lent)
    }
  }

  claim if not result and @indexed_to == @next_turn and @copies(id) > 0 {
    any place: Place<Work> {
      @has(place) and place.task.id == id and not place.falls_if_lent(lent)
    }
  }

  (lane_at, at) = @position_of(id) else return false
  prove @has(@place_at(lane_at, at))
  lane = @lanes[lane_at]
  lane.urgency.is_above(lane.urgency_for(at, lent))
}

// Returns the urgency that the task at this position should have, if it's lent that much.
fn Lane.urgency_for(self, at: Int, lent: Urgency) -> Urgency {
  require 0 <= at < @waiters.size

  urgency = @waiters[at].own_urgency.at_least(lent)
  if @waiters[at].waits_lost >= max_waits_lost { urgency.at_least(@urgency) } else { urgency }
}

// Every move ends here. A task that has been taken out of line goes to the back, with the higher of
// its own urgency and what's lent to it.
fn Line.put_back(edit self, take place: Place<Work>, lent: Urgency, frame_number: Int) {
  var task = take place.task
  task.urgency = task.own_urgency.at_least(lent)
  if place.since < frame_number and task.waits_lost < max_waits_lost { task.waits_lost += 1 }
  @push(task, frame_number)
}

// Sets the own urgency of a task that's in line. If that and what's lent to it now come to another
// urgency than it has, it moves to the back of that one's line.
pub fn Line.set_own_urgency(
  edit self,
  id: TaskId,
  own_urgency: Urgency,
  lent: Urgency,
  frame_number: Int,
) {
  proved require @copies(id) > 0 and every other: TaskId { @copies(other) <= 1 }
  proved require @is_in_order_at(frame_number)

  claim every other: TaskId { @copies(other) == (old self).copies(other) }
  claim @next_turn >= old @next_turn and @is_in_order_at(frame_number)
  claim every place: Place<Work> {
    if place.turn < old @next_turn { @peers_ahead_of(place) <= (old self).peers_ahead_of(place) }
  }

  claim any former: Place<Work> {
    former.task.id == id
      and @has_replaced(
        former,
        former.as_set(own_urgency, lent, old @next_turn, frame_number),
        old self,
      )
  }

  @update_index()
  (lane_at, at) = @position_of(id) else panic("the task is in line")
  spec former = @place_at(lane_at, at)
  prove (old self).has(former) and former.task.id == id
  if @lanes[lane_at].waiters[at].own_urgency == own_urgency { return }
  @set_in_place(lane_at, at, own_urgency)

  if @lanes[lane_at].urgency_for(at, lent) == @lanes[lane_at].urgency { return }
  place = @remove(lane_at, at)
  @put_back(place, lent, frame_number)
}

fn Line.set_in_place(edit self, lane_at: Int, at: Int, own_urgency: Urgency) {
  require 0 <= lane_at < @lanes.size and 0 <= at < @lanes[lane_at].waiters.size

  spec former = (old self).place_at(lane_at, at)

  claim @next_turn == old @next_turn and @lanes.size == old @lanes.size
  claim @lanes[lane_at].waiters.size == (old @lanes)[lane_at].waiters.size
  claim identical(@place_at(lane_at, at), former.with_own(own_urgency))
  claim @has_replaced(former, former.with_own(own_urgency), old self)
  claim every other: TaskId { @copies(other) == (old self).copies(other) }
  claim every place: Place<Work> { @peers_ahead_of(place) == (old self).peers_ahead_of(place) }

  @lanes[lane_at].waiters[at].own_urgency = own_urgency
}

// Returns the position of a task's lane, and its position in that lane.
fn Line.position_of(self, id: TaskId) -> (Int, Int)? {
  claim if result is some((lane_at, at)) {
    0 <= lane_at < @lanes.size
      and 0 <= at < @lanes[lane_at].waiters.size
      and @lanes[lane_at].waiters[at].id == id
  }

  for lane_at, lane in @lanes {
    if lane.position_of(id, @turns) is some(at) { return (lane_at, at) }
  }

  none
}

fn Line.update_index(edit self) {
  proved require every id: TaskId { @copies(id) <= 1 }

  claim identical(self, Line { ..old self, turns: @turns, indexed_to: @next_turn })

  proof ids_tell_turns(self)

  // It starts over once it's mostly of tasks that have left.
  if @turns.size > 2 * @task_count() { (@turns, @indexed_to) = (Map(), 0) }
  for lane_at, lane in @lanes {
    invariant every i, each in @lanes {
      each.is_indexed_in(@turns, if i < lane_at { @next_turn } else { @indexed_to })
    }

    for at in lane.count_before(@indexed_to)..lane.waiters.size {
      invariant every i, each in @lanes {
        each.is_indexed_in(@turns, if i < lane_at { @next_turn } else { @indexed_to })
      }

      invariant every i, waiter in lane.waiters {
        if i < at { @turns.get(waiter.id) == waiter.turn }
      }

      @turns[lane.waiters[at].id] = lane.waiters[at].turn
    }
  }

  @indexed_to = @next_turn
}

// Takes out those of these tasks whose loans can move them, in the order that they stood.
fn Line.take_out(edit self, borrowers: Borrowers, is_movable: [Bool; 3]) -> List<Place<Work>> {
  proved require @indexed_to == @next_turn
  proved require every place: Place<Work> {
    if place.is_reached_by(borrowers) { is_movable[Int(place.task.urgency)] }
  }

  claim @next_turn == old @next_turn
  claim every id: TaskId {
    @copies(id) + result.count(place => place.task.id == id) == (old self).copies(id)
  }

  claim every place: Place<Work> { @peers_ahead_of(place) <= (old self).peers_ahead_of(place) }
  claim every place: Place<Work> {
    @has(place) == ((old self).has(place) and not place.is_reached_by(borrowers))
  }

  claim every place in result { (old self).has(place) and place.is_reached_by(borrowers) }

  claim every j in 0..result.size {
    every i in 0..j { not result[j].is_ahead_of(result[i]) }
  }

  var taken = List<Place<Work>>()
  for at, edit lane in @lanes {
    invariant every i, each in @lanes {
      every place: Place<Work> {
        each.has(place)
          == ((old @lanes)[i].has(place) and not (i < at and place.is_reached_by(borrowers)))
      }
    }

    invariant every place in taken { (old self).has(place) and place.is_reached_by(borrowers) }

    invariant every place: Place<Work> {
      @lanes.sum(each => each.peers_ahead_of(place))
        <= (old @lanes).sum(each => each.peers_ahead_of(place))
    }

    spec before = lane
    prove every place: Place<Work> {
      if before.has(place) {
        (old self).has(place) and place.task.urgency == before.urgency
      }
    }

    if is_movable[Int(lane.urgency)] { taken.append(lane.take_out(borrowers, @turns)) }
  }

  @lanes.retain(lane => not lane.waiters.is_empty())
  taken.sort_by(place => (Int(place.task.urgency), place.turn))
  taken
}

// The same, for one lane. Closing a gap moves the tasks between it and the nearer end, so for many
// tasks far from the ends, one pass over the lane is quicker.
fn Lane.take_out(edit self, borrowers: Borrowers, turns: Map<TaskId, Int>) -> List<Place<Work>> {
  proved require @is_in_turn() and every waiter in @waiters { turns.get(waiter.id) == waiter.turn }

  claim @is_part_of(old self)
  claim every id: TaskId {
    @copies(id) + result.count(place => place.task.id == id) == (old self).copies(id)
  }

  claim every place: Place<Work> {
    @has(place) == ((old self).has(place) and not place.is_reached_by(borrowers))
  }

  claim every place in result { (old self).has(place) and place.is_reached_by(borrowers) }

  urgency = @urgency
  positions = borrowers.filter_map((id, loan) => {
    if loan.can_move(urgency) { @position_of(id, turns) } else { none }
  })

  if positions.is_empty() { return [] }
  if positions.sum(at => min(at, @waiters.size - at)) > moves_per_pass * @waiters.size {
    var extracted = List<Place<Work>>()
    waiters =
      @extract_where(waiter => borrowers.get(waiter.id) is some(loan) and loan.can_move(urgency))
    spec all = waiters
    for at, waiter in take waiters {
      invariant identical(extracted, all[..at].map(each => @place_of(each)))

      extracted.push(waiter.into_place(@kind, @urgency))
    }

    return extracted
  }

  var taken = List<Place<Work>>()
  for id, loan in borrowers {
    invariant @is_part_of(old self) and @is_in_turn()
    invariant every other: TaskId {
      @copies(other) + taken.count(place => place.task.id == other) == (old self).copies(other)
    }

    invariant every place: Place<Work> {
      @has(place)
        == ((old self).has(place)
          and (not place.is_reached_by(borrowers) or _rest.has(place.task.id)))
    }

    invariant every place in taken { (old self).has(place) and place.is_reached_by(borrowers) }

    if loan.can_move(urgency) and @position_of(id, turns) is some(at) { taken.push(@remove(at)) }
  }

  taken
}

fn Lane.position_of(self, id: TaskId, turns: Map<TaskId, Int>) -> Int? {
  claim if result is some(at) { 0 <= at < @waiters.size and @waiters[at].id == id }
  claim every at, waiter in @waiters {
    if @is_in_turn() and waiter.id == id and turns.get(id) == waiter.turn { result == at }
  }

  at = @count_before(try turns.get(id))
  if @waiters.get(at)?.id == id { at } else { none }
}

// Drops the tasks that match, and returns their ids.
pub fn Line.remove_where(edit self, matches: pure fn(TaskId, Work) -> Bool) -> List<TaskId> {
  claim every id: TaskId {
    @copies(id) + result.count(each => each == id) == (old self).copies(id)
  }

  claim @next_turn == old @next_turn
  claim every place: Place<Work> { @peers_ahead_of(place) <= (old self).peers_ahead_of(place) }
  claim every place: Place<Work> {
    @has(place) == ((old self).has(place) and not matches(place.task.id, place.task.work))
  }

  var removed = List<TaskId>()
  for edit lane in @lanes { removed.append(lane.remove_where(matches)) }
  @lanes.retain(lane => not lane.waiters.is_empty())
  removed
}

fn Lane.remove_where(edit self, matches: pure fn(TaskId, Work) -> Bool) -> List<TaskId> {
  claim @is_part_of(old self)
  claim every id: TaskId {
    @copies(id) + result.count(each => each == id) == (old self).copies(id)
  }

  claim every place: Place<Work> {
    @has(place) == ((old self).has(place) and not matches(place.task.id, place.task.work))
  }

  removed = @extract_where(waiter => matches(waiter.id, waiter.work))

  removed.map(waiter => waiter.id)
}

// Takes out the tasks that match, in one pass.
fn Lane.extract_where(edit self, matches: pure fn(Waiter<Work>) -> Bool) -> List<Waiter<Work>> {
  spec all = (old @waiters).items()

  claim @is_part_of(old self)
  claim identical(@waiters.items(), all.filter(waiter => not matches(waiter)))
  claim identical(result, all.filter(waiter => matches(waiter)))
  claim every id: TaskId {
    @copies(id) + result.count(waiter => waiter.id == id) == (old self).copies(id)
  }

  var taken = List<Waiter<Work>>()
  for at in 0..@waiters.size {
    invariant identical(@waiters.items(), all[at..] + all[..at].filter(each => not matches(each)))
    invariant identical(taken, all[..at].filter(each => matches(each)))
    invariant every id: TaskId {
      @copies(id) + taken.count(each => each.id == id) == (old self).copies(id)
    }

    invariant @waiters.items().count(each => each.is_midway) + taken.count(each => each.is_midway)
      == all.count(each => each.is_midway)

    waiter = @waiters.pop_front() else panic("there's a task for each pass")
    if matches(waiter) { taken.push(waiter) } else { @waiters.push_back(waiter) }
  }

  @midway_count -= taken.count(waiter => waiter.is_midway)
  proof filtering_keeps_the_rest(old self, self, each => not matches(each))
  taken
}

// Returns the position of the lane whose front task is first in line, among those that qualify.
pub fn Line.first_where(self, qualifies: fn(Int, Lane<Work>) -> Bool) -> Int? {
  claim if result is some(at) { 0 <= at < @lanes.size and qualifies(at, @lanes[at]) }
  claim every other_at, other in @lanes {
    if qualifies(other_at, other) { result is some(at) and not other.is_ahead_of(@lanes[at]) }
  }

  var first: Int? = none
  for at, lane in @lanes {
    // No lane so far that qualifies is ahead of the one that's been picked.
    invariant every i in 0..at {
      if qualifies(i, @lanes[i]) {
        first is some(best) and not @lanes[i].is_ahead_of(@lanes[best])
      }
    }

    if first is some(best) and not lane.is_ahead_of(@lanes[best]) { continue }
    if qualifies(at, lane) { first = at }
  }

  first
}

pub fn Lane.front(self) -> read Waiter<Work> { @waiters[0] }

pub fn Lane.is_ahead_of(self, other: Lane<Work>) -> Bool {
  if @urgency != other.urgency { return Int(@urgency) < Int(other.urgency) }
  @front().turn < other.front().turn
}

// Returns how many of this lane's tasks are ahead of the front task of another.
pub fn Lane.count_ahead_of(self, other: Lane<Work>) -> Int {
  claim if @is_in_turn() and other.waiters.size > 0 {
    result == @tasks_ahead_of(other.first_place())
  }

  if not @is_ahead_of(other) { return 0 }
  if @urgency != other.urgency { return @waiters.size }
  @count_before(other.front().turn)
}

// Returns how many of this lane's tasks have earlier turns.
fn Lane.count_before(self, turn: Int) -> Int {
  claim 0 <= result <= @waiters.size
  claim if @is_in_turn() {
    every at, waiter in @waiters { (waiter.turn < turn) == (at < result) }
  }

  // A lane is in order of turns, so this is a binary search.
  var low = 0, high = @waiters.size
  while low < high {
    invariant if @is_in_turn() {
      every at, waiter in @waiters {
        if waiter.turn < turn { at < high } else { at >= low }
      }
    }

    middle = low + (high - low) / 2
    if @waiters[middle].turn < turn { low = middle + 1 } else { high = middle }
  }

  low
}

pub spec fn Line.has(self, place: Place<Work>) -> Bool {
  opaque

  claim if result { place.turn < @next_turn }

  any lane in @lanes { lane.has(place) }
}

spec fn Lane.has(self, place: Place<Work>) -> Bool {
  any waiter in @waiters { identical(place, @place_of(waiter)) }
}

pub spec fn Lane.first_place(self) -> Place<Work> {
  require @waiters.size > 0

  @place_of(@waiters.items()[0])
}

spec fn Lane.place_of(self, waiter: Waiter<Work>) -> Place<Work> {
  Waiter { id, turn, since, own_urgency, last_step, is_midway, waits_lost, work } = waiter
  task = Task {
    id,
    kind: @kind,
    urgency: @urgency,
    own_urgency,
    last_step,
    is_midway,
    waits_lost,
    work,
  }

  Place { task, turn, since }
}

spec fn Line.place_at(self, lane_at: Int, at: Int) -> Place<Work> {
  require 0 <= lane_at < @lanes.size and 0 <= at < @lanes[lane_at].waiters.size

  @lanes[lane_at].place_of(@lanes[lane_at].waiters.items()[at])
}

pub spec fn Place.with_own(self, own_urgency: Urgency) -> Place<Work> {
  Place { ..self, task: Task { ..@task, own_urgency } }
}

// This task as it goes to the back of another urgency's line.
pub spec fn Place.as_moved(self, urgency: Urgency, frame_number: Int) -> Task<Work> {
  if @since >= frame_number or @task.waits_lost >= 100 { return Task { ..@task, urgency } }
  Task { ..@task, urgency, waits_lost: @task.waits_lost + 1 }
}

// Where this task is once its own urgency has been set, if it's lent that much.
pub spec fn Place.as_set(
  self,
  own_urgency: Urgency,
  lent: Urgency,
  next_turn: Int,
  frame_number: Int,
) -> Place<Work> {
  if own_urgency == @task.own_urgency { return self }
  urgency = if Int(lent) < Int(own_urgency) { lent } else { own_urgency }
  is_kept_up = @task.waits_lost >= 100 and Int(urgency) > Int(@task.urgency)
  if urgency == @task.urgency or is_kept_up { return @with_own(own_urgency) }
  task = @with_own(own_urgency).as_moved(urgency, frame_number)
  Place { task, turn: next_turn, since: frame_number }
}

// The most times that this task's wait can start again before its next step. Once it can't be moved
// down, it can only be raised twice.
pub spec fn Place.restarts_left(self) -> Int {
  if @task.waits_lost < 100 { 102 - Int(@task.waits_lost) } else { Int(@task.urgency) }
}

pub spec fn Place.is_ahead_of(self, other: Place<Work>) -> Bool {
  if @task.urgency == other.task.urgency { return @turn < other.turn }
  @task.urgency == :high or other.task.urgency == :low
}

// Whether this task has a loan that points away from its urgency.
spec fn Place.is_reached_by(self, borrowers: Borrowers) -> Bool {
  borrowers.get(@task.id) is some(loan) and loan.can_move(@task.urgency)
}

pub spec fn Place.falls_if_lent(self, lent: Urgency) -> Bool {
  @task.urgency.is_above(@task.own_urgency)
    and @task.urgency.is_above(lent)
    and @task.waits_lost < 100
}

pub spec fn Place.is_moved_by(self, borrowers: Borrowers) -> Bool {
  loan = borrowers.get(@task.id) else return false
  if loan.is_lessened { @falls_if_lent(loan.urgency) } else { loan.urgency.is_above(@task.urgency) }
}

pub spec fn Place.as_moved_by(self, borrowers: Borrowers, frame_number: Int) -> Task<Work> {
  @as_moved(@task.own_urgency.at_least(borrowers.get(@task.id)?.urgency else :low), frame_number)
}

// Whether this line is `before` with these tasks behind it, in order, and waiting since this frame.
pub spec fn Line.has_added(
  self,
  tasks: [Task<Work>],
  before: Line<Work>,
  frame_number: Int,
) -> Bool {
  @next_turn == before.next_turn + tasks.size and every place: Place<Work> {
    @has(place)
      == if tasks.get(place.turn - before.next_turn) is some(task) {
        identical(place.task, task) and place.since == frame_number
      } else {
        before.has(place)
      }
  }
}

// Whether this line is `before` without one of its places.
pub spec fn Line.has_removed(self, removed: Place<Work>, before: Line<Work>) -> Bool {
  @next_turn == before.next_turn and before.has(removed) and every place: Place<Work> {
    @has(place) == (before.has(place) and not identical(place, removed))
  }
}

// Whether this line is `before` with another place for one of its own.
pub spec fn Line.has_replaced(
  self,
  former: Place<Work>,
  latter: Place<Work>,
  before: Line<Work>,
) -> Bool {
  before.has(former) and every place: Place<Work> {
    @has(place)
      == (identical(place, latter) or (before.has(place) and not identical(place, former)))
  }
}

// Whether no two tasks share a turn, an earlier turn never has a shorter wait, and no wait starts
// after this frame.
pub spec fn Line.is_in_order_at(self, frame_number: Int) -> Bool {
  every place: Place<Work> {
    if @has(place) {
      place.since <= frame_number and every other: Place<Work> {
        if @has(other) and other.turn <= place.turn {
          other.since <= place.since and (other.turn < place.turn or identical(other, place))
        }
      }
    }
  }
}

// How many equally urgent tasks have earlier turns.
pub spec fn Line.peers_ahead_of(self, place: Place<Work>) -> Int {
  opaque

  claim result >= 0

  @lanes.sum(lane => lane.peers_ahead_of(place))
}

spec fn Lane.peers_ahead_of(self, place: Place<Work>) -> Int {
  if @urgency != place.task.urgency { return 0 }
  @waiters.items().count(waiter => waiter.turn < place.turn)
}

// How many times a task is in line.
pub spec fn Line.copies(self, id: TaskId) -> Int {
  claim result >= 0

  @lanes.sum(lane => lane.copies(id))
}

spec fn Lane.copies(self, id: TaskId) -> Int { @waiters.items().count(waiter => waiter.id == id) }

pub spec fn Lane.tasks_ahead_of(self, place: Place<Work>) -> Int {
  @waiters.items().count(waiter => @place_of(waiter).is_ahead_of(place))
}

// Whether this lane is `before` with none or some of its tasks taken out.
spec fn Lane.is_part_of(self, before: Lane<Work>) -> Bool {
  @kind == before.kind
    and @urgency == before.urgency
    and (if before.is_counted() { @is_counted() } else { true })
    and (if before.is_in_turn() { @is_in_turn() } else { true })
    and (every waiter in @waiters {
      any other in before.waiters { identical(other, waiter) }
    })
    and every place: Place<Work> { @peers_ahead_of(place) <= before.peers_ahead_of(place) }
}

spec fn Lane.is_indexed_in(self, turns: Map<TaskId, Int>, indexed_to: Int) -> Bool {
  every waiter in @waiters {
    if waiter.turn < indexed_to { turns.get(waiter.id) == waiter.turn }
  }
}

spec fn Lane.is_counted(self) -> Bool {
  @midway_count == @waiters.items().count(waiter => waiter.is_midway)
}

spec fn Lane.is_in_turn(self) -> Bool {
  spec waiters = @waiters.items()
  every i in 0..waiters.size {
    every j in 0..i { waiters[j].turn < waiters[i].turn }
  }
}

spec fn Lane.is_in_turn_before(self, next_turn: Int) -> Bool {
  @is_in_turn() and every waiter in @waiters { waiter.turn < next_turn }
}

// Ties the claims that count ids to those about places.
pub proof fn counted_tasks_have_places<Work: Owned>(line: Line<Work>) {
  claim every place: Place<Work> {
    if line.has(place) { line.copies(place.task.id) > 0 }
  }

  claim every id: TaskId {
    if line.copies(id) > 0 {
      any place: Place<Work> { line.has(place) and place.task.id == id }
    }
  }

  prove every lane in line.lanes {
    every waiter in lane.waiters { line.has(lane.place_of(waiter)) }
  }
}

proof fn filtering_keeps_the_rest<Work: Owned>(
  before: Lane<Work>,
  lane: Lane<Work>,
  keeps: fn(Waiter<Work>) -> Bool,
) {
  require lane.kind == before.kind and lane.urgency == before.urgency
  require identical(lane.waiters.items(), before.waiters.items().filter(keeps))
  require if before.is_counted() { lane.is_counted() }

  claim lane.is_part_of(before)
}

// If no task is in line twice, each id has just one turn.
proof fn ids_tell_turns<Work: Owned>(line: Line<Work>) {
  require every id: TaskId { line.copies(id) <= 1 }

  claim every lane in line.lanes {
    every other_lane in line.lanes {
      every waiter in lane.waiters {
        every other in other_lane.waiters {
          if waiter.id == other.id { waiter.turn == other.turn }
        }
      }
    }
  }

  prove every i, lane in line.lanes {
    every j, other_lane in line.lanes {
      every id: TaskId {
        if i != j { lane.copies(id) + other_lane.copies(id) <= line.copies(id) }
      }
    }
  }

  prove every lane in line.lanes {
    every id: TaskId { lane.copies(id) <= 1 }
  }

  prove every lane in line.lanes {
    every waiter in lane.waiters { lane.copies(waiter.id) > 0 }
  }
}

// Ties each lane's count of midway tasks to the claims about places.
pub proof fn midway_tasks_are_counted<Work: Owned>(line: Line<Work>) {
  claim every lane in line.lanes {
    if lane.midway_count > 0 {
      any place: Place<Work> { line.has(place) and place.task.is_midway and lane.has(place) }
    }
  }

  prove every lane in line.lanes {
    every waiter in lane.waiters { line.has(lane.place_of(waiter)) }
  }
}

// This is why a choice need only look at the front of each lane.
pub proof fn fronts_stand_for_all<Work: Owned>(line: Line<Work>) {
  claim every lane in line.lanes { line.has(lane.first_place()) }
  claim every place: Place<Work> {
    if line.has(place) {
      any lane in line.lanes {
        lane.kind == place.task.kind
          and lane.urgency == place.task.urgency
          and lane.first_place().turn <= place.turn
      }
    }
  }
}

// If no task is in line twice, each id has just one place.
pub proof fn ids_tell_places<Work: Owned>(line: Line<Work>, frame_number: Int) {
  require line.is_in_order_at(frame_number) and every id: TaskId { line.copies(id) <= 1 }

  claim every place: Place<Work> {
    every other: Place<Work> {
      if line.has(place) and line.has(other) and place.task.id == other.task.id {
        identical(place, other)
      }
    }
  }

  ids_tell_turns(line)
}

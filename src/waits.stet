// The tasks that are blocked, what they wait for, and the urgency that they lend to it.
//
// A chain can be as long as the queue, so nothing here recurses.

import ./groups { Groups }
import ./loans { Borrowers, Loan }
import ./task { Task, TaskId, Urgency }

// It can't run in a frame whose number is below `first_frame`.
pub data Blocked<Work: Owned> { task: Task<Work>, first_frame: Int }

// Each wait is kept under both of its tasks, until one of them leaves the queue.
pub type Waits<Work: Owned> {
  blocked: Map<TaskId, Blocked<Work>>,
  awaited: Groups<TaskId>,
  // A task's waiters are grouped by their urgency, so the highest is known without a search.
  waiters: Groups<(TaskId, Urgency)>,
}
  claim every id, blocked in @blocked { blocked.task.id == id and blocked.task.last_step is none }
  // A task only waits for earlier ones, so no waits go round in a circle.
  claim every waiter: TaskId {
    every other: TaskId {
      if @waits_for(waiter, other) { @is_blocked(waiter) and Int(other) < Int(waiter) }
    }
  }
  claim @is_filed()

pub fn Waits.new() -> Waits<Work> {
  claim result.task_count() == 0 and result.is_settled()

  Waits { blocked: Map(), awaited: Groups.new(), waiters: Groups.new() }
}

pub fn Waits.task_count(self) -> Int { @blocked.size }

pub fn Waits.is_blocked(self, id: TaskId) -> Bool { @blocked.has(id) }

pub fn Waits.ids_where(self, matches: pure fn(TaskId, Work) -> Bool) -> List<TaskId> {
  claim every id: TaskId {
    result.has(id) == (@as_added(id) is some(blocked) and matches(id, blocked.task.work))
  }

  @blocked.filter_map((id, blocked) => if matches(id, blocked.task.work) { id } else { none })
}

// Returns the highest urgency of the tasks that wait for this one, or `:low` if none does.
pub fn Waits.lent_to(self, id: TaskId) -> Urgency {
  claim every waiter: TaskId {
    if @waits_for(waiter, id) {
      @urgency_of(waiter) is some(urgency) and not urgency.is_above(result)
    }
  }

  claim result == :low
    or any waiter: TaskId { @waits_for(waiter, id) and @urgency_of(waiter) == result }

  if @waiters.has_any((id, :high)) { return :high }
  if @waiters.has_any((id, :normal)) { :normal } else { :low }
}

// Returns the urgency with which a task would join the line now.
pub fn Waits.urgency_for(self, task: Task<Work>) -> Urgency {
  task.own_urgency.at_least(@lent_to(task.id))
}

// Blocks a new task until these unfinished ones are done, and lends its urgency down their chains.
// Returns the tasks at the ends that it reached, which aren't blocked, for the caller to move.
pub fn Waits.block(edit self, take blocked: Blocked<Work>, awaited: [TaskId]) -> Borrowers {
  spec added = (old blocked).task

  proved require @is_settled() and not @is_blocked(blocked.task.id)
  proved require every waiter: TaskId { not @waits_for(waiter, blocked.task.id) }
  proved require blocked.task.last_step is none and blocked.task.urgency == blocked.task.own_urgency
  proved require awaited.size > 0 and every other in awaited { Int(other) < Int(blocked.task.id) }

  claim @is_settled()
  claim every id: TaskId {
    identical(
      @as_added(id),
      if id == added.id { some(old blocked) } else { (old self).as_added(id) },
    )
  }

  claim every waiter: TaskId {
    every other: TaskId {
      @waits_for(waiter, other)
        == ((old self).waits_for(waiter, other) or (waiter == added.id and awaited.has(other)))
    }
  }

  claim @has_lent_more(result, added.urgency, old self)

  id = blocked.task.id
  urgency = blocked.task.urgency
  _ = @blocked.put(id, blocked)
  for at, other in awaited {
    invariant every waiter: TaskId {
      every each: TaskId {
        @waits_for(waiter, each)
          == ((old self).waits_for(waiter, each) or (waiter == id and awaited[..at].has(each)))
      }
    }

    invariant every each: TaskId {
      @lent_to(each)
        == (old self).lent_to(each).at_least(if awaited[..at].has(each) { urgency } else { :low })
    }

    @link(id, other)
  }

  @lend(awaited, urgency)
}

// Passes an urgency that has just been lent to these tasks on to all that they wait for. Returns
// the tasks that it reached that aren't blocked.
fn Waits.lend(edit self, take pending: List<TaskId>, urgency: Urgency) -> Borrowers {
  proved require @is_lending(pending, urgency)

  claim @has_the_waits_of(old self)
  claim @is_lending([], urgency)
  claim every id in old pending { @is_blocked(id) or result.has(id) }
  claim @has_lent_more(result, urgency, old self)

  var reached: Borrowers = Map()
  while pending.pop() is some(id) {
    invariant @has_the_waits_of(old self) and @is_lending(pending, urgency)
    invariant every _, loan in reached { loan == Loan { urgency } }
    invariant every each in old pending {
      @is_blocked(each) or reached.has(each) or pending.has(each)
    }

    invariant every each: TaskId {
      if not @is_blocked(each) {
        @lent_to(each) == (old self).lent_to(each)
          .at_least(if reached.has(each) or pending.has(each) { urgency } else { :low })
      }
    }

    if not @is_blocked(id) {
      reached[id] = Loan { urgency }
    } else if urgency.is_above(@blocked[id].task.urgency) {
      @refile(id, urgency)
      pending.append(@awaited.members(id))
    }
  }

  reached
}

// Sets a blocked task's own urgency, and passes the change down its chains. Returns the tasks at
// the ends that it reached, for the caller to move.
pub fn Waits.set_own_urgency(edit self, id: TaskId, own_urgency: Urgency) -> Borrowers {
  proved require @is_settled() and @is_blocked(id)

  claim @is_settled() and @has_set_own_urgency(id, own_urgency, old self)
  claim every waiter: TaskId {
    every other: TaskId {
      @waits_for(waiter, other) == (old self).waits_for(waiter, other)
    }
  }

  claim if (old self).as_added(id)?.task.own_urgency == own_urgency {
    identical(self, old self) and result.is_empty()
  }

  claim if (old self).urgency_of(id) is some(former) and own_urgency.is_above(former) {
    @has_lent_more(result, own_urgency, old self)
  } else {
    @has_lent_less(result, old self)
  }

  if @blocked[id].task.own_urgency == own_urgency { return Map() }
  @blocked[id].task.own_urgency = own_urgency
  prove every other: TaskId { @lent_to(other) == (old self).lent_to(other) }
  if not own_urgency.is_above(@blocked[id].task.urgency) { return @fall_back([id]) }

  @refile(id, own_urgency)
  @lend(@awaited.members(id), own_urgency)
}

// Ends the waits for a task that's done, and returns the tasks that this frees, oldest first.
pub fn Waits.finish(edit self, done: TaskId) -> List<Blocked<Work>> {
  proved require @is_settled() and not @is_blocked(done)

  claim @is_settled()
  claim every waiter: TaskId {
    every other: TaskId {
      @waits_for(waiter, other) == ((old self).waits_for(waiter, other) and other != done)
    }
  }

  claim every id: TaskId { id == done or @lent_to(id) == (old self).lent_to(id) }
  claim @has_freed(result, old self)
  claim is_oldest_first(result)

  var freed = List<Blocked<Work>>()
  if @blocked.is_empty() { return freed }  // Most queues have no waits, and shouldn't pay for them.
  waiters = @waiters_of(done).sorted()
  for at, id in waiters {
    invariant every waiter: TaskId {
      every other: TaskId {
        @waits_for(waiter, other)
          == ((old self).waits_for(waiter, other)
            and not (other == done and waiters[..at].has(waiter)))
      }
    }

    invariant every each: TaskId { each == done or @lent_to(each) == (old self).lent_to(each) }
    invariant @is_filed() and @is_settled() and @has_freed(freed, old self)
    invariant every each in freed {
      every later in waiters[at..] { Int(each.task.id) <= Int(later) }
    }

    invariant is_oldest_first(freed)

    @unlink(id, done)
    if not @awaited.has_any(id) { freed.push(@take_out(id)) }
  }

  freed
}

// Returns the tasks that wait for any of these, directly or through others.
pub fn Waits.all_waiting_for(self, ids: [TaskId]) -> List<TaskId> {
  claim every waiter: TaskId {
    result.has(waiter) == any other: TaskId {
      @waits_for(waiter, other) and (ids.has(other) or result.has(other))
    }
  }

  var found = Set<TaskId>(), pending = copy ids
  while pending.pop() is some(id) {
    invariant every each in pending { ids.has(each) or found.has(each) }
    invariant every waiter in found {
      any other: TaskId {
        @waits_for(waiter, other) and (ids.has(other) or found.has(other))
      }
    }

    invariant every waiter: TaskId {
      every other: TaskId {
        if @waits_for(waiter, other) and (ids.has(other) or found.has(other)) {
          found.has(waiter) or pending.has(other)
        }
      }
    }

    waiters = @waiters_of(id)
    spec found_before = found
    spec pending_before = pending
    for at, waiter in waiters {
      invariant every each: TaskId {
        found.has(each) == (found_before.has(each) or waiters[..at].has(each))
      }

      invariant every each: TaskId {
        pending.has(each)
          == (pending_before.has(each) or (found.has(each) and not found_before.has(each)))
      }

      if found.add(waiter) { pending.push(waiter) }
    }
  }

  found.into_list()
}

// Drops those of these tasks that are blocked, and takes back what they lent.
pub fn Waits.remove(edit self, ids: [TaskId]) {
  proved require @is_settled()

  claim @is_settled()
  claim every id: TaskId {
    identical(@as_added(id), if ids.has(id) { none } else { (old self).as_added(id) })
  }

  claim every waiter: TaskId {
    every other: TaskId {
      @waits_for(waiter, other) == ((old self).waits_for(waiter, other) and not ids.has(waiter))
    }
  }

  claim every id: TaskId { not @lent_to(id).is_above((old self).lent_to(id)) }

  var borrowers = List<TaskId>()
  for at, id in ids {
    invariant @is_falling_back(borrowers)
    invariant every each: TaskId {
      identical(@as_added(each), if ids[..at].has(each) { none } else { (old self).as_added(each) })
    }

    invariant every waiter: TaskId {
      every other: TaskId {
        @waits_for(waiter, other)
          == ((old self).waits_for(waiter, other) and not ids[..at].has(waiter))
      }
    }

    if not @is_blocked(id) { continue }
    borrowers.append(@awaited.members(id))
    _ = @take_out(id)
  }

  _ = @fall_back(borrowers)
}

// Lowers those of these tasks that are more urgent than they should be, and then those that they
// lent to. An urgency can only fall twice, so this follows no wait more than twice. Returns what's
// still lent to each task that isn't blocked and is now lent less.
fn Waits.fall_back(edit self, take pending: List<TaskId>) -> Borrowers {
  proved require @is_falling_back(pending)

  claim @is_settled() and @has_the_waits_of(old self)
  claim @has_lent_less(result, old self)

  var still_lent: Borrowers = Map()
  while pending.pop() is some(id) {
    invariant @is_falling_back(pending) and @has_the_waits_of(old self)
    invariant @has_lent_less(still_lent, old self)

    blocked = @blocked.get(id) else continue
    former = blocked.task.urgency
    urgency = @urgency_for(blocked.task)
    if urgency == former { continue }
    spec before = self
    @refile(id, urgency)
    prove every each: TaskId {
      (@lent_to(each) != before.lent_to(each))
        == (@waits_for(id, each) and former.is_above(@lent_to(each)))
    }

    awaited = @awaited.members(id)
    spec lent_before = still_lent
    for at, other in awaited {
      invariant every each: TaskId {
        still_lent.get(each)
          == if awaited[..at].has(each)
              and not @is_blocked(each)
              and former.is_above(@lent_to(each)) {
                some(Loan { urgency: @lent_to(each), is_lessened: true })
              } else {
                lent_before.get(each)
              }
      }

      if @is_blocked(other) { continue }
      lent = @lent_to(other)
      if former.is_above(lent) {
        still_lent[other] = Loan { urgency: lent, is_lessened: true }
      }
    }

    pending.append(awaited)
  }

  still_lent
}

// Sets the urgency that a blocked task has with what's lent to it, and files its waits under that.
// Its own urgency stays as it was.
fn Waits.refile(edit self, id: TaskId, urgency: Urgency) {
  proved require @is_blocked(id)

  claim @has_the_waits_of(old self)
  claim every other: TaskId {
    @urgency_of(other) == if other == id { some(urgency) } else { (old self).urgency_of(other) }
  }

  claim every other: TaskId {
    if not @waits_for(id, other) {
      @lent_to(other) == (old self).lent_to(other)
    } else if urgency.is_above((old @blocked)[id].task.urgency) {
      @lent_to(other) == (old self).lent_to(other).at_least(urgency)
    } else {
      not @lent_to(other).is_above((old self).lent_to(other))
    }
  }

  former = replace(edit @blocked[id].task.urgency, urgency)
  awaited = @awaited.members(id)
  for at, other in awaited {
    invariant every key: (TaskId, Urgency) {
      every waiter: TaskId {
        @waiters.has(key, waiter)
          == if waiter == id and awaited[..at].has(key.0) {
            key.1 == urgency
          } else {
            (old @waiters).has(key, waiter)
          }
      }
    }

    @waiters.remove((other, former), id)
    @waiters.add((other, urgency), id)
  }
}

// Takes out a blocked task, and ends any waits that it still has.
fn Waits.take_out(edit self, id: TaskId) -> Blocked<Work> {
  claim identical(some(result), (old self).get(id))
  claim every other: TaskId {
    identical(@get(other), if other == id { none } else { (old self).get(other) })
  }

  claim every waiter: TaskId {
    every other: TaskId {
      @waits_for(waiter, other) == ((old self).waits_for(waiter, other) and waiter != id)
    }
  }

  claim every other: TaskId {
    @has_lost_a_lender(other, (old self).waits_for(id, other), old self)
  }

  awaited = @awaited.members(id)
  for at, other in awaited {
    invariant identical(@blocked, old @blocked) and @is_filed()
    invariant every waiter: TaskId {
      every each: TaskId {
        @waits_for(waiter, each)
          == ((old self).waits_for(waiter, each) and not (waiter == id and awaited[..at].has(each)))
      }
    }

    invariant every each: TaskId {
      @has_lost_a_lender(each, (old self).waits_for(id, each), old self)
    }

    @unlink(id, other)
  }

  @blocked.swap_remove(id) else panic("a task that waits is blocked")
}

fn Waits.waiters_of(self, id: TaskId) -> List<TaskId> {
  claim every waiter: TaskId { result.has(waiter) == @waits_for(waiter, id) }

  @waiters.members((id, :high)) + @waiters.members((id, :normal)) + @waiters.members((id, :low))
}

fn Waits.link(edit self, waiter: TaskId, other: TaskId) {
  proved require @is_blocked(waiter) and Int(other) < Int(waiter)

  claim identical(@blocked, old @blocked)
  claim every from: TaskId {
    every to: TaskId {
      @waits_for(from, to) == ((old self).waits_for(from, to) or (from == waiter and to == other))
    }
  }

  claim every id: TaskId {
    @lent_to(id) == (old self).lent_to(id)
      .at_least(if id == other { @blocked[waiter].task.urgency } else { :low })
  }

  @awaited.add(waiter, other)
  @waiters.add((other, @blocked[waiter].task.urgency), waiter)
}

fn Waits.unlink(edit self, waiter: TaskId, other: TaskId) {
  claim identical(@blocked, old @blocked)
  claim every from: TaskId {
    every to: TaskId {
      @waits_for(from, to)
        == ((old self).waits_for(from, to) and not (from == waiter and to == other))
    }
  }

  claim every id: TaskId { @has_lost_a_lender(id, id == other, old self) }

  @awaited.remove(waiter, other)
  @waiters.remove((other, @blocked[waiter].task.urgency), waiter)
}

// Whether `waiter` named `other`, and is still waiting for it.
pub spec fn Waits.waits_for(self, waiter: TaskId, other: TaskId) -> Bool {
  @awaited.has(waiter, other)
}

spec fn Waits.get(self, id: TaskId) -> Blocked<Work>? { @blocked.get(id) }

// A blocked task's urgency, with what's lent to it.
pub spec fn Waits.urgency_of(self, id: TaskId) -> Urgency? { @blocked.get(id)?.task.urgency }

// A blocked task, without what's lent to it.
pub spec fn Waits.as_added(self, id: TaskId) -> Blocked<Work>? {
  claim (result is not none) == @is_blocked(id)

  (try @get(id)).as_added()
}

pub spec fn Blocked.as_added(self) -> Blocked<Work> {
  Blocked { ..self, task: Task { ..@task, urgency: @task.own_urgency } }
}

// This task as it would join the line now.
pub spec fn Waits.as_joining(self, task: Task<Work>) -> Task<Work> {
  Task { ..task, urgency: @urgency_for(task) }
}

// Whether each blocked task waits for something, and has the urgency that it would join the line
// with.
pub spec fn Waits.is_settled(self) -> Bool {
  opaque

  every id: TaskId {
    if @get(id) is some(blocked) {
      @has_a_wait(id) and blocked.task.urgency == @urgency_for(blocked.task)
    }
  }
}

spec fn Waits.has_a_wait(self, id: TaskId) -> Bool {
  any other: TaskId { @waits_for(id, other) }
}

// The same, except that these tasks have been lent this urgency, and may not have taken it yet.
spec fn Waits.is_lending(self, pending: [TaskId], urgency: Urgency) -> Bool {
  (every id in pending { not urgency.is_above(@lent_to(id)) }) and every id: TaskId {
    if @get(id) is some(blocked) {
      @has_a_wait(id)
        and @urgency_for(blocked.task)
          == blocked.task.urgency.at_least(if pending.has(id) { urgency } else { :low })
    }
  }
}

// The same, except that these tasks may be more urgent than they should.
spec fn Waits.is_falling_back(self, pending: [TaskId]) -> Bool {
  every id: TaskId {
    if @get(id) is some(blocked) {
      @has_a_wait(id)
        and (blocked.task.urgency == @urgency_for(blocked.task)
          or (pending.has(id) and blocked.task.urgency.is_above(@urgency_for(blocked.task))))
    }
  }
}

// Whether each wait is kept under the awaited task too, and with the waiter's urgency.
spec fn Waits.is_filed(self) -> Bool {
  opaque

  every key: (TaskId, Urgency) {
    every waiter: TaskId {
      @waiters.has(key, waiter) == (@waits_for(waiter, key.0) and @urgency_of(waiter) == key.1)
    }
  }
}

// Whether only urgencies have changed.
spec fn Waits.has_the_waits_of(self, before: Waits<Work>) -> Bool {
  identical(@awaited, before.awaited)
    and every id: TaskId { identical(@as_added(id), before.as_added(id)) }
}

// Whether this task has that own urgency if it's blocked, and all else is as it was added.
pub spec fn Waits.has_set_own_urgency(
  self,
  id: TaskId,
  own_urgency: Urgency,
  before: Waits<Work>,
) -> Bool {
  every other: TaskId {
    if other == id and before.as_added(other) is some(blocked) {
      task = Task { ..blocked.task, urgency: own_urgency, own_urgency }
      identical(@as_added(other), some(Blocked { ..blocked, task }))
    } else {
      identical(@as_added(other), before.as_added(other))
    }
  }
}

// Whether just these, of the tasks that aren't blocked, are now lent this urgency too.
pub spec fn Waits.has_lent_more(
  self,
  borrowers: Borrowers,
  urgency: Urgency,
  before: Waits<Work>,
) -> Bool {
  every id: TaskId {
    (borrowers.get(id) is none or borrowers.get(id) == Loan { urgency })
      and if not @is_blocked(id) {
        @lent_to(id) == before.lent_to(id).at_least(if borrowers.has(id) { urgency } else { :low })
      }
  }
}

// Whether no task is lent more, and just these, of those that aren't blocked, are lent less.
pub spec fn Waits.has_lent_less(self, borrowers: Borrowers, before: Waits<Work>) -> Bool {
  every id: TaskId {
    not @lent_to(id).is_above(before.lent_to(id))
      and borrowers.get(id)
        == if @lent_to(id) != before.lent_to(id) and not @is_blocked(id) {
          some(Loan { urgency: @lent_to(id), is_lessened: true })
        } else {
          none
        }
  }
}

spec fn Waits.has_lost_a_lender(self, id: TaskId, may_have: Bool, before: Waits<Work>) -> Bool {
  @lent_to(id) == before.lent_to(id) or (may_have and before.lent_to(id).is_above(@lent_to(id)))
}

// Whether these are the tasks that are no longer blocked, each once, and the others are as they
// were.
pub spec fn Waits.has_freed(self, freed: [Blocked<Work>], before: Waits<Work>) -> Bool {
  (every each in freed {
    identical(before.as_added(each.task.id), some(each.as_added()))
  })
    and every id: TaskId {
      freed.count(each => each.task.id == id) + Int(@is_blocked(id)) == Int(before.is_blocked(id))
        and (not @is_blocked(id) or identical(@as_added(id), before.as_added(id)))
    }
}

// Whether this task is one of `ids`, or was blocked and no longer is.
pub spec fn Waits.has_dropped(self, id: TaskId, ids: [TaskId], before: Waits<Work>) -> Bool {
  ids.has(id) or (before.is_blocked(id) and not @is_blocked(id))
}

// Those of these freed tasks that may run in this frame, as they join the line.
pub spec fn Waits.joining_in(self, frame_number: Int, freed: [Blocked<Work>]) -> [Task<Work>] {
  freed.filter(each => each.first_frame <= frame_number).map(each => @as_joining(each.task))
}

// Those that have to wait for its end.
pub spec fn held_in<Work: Owned>(frame_number: Int, freed: [Blocked<Work>]) -> [Task<Work>] {
  freed.filter(each => each.first_frame > frame_number).map(each => each.task)
}

pub spec fn is_oldest_first<Work: Owned>(freed: [Blocked<Work>]) -> Bool {
  every j in 0..freed.size {
    every i in 0..j { Int(freed[i].task.id) <= Int(freed[j].task.id) }
  }
}

// How a kind is predicted, and how it recovers from slow steps.
import interframe { Kind, Patience, Queue, Urgency }
import ./jobs { Job, job, run_frames }

const decode = Kind { name: "decode" }

// A task's work is the times that its remaining steps will take.
type Times = List<Duration>

// Queues a task whose steps take these times at first, and 1 ms from then on.
fn queue_of(first_times: [Duration], steps: Int, urgency: Urgency = :high) -> Queue<Times> {
  var queue = Queue<Times>.new()
  queue.add(first_times + List.filled(steps - first_times.size, 1ms), decode, urgency)
  queue
}

// Runs some frames, and returns an F for each forced step and an s for each other, with a | between
// frames.
fn mark_steps(edit queue: Queue<Times>, time_left: Duration, count: Int = 1) -> Text {
  var frames = List<Text>()
  for _ in 0..count {
    var steps = ""
    queue.begin_frame(time_left)
    while queue.next_step() is some(step) {
      steps.add(if step.is_forced { "F" } else { "s" })
      rest = copy step.work[1..]
      queue.finish_step(step.work[0], if rest.is_empty() { :done } else { :more(rest) })
    }

    _ = queue.end_frame()
    frames.push(steps)
  }

  frames.join("|")
}

test "what one task's step took decides whether the next of its kind starts" {
  var queue = Queue<Job>.new()
  for name in ["a", "b"] { queue.add(job(name, 5ms), decode) }
  expect run_frames(edit queue, 8ms, count: 2) == "a|b"
  expect queue.predict(decode) == 5ms
}

test "kinds with one name only share their times if their access and first guess are equal too" {
  var queue = Queue<Times>.new()
  queue.add([5ms], Kind { name: "k" })
  expect mark_steps(edit queue, 8ms) == "s"
  expect queue.predict(Kind { name: "k" }) == 5ms
  expect queue.predict(Kind { name: "k", access: :read }) == 1ms
  expect queue.predict(Kind { name: "k", first_guess: 2ms }) == 2ms
}

test "a forced step that turns out to fit makes its kind forget its slow times" {
  var queue = queue_of([20ms, 20ms], steps: 30)
  expect mark_steps(edit queue, 8ms, count: 7) == "s|||F|||Fsssssss"
  expect queue.predict(decode) == 1ms
}

test "a forced step that takes exactly the time left is its kind's only time" {
  var queue = queue_of([20ms, 20ms, 8ms], steps: 30)
  expect mark_steps(edit queue, 8ms, count: 7) == "s|||F|||F"
  expect queue.predict(decode) == 8ms
  expect mark_steps(edit queue, 8ms) == "ssssssss"
}

test "a forced step that overruns forgets nothing" {
  var queue = queue_of([20ms, 20ms, each(9ms, 8001us)], steps: 30)
  expect mark_steps(edit queue, 8ms, count: 7) == "s|||F|||F"
  expect queue.predict(decode) == 20ms
  expect mark_steps(edit queue, 8ms) == ""
}

test "a step that's neither forced nor overdue forgets nothing" {
  var queue = queue_of([6ms, 6ms, 1ms], steps: 3)
  expect mark_steps(edit queue, 8ms, count: 3) == "s|s|s"
  expect queue.predict(decode) == 6ms
}

test "an overdue step that's predicted to fit forgets nothing if its kind ran in the last frame" {
  var queue = Queue<Times>.new(Patience { high: 0 })
  slow = each(6ms, 8ms)
  queue.add([slow, slow, 1ms], decode, :high)
  expect mark_steps(edit queue, 8ms, count: 3) == "s|s|s"
  expect queue.predict(decode) == slow
}

test "an overdue step makes a kind that missed a frame forget, if it takes no more than was left" {
  took = each(1ms, 8ms, 8001us)
  var queue = queue_of([6ms, 6ms, took], steps: 3)
  expect mark_steps(edit queue, 8ms, count: 2) == "s|s"
  expect mark_steps(edit queue, 1ms, count: 2) == "|"
  expect mark_steps(edit queue, 8ms) == "s"
  expect queue.predict(decode) == if took <= 8ms { took } else { 6ms }
}

test "a kind hasn't been idle if any of its tasks has had a step since the previous frame began" {
  var queue = Queue<Times>.new(Patience { low: 3 })
  queue.add([1ms], decode, :low)
  queue.add([6ms, 6ms], decode, :high)
  is_recent = each(false, true)
  for time_left in if is_recent { [8ms, 0s, 8ms] } else { [8ms, 8ms, 0s] } {
    _ = mark_steps(edit queue, time_left)
  }

  expect mark_steps(edit queue, 8ms) == "s" and queue.task_count() == 0
  expect queue.predict(decode) == if is_recent { 6ms } else { 1ms }
}

test "a step that isn't overdue forgets nothing, however long its kind has been idle" {
  var queue = queue_of([6ms, 6ms], steps: 2)
  expect mark_steps(edit queue, 8ms, count: 5) == "s|s|||"
  queue.add([1ms], decode)
  expect mark_steps(edit queue, 8ms) == "s" and queue.predict(decode) == 6ms
}

test "two mild hiccups cost a low task no more than two bad ones" {
  hiccup = each(7500us, 100ms)
  var queue = queue_of([1ms, 1ms, hiccup, hiccup], steps: 100, urgency: :low)
  var counts = List<Int>()
  while queue.task_count() > 0 {
    // This stands for an animation's step.
    queue.add([1ms], Kind { name: "animate" }, :high)
    counts.push(mark_steps(edit queue, 8ms).size - 1)
  }

  expect counts == [3, 1] + List.filled(60, 0) + List.filled(13, 7) + [5]
}

test "two slow steps cost a low task two waits" {
  var queue = queue_of([20ms, 20ms], steps: 200, urgency: :low)
  wait = "|".repeat(61)
  expect mark_steps(edit queue, 8ms, count: 147)
    == "s{wait}F{wait}Fsssssss" + "|ssssssss".repeat(23) + "|ssssss"
  expect queue.task_count() == 0
}

test "after two slow steps, a kind has to be overdue once before it fits again" {
  var queue = Queue<Job>.new()
  queue.add(Job { name: "slow", takes: 20ms, steps_left: 2 }, decode, :high)
  expect run_frames(edit queue, 8ms, count: 4) == "slow|||slow"

  queue.add(Job { name: "a", takes: 1ms, steps_left: 8 }, decode, :low)
  expect run_frames(edit queue, 8ms, count: 60) == "|".repeat(59)
  expect queue.predict(decode) == 20ms
  expect run_frames(edit queue, 8ms) == "a a a a a a a a"
  expect queue.predict(decode) == 1ms
}

test "a forced step has to fit the time left when it started, and not the whole frame" {
  var queue = queue_of([20ms, 20ms], steps: 2)
  expect mark_steps(edit queue, 8ms, count: 4) == "s|||F"
  queue.add([], decode, :high)
  expect mark_steps(edit queue, 8ms, count: 2) == "|"

  time_left = each(-1us, 0s, 3ms)
  took = each(0s, 3ms, 4ms)
  queue.begin_frame(8ms)
  queue.lower_time_left(time_left)
  expect queue.next_step()?.is_forced == true
  queue.finish_step(took, :done)
  expect queue.predict(decode) == if took <= time_left { took } else { 20ms }
}

test "a kind that has started over still counts as timed, and other kinds keep their times" {
  other = Kind { name: "other" }
  var queue = Queue<Times>.new(Patience { normal: 0 })
  queue.add([30ms], other)
  queue.add([20ms, 20ms, 1ms, 9ms], decode)
  expect mark_steps(edit queue, 8ms, count: 3) == "s|s|F"

  queue.begin_frame(8ms)
  for took in [1ms, 9ms] {
    expect queue.next_step()?.is_forced == (took == 1ms)
    queue.finish_step(took, :more([]))
  }

  expect queue.end_frame().overruns is [overrun] and overrun.cause is :underestimated(_)
  expect queue.predict(other) == 30ms
}

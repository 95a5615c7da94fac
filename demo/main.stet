// A photo gallery that keeps up 60 frames a second while it loads. Each photo is decoded in a few
// steps, then measured (a read) and placed (a write). Sleeping stands in for the real work.
import interframe { Kind, Outcome, Patience, Queue }
import tasks

const frame_length = 16_667us
const drawing_time = 8ms

const decode = Kind { name: "decode", first_guess: 2ms }
const measure = Kind { name: "measure", access: :read }
const place = Kind { name: "place", access: :write }

// This is too slow for any frame, so it only runs by becoming overdue.
const save = Kind { name: "save", first_guess: 12ms }

data Decoding { photo: Text, strips_left: Int }

type Job = decode(Decoding) | measure(Text) | place(Text) | save

fn spend(time: Duration) { _ = tasks.sleep(time) }

// Does one step of a job, which may queue other jobs, and returns what's left of it.
fn run(job: Job, edit queue: Queue<Job>) -> Outcome<Job> {
  match job {
    :decode(Decoding { photo, strips_left }) => {
      spend(3ms)
      if strips_left > 1 {
        return :more(:decode(Decoding { photo, strips_left: strips_left - 1 }))
      }

      queue.add_for_next_frame(:measure(photo), measure, :high)
    }
    :measure(photo) => {
      spend(1ms)
      queue.add(:place(photo), place, :high)
    }
    :place(_) => spend(1ms)
    :save => spend(12ms)
  }

  :done
}

fn describe(job: Job) -> Text {
  match job {
    :decode(decoding) => "decode {decoding.photo}"
    :measure(photo) => "measure {photo}"
    :place(photo) => "place {photo}"
    :save => "save"
  }
}

fn run_frame(edit queue: Queue<Job>, deadline: MonotonicTime) {
  var steps = List<Text>()
  queue.begin_frame(deadline - Clock.monotonic())
  while queue.next_step() is some(step) {
    started = Clock.monotonic()
    outcome = run(step.work, edit queue)
    queue.finish_step(Clock.monotonic() - started, outcome)
    steps.push(describe(step.work))
    queue.lower_time_left(deadline - Clock.monotonic())
  }

  report = queue.end_frame()
  Console.print("frame {report.frame}: {if steps.is_empty() { "idle" } else { steps.join(", ") }}")
  if report.overruns.max_by(overrun => overrun.excess) is some(worst) { Console.print("  {worst}") }
}

fn main() {
  var queue = Queue<Job>.new(Patience { low: 5 })
  queue.add(:save, save, :low)
  for photo in ["heron", "otter", "gull"] {
    queue.add(:decode(Decoding { photo, strips_left: 3 }), decode)
  }

  // This photo is just out of view, so it's only decoded if there's time to spare.
  queue.add(:decode(Decoding { photo: "crow", strips_left: 3 }), decode, :low)

  while queue.task_count() > 0 {
    deadline = Clock.monotonic() + frame_length
    spend(drawing_time)
    run_frame(edit queue, deadline)

    // The user has scrolled the other way.
    queue.cancel_where((_, job) => job is :decode(decoding) and decoding.photo == "crow")
    spend(max(deadline - Clock.monotonic(), 0s))
  }
}

// A photo gallery that keeps up 60 frames a second while it loads. Each photo is decoded in a few
// steps, then measured (a read) and placed (a write), and the album is saved once all of its photos
// are placed. Sleeping stands in for the real work.
import interframe { Kind, Outcome, Patience, Queue, TaskId }
import tasks

const frame_length = 16_667us
const drawing_time = 8ms

const decode = Kind { name: "decode", first_guess: 2ms }
const measure = Kind { name: "measure", access: :read }
const place = Kind { name: "place", access: :write }
const show = Kind { name: "show", access: :write }

// This is too slow for any frame, so it only runs by becoming overdue.
const save = Kind { name: "save", first_guess: 12ms }

data Decoding { photo: Text, strips_left: Int }

type Job = decode(Decoding) | measure(Text) | place(Text) | show(Text) | save

fn spend(time: Duration) { _ = tasks.sleep(time) }

// Does one step of a job, and returns what's left of it.
fn run(job: Job) -> Outcome<Job> {
  match job {
    :decode(Decoding { photo, strips_left }) => {
      spend(3ms)
      if photo == "corrupt" { return :give_up }
      if strips_left > 1 {
        return :more(:decode(Decoding { photo, strips_left: strips_left - 1 }))
      }
    }
    :measure(_) | :place(_) | :show(_) => spend(1ms)
    :save => spend(12ms)
  }

  :done
}

// Queues a photo's chain of tasks, and returns the last of them.
fn load(edit queue: Queue<Job>, photo: Str) -> ignorable TaskId {
  decoded = queue.add(:decode(Decoding { photo, strips_left: 3 }), decode, :low)
  measured = queue.add_after([decoded], :measure(photo), measure, :low)
  queue.add_after([measured], :place(photo), place, :low)
}

fn describe(job: Job) -> Text {
  match job {
    :decode(decoding) => "decode {decoding.photo}"
    :measure(photo) => "measure {photo}"
    :place(photo) => "place {photo}"
    :show(photo) => "show {photo}"
    :save => "save"
  }
}

fn run_frame(edit queue: Queue<Job>, deadline: MonotonicTime) {
  var steps = List<Text>()
  queue.begin_frame(deadline - Clock.monotonic())
  while queue.next_step() is some(step) {
    started = Clock.monotonic()
    outcome = run(step.work)
    queue.finish_step(Clock.monotonic() - started, outcome)
    steps.push(describe(step.work))
    queue.lower_time_left(deadline - Clock.monotonic())
  }

  report = queue.end_frame()
  Console.print("frame {report.frame}: {if steps.is_empty() { "idle" } else { steps.join(", ") }}")
  if report.overruns.max_by(overrun => overrun.excess) is some(worst) { Console.print("  {worst}") }
}

fn main() {
  var queue = Queue<Job>.new(Patience { low: 5 })
  placed = ["heron", "otter", "gull"].map(photo => load(edit queue, photo))
  queue.add_after(placed, :save, save, :low)

  // These two aren't in the album. If the save waited for them, it would be dropped when they are.
  load(edit queue, "corrupt")
  load(edit queue, "crow")

  // The gull is on screen, so its whole chain goes ahead of the other photos.
  queue.add_after([placed[2]], :show("gull"), show, :high)

  while queue.task_count() > 0 {
    deadline = Clock.monotonic() + frame_length
    spend(drawing_time)
    run_frame(edit queue, deadline)

    // The user has scrolled away from the crow, so it's not measured or placed either.
    queue.cancel_where((_, job) => job is :decode(decoding) and decoding.photo == "crow")
    spend(max(deadline - Clock.monotonic(), 0s))
  }
}

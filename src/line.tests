import ./loans { Loan }

// A task's work is its name, and its kind is the name's first letter.
fn line_of(tasks: [(Str, Urgency)]) -> Line<Text> {
  var line = Line<Text>.new()
  for id, (name, urgency) in tasks {
    kind = Kind { name: name[..1] }
    line.push(Task { id: TaskId(id), kind, urgency, own_urgency: urgency, work: name }, 0)
  }

  line
}

fn drain(edit line: Line<Text>, skipped_kind: Str = "") -> Text {
  var names = List<Text>()
  while line.first_where((_, lane) => lane.kind.name != skipped_kind) is some(at) {
    names.push(line.pop(at).work)
  }

  names.join(" ")
}

fn lend_high<Work: Owned>(edit line: Line<Work>, ids: [Int]) {
  line.move_borrowers(Map.of(ids, id => (TaskId(id), Loan { urgency: :high })), 0)
}

test "tasks leave by urgency and then by arrival, whatever their kinds" {
  var line =
    line_of([("a1", :low), ("b1", :normal), ("a2", :normal), ("b2", :normal), ("a3", :high)])
  expect line.task_count() == 5 and line.lanes.size == 4
  expect drain(edit line) == "a3 b1 a2 b2 a1"
  expect line.task_count() == 0 and line.lanes.is_empty()
}

test "a task that's passed over keeps its place" {
  var line = line_of([("a1", :normal), ("b1", :normal), ("a2", :normal), ("b2", :low)])
  expect drain(edit line, skipped_kind: "a") == "b1 b2"
  expect drain(edit line) == "a1 a2"
}

test "less urgent tasks are raised in the order that they stood" {
  var line = line_of([("a1", :low), ("b1", :high), ("b2", :normal), ("c1", :low), ("a2", :low)])
  lend_high(edit line, [4, 3, 1, 2, 9])
  expect drain(edit line) == "b1 b2 c1 a2 a1"
}

test "a lane keeps its order and its count of midway tasks, however many are raised" {
  var line = Line<Int>.new()
  for id in 0..200 {
    task = Task {
      id: TaskId(id),
      kind: Kind { name: "a" },
      urgency: :low,
      own_urgency: :low,
      is_midway: id % 3 == 0,
      work: id,
    }

    line.push(task, 0)
  }

  gap = each(2, 70)
  ids = List.filled_by(200, id => id)
  lend_high(edit line, ids.filter(id => id % gap == 0).reversed())
  expect line.lanes[1].waiters.map(waiter => waiter.work) == ids.filter(id => id % gap == 0)
  expect line.lanes[0].waiters.map(waiter => waiter.work) == ids.filter(id => id % gap != 0)
  expect line.lanes[0].midway_count == ids.count(id => id % gap != 0 and id % 3 == 0)
}

test "the index forgets tasks that have left" {
  var line = line_of([("a", :low)])
  for id in 1..100 {
    kind = Kind { name: "b" }
    line.push(Task { id: TaskId(id), kind, urgency: :low, own_urgency: :low, work: "b" }, 0)
    lend_high(edit line, [id])
    expect line.pop(1).id == TaskId(id) and line.turns.size <= 5
  }
}

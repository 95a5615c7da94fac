// A task's work is its name, and its kind is the name's first letter.
fn line_of(tasks: [(Str, Urgency)]) -> Line<Text> {
  var line = Line<Text>.new()
  for id, (name, urgency) in tasks {
    line.push(Task { id: TaskId(id), kind: Kind { name: name[..1] }, urgency, work: name }, 0)
  }

  line
}

fn drain(edit line: Line<Text>, skipped_kind: Str = "") -> Text {
  var names = List<Text>()
  while line.first_where((_, lane) => lane.kind.name != skipped_kind) is some(at) {
    names.push(line.pop(at).work)
  }

  names.join(" ")
}

test "tasks leave by urgency and then by arrival, whatever their kinds" {
  var line =
    line_of([("a1", :low), ("b1", :normal), ("a2", :normal), ("b2", :normal), ("a3", :high)])
  expect line.task_count() == 5 and line.lanes.size == 4
  expect drain(edit line) == "a3 b1 a2 b2 a1"
  expect line.task_count() == 0 and line.lanes.is_empty()
}

test "a task that's passed over keeps its place" {
  var line = line_of([("a1", :normal), ("b1", :normal), ("a2", :normal), ("b2", :low)])
  expect drain(edit line, skipped_kind: "a") == "b1 b2"
  expect drain(edit line) == "a1 a2"
}

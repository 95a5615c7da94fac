const layout = Kind { name: "layout" }

fn predicted_after(times: [Duration]) -> Duration {
  var estimates = Estimates.new()
  for took in times { estimates.learn(layout, took, frame_number: 1) }
  estimates.predict(layout)
}

test "a kind is predicted by its guess until it has been timed" {
  expect predicted_after([]) == 1ms
  expect Estimates.new().predict(Kind { name: "decode", first_guess: 5ms }) == 5ms
  expect predicted_after([7ms]) == 7ms
  expect predicted_after([0s]) == 0s
}

test "one slow step is forgiven, and two are believed" {
  expect predicted_after([90ms, 2ms]) == 2ms
  expect predicted_after([2ms, 3ms, 90ms]) == 3ms
  expect predicted_after([2ms, 80ms, 3ms, 90ms]) == 80ms
}

test "only the last eight steps count" {
  expect predicted_after([9ms, 9ms, 1ms, 1ms, 1ms, 1ms, 1ms, 1ms]) == 9ms
  expect predicted_after([9ms, 9ms, 1ms, 1ms, 1ms, 1ms, 1ms, 1ms, 1ms]) == 1ms
}

test "each kind is learned separately" {
  var estimates = Estimates.new()
  estimates.learn(layout, 7ms, frame_number: 1)
  expect estimates.predict(Kind { name: "decode" }) == 1ms
}

test "a prediction is a recent time that at most one recent step exceeded" (micros: List<u16>) {
  times = micros.map(n => Int(n) * 1us)
  if times.is_empty() { return }
  predicted = predicted_after(times)
  recent = times.last_items(8)
  expect recent.has(predicted) and recent.count(took => took > predicted) <= 1
}

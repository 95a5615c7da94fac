type NearbyId = Int where -130 <= it <= 130

test "an IdSet holds what a plain set does, and keeps no empty word" (toggled: List<NearbyId>) {
  var ids = IdSet.new(), plain = Set<Int>()
  for number in toggled {
    if plain.add(number) {
      ids.add(TaskId(number))
    } else {
      plain.swap_remove(number)
      ids.remove(TaskId(number))
    }
  }

  for number in -200..200 { expect ids.has(TaskId(number)) == plain.has(number) }
  for number in plain { ids.remove(TaskId(number)) }
  expect ids.words.is_empty()
}

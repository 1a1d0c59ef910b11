test "an id doesn't find the record that takes its slot" {
  var names = Arena<Text>.new()
  slot = names.add("first")
  first = names.id_of(slot)
  expect names.find(first) == slot
  expect names.remove(slot) == "first"
  expect names.find(first) is none and names.size() == 0

  expect names.add("second") == slot
  expect names.find(first) is none and names.at(slot) == "second"
  expect "{first} {names.id_of(slot)}" == "1 2"
}

test "a steady turnover needs no more memory" {
  var numbers = Arena<Int>.new()
  for n in 0..1000 { _ = numbers.remove(numbers.add(n)) }
  expect numbers.entries.size == 1
}

test "the next id is known beforehand" {
  var numbers = Arena<Int>.new()
  if each(false, true) { _ = numbers.remove(numbers.add(1)) }
  next = numbers.next_id()
  slot = numbers.add(2)
  expect numbers.id_of(slot) == next
}

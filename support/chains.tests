type Record = u8 where it < 6

// Each step moves a record into one of two lists, or takes it out if it's already in that one.
test "chains agree with plain lists" (steps: List<(Record, Bool)>) {
  var chains = Chains<Int>.new(), heads = [Chain<Int>.new(); 2]
  var model = [List<Slot<Int>>(), List<Slot<Int>>()]
  for (record, is_second) in steps {
    slot = Slot<Int>(record)
    was_there = model[Int(is_second)].has(slot)
    for which in 0..2 {
      if model[which].find(slot) is some(at) {
        chains.remove(edit heads[which], slot)
        _ = model[which].remove(at)
      }
    }

    if not was_there {
      chains.add(edit heads[Int(is_second)], slot)
      model[Int(is_second)].push(slot)
    }

    for which in 0..2 {
      expect chains.items(heads[which]).list() == model[which]
      expect heads[which].size == model[which].size and heads[which].head() == model[which].first()
    }
  }
}

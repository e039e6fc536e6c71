test "a Map ends in the order that it would have if each removal had kept it" (steps: List<u8>) {
  var order = Order(), quick = Map<Word, Int>(), plain = Map<Word, Int>()
  for value, step in steps {
    key = Word("k{step % 8}")
    if step % 3 == 0 and plain.has(key) {
      order.remove(edit quick, key)
      plain.retain((each, _) => each != key)
    } else {
      quick[key] = value
      plain[key] = value
    }
  }

  expect order.restore(quick).into_list() == plain.into_list()
}

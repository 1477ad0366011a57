test "what's kept is the start of a stable sort by size" (sizes: List<u8>, most: u8) {
  room = 1 + Int(most) % (sizes.size + 1)
  entries = List.filled_by(sizes.size, at => Entry { rank: sizes[at] % 8, number: at, item: at })
  var keeper = Keeper<Int>(room)
  lost = entries.filter_map(entry => keeper.offer(entry)?.item)
  order = entries.sorted_by(entry => -Int(entry.rank)).map(entry => entry.item)
  count = min(room, order.size)
  expect keeper.kept().map(entry => entry.item).sorted() == order[..count].sorted()
  expect lost.sorted() == order[count..].sorted()
  expect keeper.largest_lost?.item == order.get(count)
}

test "a larger size never has a lower rank" (a: F64, b: F64) {
  if 0.0 <= a <= b { expect rank(a) <= rank(b) }
}

expect rank(1.0) < rank(1.000001) and rank(1.0) == rank(1.0 - 1e-12)

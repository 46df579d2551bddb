test "shelves are served by priority, then by day, and then in their own order" {
  var waiting = WaitingLine()
  waiting.join(ShelfId(0), priority: 2)
  for at in [3, 2, 1] { waiting.join(ShelfId(at)) }

  first = waiting.next() else panic("four are waiting")
  waiting.put_back(first, day: 5)

  var served: List<(Int, Int)> = [(Int(first.shelf), first.day)]
  while waiting.next() is some(turn) { served.push((Int(turn.shelf), turn.day)) }

  expect served == [(1, 0), (2, 0), (3, 0), (1, 5), (0, 0)]
}

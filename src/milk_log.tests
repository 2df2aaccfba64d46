test "however the saves overlap, each milking is kept once and in order" (saves: List<(u8, u8)>) {
  var log = MilkLog(), count = 0
  for (repeats, size) in saves {
    first = max(count - Int(repeats), 0)
    log.add(List.filled_by(size, i => Milking { number: first + i, tag: "12", at: Moment.epoch() }))
    count = max(count, first + size)
  }

  expect log.count == count
  expect log.pages.all().values().flat_map(page => page.map(milking => Int(milking.number)))
    == List.filled_by(count, i => i)
}

test "milkings that are saved one by one share their pages" {
  var log = MilkLog()
  for number in 0..130 { log.add([Milking { number, tag: "12", at: Moment.epoch() }]) }
  expect log.pages.all().values().map(page => page.size) == [64, 64, 2]
}

test "a long backlog is spread over short pages" {
  var log = MilkLog()
  log.add(List.filled_by(130, number => Milking { number, tag: "12", at: Moment.epoch() }))
  expect log.pages.all().values().map(page => page.size) == [64, 64, 2]
}

test "milkings are removed with their load, and no sooner" (sizes: [u8; 70]) {
  var tank = Tank()
  for day, size in sizes {
    at = Moment.epoch() + 24h * day
    first = tank.log.count
    tank.record(List.filled_by(size, i => Milking { number: first + i, tag: "12", at }), Losses())
    expect tank.empty(at + 1h) == day + 1
  }

  saved = tank.log.pages.all().values().flat_map(page => copy page)
  expect tank.loads.kept().map(load => saved.count(milking => load.has(milking)))
    == sizes[10..].map(size => Int(size)) + [0]

  // Only a page that's shared with a kept load has any others.
  expect saved.count(milking => milking.at < Moment.epoch() + 24h * 10) < 64
}

fn extent(first: Int, last: Int, excess: Int) -> Extent {
  Extent { first: Moment.epoch() + first * 1s, last: Moment.epoch() + last * 1s, excess }
}

test "it takes a single extent to cover a fault" {
  coverage = Coverage([extent(20, 50, 9), extent(0, 30, 9), extent(0, 50, 5)])
  expect coverage.covers(each(extent(0, 30, 9), extent(25, 45, 6), extent(0, 50, 5)))
  expect not coverage.covers(each(extent(0, 30, 10), extent(10, 40, 6), extent(0, 51, 1)))
}

test "an instant in common is no overlap" {
  coverage = Coverage([extent(10, 20, 1)])
  expect coverage.overlaps(each(extent(0, 11, 1), extent(19, 30, 1), extent(0, 30, 1)))
  expect not coverage.overlaps(each(extent(0, 10, 1), extent(20, 30, 1)))
}

// These are small, so that ties are common.
type Small = Int where 0 <= it <= 6
data Drawn { first: Small, length: Small, excess: Small }

fn Drawn.extent(self) -> Extent { extent(@first, @first + @length + 1, @excess) }

test "the answers are those of going through every extent" (drawn: List<Drawn>, asked: Drawn) {
  if drawn.is_empty() { return }
  (extents, fault) = (drawn.map(one => one.extent()), asked.extent())
  coverage = Coverage(extents)
  expect coverage.covers(fault) == extents.any(
    sent => sent.first <= fault.first and sent.last >= fault.last and sent.excess >= fault.excess
  )

  expect coverage.overlaps(fault)
    == extents.any(sent => min(sent.last, fault.last) > max(sent.first, fault.first))
}

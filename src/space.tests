test "gaps are filled before the file grows" {
  var space = Space.new(BitSet.of([3, 5]))
  expect List.filled_by(4, _ => space.allocate()) == [2, 4, 6, 7]
}

test "a committed page is free only after the commit that releases it" {
  var space = Space.new(BitSet.of([2]))
  space.release(2)
  expect space.allocate() == 3

  space = Space.new(space.used)
  expect space.allocate() == 2
}

test "a page that was never committed is free as soon as it's released" {
  var space = Space.new(BitSet.new())
  first = space.allocate()
  _ = space.allocate()
  space.release(first)
  expect space.allocate() == first
}

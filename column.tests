test "a column keeps its numbers when it's widened, and then holds larger ones" {
  var column = Column.narrow([])
  for number in [0, 2, 1] { column.push(number) }
  column.set(0, most_narrow)
  expect column.size() == 3 and column.get(0) == most_narrow and column.pair(1) == (2, 1)

  column.widen()
  column.set(1, 1 << 32)
  column.push(1 << 40)
  expect column.size() == 4 and column.get(0) == most_narrow
  expect column.pair(1) == (1 << 32, 1) and column.get(3) == 1 << 40
}

test "a column that's long enough to be copied on all cores keeps its numbers" {
  var column = Column.narrow(List.filled_by((1 << 16) + each(-1, 0, 1), at => u32(at)))
  expect column.duplicate() == column
  column.widen()
  expect column.duplicate() == column
}

fn written(values: [u32]) -> List<u8> {
  var bytes = List<u8>()
  write(edit bytes, values)
  bytes
}

test "the format, worked by hand" {
  expect written([6, 1, 4]) == [3, 0, 0, 0, 3, 0b00_001_110, 0b1, 0, 0, 0, 0, 0, 0, 0, 0]
  expect written([]) == [0, 0, 0, 0, 1, 0, 0, 0, 0, 0, 0, 0, 0]
}

test "numbers of any width are read back" (numbers: List<u32>, width: Width) {
  values = numbers.map(number => u32(Int(number) % (1 << width))) + [u32((1 << width) - 1)]
  bytes = written(values)
  var at: Size = 0
  column = read(bytes, edit at)
  expect at == bytes.size and column.width == width
  expect List.filled_by(column.size, i => column.get(i)) == values
  expect column.get(values.size) fails Damaged {}
}

test "a column that's cut short is refused" {
  bytes = written([1, 500, 70_000])
  var at: Size = 0
  expect read(bytes[..each(0..bytes.size)], edit at) fails Damaged {}
}

test "a search finds where a value belongs" (numbers: List<u8>, wanted: u8) {
  bytes = written(numbers.sorted().map(number => u32(number)))
  var at: Size = 0
  expect read(bytes, edit at).partition_point(n => n < wanted) == numbers.count(n => n < wanted)
}

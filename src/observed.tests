fn widths(numbers: [i128]) -> (Int?, Int?) {
  var range = Range {}
  for number in numbers { range.add(number) }
  (range.width(:signed), range.width(:unsigned))
}

test "signed and unsigned widths are worked out separately" {
  expect widths([0]) == (1, 1)
  expect widths([1]) == (2, 1)
  expect widths([-1]) == (1, none)
  expect widths([255, 3]) == (9, 8)
  expect widths([256]) == (10, 9)
  expect widths([127, -128]) == (8, none)
  expect widths([-129]) == (9, none)
  expect widths([1 << 64]) == (66, 65)
  expect widths([i128.max_value()]) == (128, 127)
  expect widths([i128.min_value()]) == (128, none)
}

test "odd numbers from 1 to 13 that skip bit 1" {
  var bits = Bits {}
  for number in [1, 5, 13] { bits.add(number) }
  expect [0, 1, 2, 3, 4, 63].filter(position => bits.is_always_one(position)) == [0]
  expect [0, 1, 2, 3, 4, 63].filter(position => bits.is_always_zero(position)) == [1, 4, 63]
}

fn number_in(bytes: [u8]) -> u64 {
  var input = cursor.new(bytes)
  read(edit input)
}

test "the shortest form is read" {
  expect number_in([0]) == 0
  expect number_in([0x7f, 0xff]) == 127
  expect number_in([0xac, 0x02]) == 300
}

test "a number that's cut short, padded or too large is refused" {
  expect number_in([]) fails :cut_short
  expect number_in([0x80]) fails :cut_short
  expect number_in([0x81, 0x00]) fails :invalid
  expect number_in([0xff; 11]) fails :invalid
}

fn length_prefixed_in(bytes: [u8]) -> List<u8> {
  var input = cursor.new(bytes)
  read_length_prefixed(edit input)
}

test "a size says how many bytes follow" {
  expect length_prefixed_in([0]) == []
  expect length_prefixed_in([2, 'h', 'i', '!']) == ['h', 'i']
}

test "a field that's cut short, padded or too large is damage" {
  expect length_prefixed_in([]) fails :damaged
  expect length_prefixed_in([2, 'h']) fails :damaged
  expect length_prefixed_in([0x81, 0, 'h']) fails :damaged
  expect length_prefixed_in(concat([[0xff; 9], [1]])) fails :damaged
}

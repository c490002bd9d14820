// A number that doesn't end in a byte of padding is just what `leb128.put` writes.
part of varint

spec fn is_shortest(bytes: [u8]) -> Bool {
  size = leb128.end(bytes, 0)
  size == 1 or (size > 1 and bytes[size - 1] != 0)
}

// The number that the bytes hold from `at` on.
spec fn number_from(bytes: [u8], at: Int) -> Int {
  decreases bytes.size - at

  claim result >= 0

  if at < 0 or at >= bytes.size { return 0 }
  if bytes[at] < 128 { Int(bytes[at]) } else { bytes[at] - 128 + 128 * number_from(bytes, at + 1) }
}

proof fn tail_is_encoding(bytes: [u8], at: Int) {
  require 0 <= at, leb128.end(bytes, at) > 0, bytes[leb128.end(bytes, at) - 1] != 0

  claim at < leb128.end(bytes, at)
  claim 0 < number_from(bytes, at) < 1 << (64 - 7 * at)
  claim leb128.encoding(number_from(bytes, at)) == bytes[at..leb128.end(bytes, at)]

  if bytes[at] >= 128 { tail_is_encoding(bytes, at + 1) }
}

proof fn shortest_is_encoding(bytes: [u8]) {
  require is_shortest(bytes)

  claim leb128.encoding(Int(leb128.first(bytes))) == bytes[..leb128.end(bytes, 0)]

  if leb128.end(bytes, 0) > 1 { tail_is_encoding(bytes, 0) }

  // The bytes are the encoding of some number, so that's the number that the library reads.
  leb128.reads_back(bytes, u64(number_from(bytes, 0)))
}

proof fn has_no_padding(number: Int) {
  require number > 0

  claim leb128.encoding(number)[leb128.encoding(number).size - 1] != 0

  if number >= 128 { has_no_padding(number / 128) }
}

proof fn encoding_is_shortest(bytes: [u8], number: u64) {
  require bytes.starts_with(leb128.encoding(Int(number)))

  claim is_shortest(bytes) and leb128.first(bytes) == number

  if number > 0 { has_no_padding(Int(number)) }
}

// Reads LEB128 numbers in their shortest form only. The library's reader also accepts padded ones,
// and a file that had one wouldn't be packed again to the same bytes.
import cursor { Cursor }
import leb128

part proofs/varint

pub type Problem = cut_short | invalid

pub fn read(edit input: Cursor) -> u64 fails Problem {
  claim if succeeds { old input.rest == leb128.encoding(Int(result)) + input.rest }
  claim every number: u64 {
    if (old input.rest).starts_with(leb128.encoding(Int(number))) { succeeds and result == number }
  }

  start = input.rest
  prove every number: u64 {
    if start.starts_with(leb128.encoding(Int(number))) {
      is_shortest(start) and leb128.first(start) == number
    }
  } by {
    encoding_is_shortest(start, number)
  }

  number = input.varint() catch e {
    fail if e.kind is :truncated { :cut_short } else { :invalid }
  }

  size = start.size - input.remaining()
  if size > 1 and start[size - 1] == 0 { fail :invalid }

  proof shortest_is_encoding(start)
  number
}

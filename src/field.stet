// Reads the fields that a packed file's body and an update's have in common.
//
// The envelope has shown that the body is all there, so a field that runs off its end is damage.
must not panic

import cursor { Cursor }
import leb128
import ./envelope { Problem }
import ./varint

pub fn read_number(edit input: Cursor) -> u64 fails Problem {
  varint.read(edit input) catch _ { fail :damaged }
}

pub fn read_size(edit input: Cursor) -> Size fails Problem {
  claim if succeeds { old input.rest == leb128.encoding(result) + input.rest }
  claim every size: Size {
    if (old input.rest).starts_with(leb128.encoding(size)) { succeeds and result == size }
  }

  Size.of(read_number(edit input)) else fail :damaged
}

// Reads a size, and then that many bytes.
pub fn read_length_prefixed(edit input: Cursor) -> [u8] fails Problem {
  size = read_size(edit input)
  input.bytes(size) catch _ { fail :damaged }
}

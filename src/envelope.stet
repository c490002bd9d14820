// The outside of a packed file, which shows that it has arrived whole:
//
//     "PSR" | version | size of the body | body | CRC-32C of all that comes before it
//
// The size is what makes it certain that a cut is noticed. A checksum alone would only make that
// likely.
import crc
import cursor
import leb128
import ./varint

const magic: [u8; 3] = ['P', 'S', 'R']
const version: u8 = 1
const checksum_size = 4

pub table Problem | message: Str {
  not_a_route     | "it isn't a packed route"
  unknown_version | "it's damaged, or was packed by a later version"
  cut_short       | "it's cut short, or its header is damaged"
  damaged         | "it's damaged"
}

// The bytes that the checksum covers.
pub spec fn covered(body: [u8]) -> List<u8> {
  ['P', 'S', 'R', 1] + leb128.encoding(body.size) + body
}

pub spec fn checksum(bytes: [u8]) -> List<u8> {
  sum = crc.crc32c_of(0, bytes)
  [u8.wrap(sum), u8.wrap(sum >> 8), u8.wrap(sum >> 16), u8.wrap(sum >> 24)]
}

pub spec fn sealed(body: [u8]) -> List<u8> { covered(body) + checksum(covered(body)) }

pub fn seal(body: [u8]) -> List<u8> {
  claim result == sealed(body)

  var file = List<u8>()
  file.extend(magic)
  file.push(version)
  cursor.put_length_prefixed(edit file, body)
  file.put_le32(crc.crc32c(0, file))
  file
}

// Returns the body, if the file is just what `seal` makes of it.
pub fn open(file: [u8]) -> [u8] fails Problem {
  claim if succeeds { file == sealed(result) }
  claim every body: List<u8> {
    if file == sealed(body) { succeeds and result == body }
  }

  rest = file.strip_prefix(magic) else {
    fail if magic.starts_with(file) { :cut_short } else { :not_a_route }
  }

  var input = cursor.new(rest)
  if (input.u8() catch _ { fail :cut_short }) != version { fail :unknown_version }
  size = varint.read(edit input) catch problem {
    fail if problem is :cut_short { :cut_short } else { :damaged }
  }

  room = input.remaining() - checksum_size
  if room < 0 or size > u64(room) { fail :cut_short }
  if size < u64(room) { fail :damaged }

  end = file.size - checksum_size
  if file[end..] != crc.crc32c(0, file[..end]).le_bytes() { fail :damaged }
  input.rest[..room]
}

// No whole file is the start of another, so one that's cut short or added to is refused.
pub proof fn size_is_checked(file: [u8], size: Int) {
  require 0 <= size < file.size

  claim not (open(file) succeeds and open(file[..size]) succeeds)
}

// No two whole files differ in just one byte.
pub proof fn each_byte_is_checked(file: [u8], other: [u8], at: Int, byte: u8) {
  require 0 <= at < file.size, byte != file[at], other == file.with_item_at(at, byte)

  claim not (open(file) succeeds and open(other) succeeds)

  end = file.size - checksum_size
  if at < end { crc.crc32c_shows_change(0, file[..end], at, byte) }
}

// The outside of a packed file or an update, which shows that it has arrived whole:
//
//     "PSR" or "PSU" | version | size of the body | body | CRC-32C of all that comes before it
//
// The size is what makes it certain that a cut is noticed. A checksum alone would only make that
// likely.
import crc
import cursor
import leb128
import ./varint

const magic: [u8; 2] = ['P', 'S']
const version: u8 = 1
const checksum_size = 4

pub table Problem | message: Str {
  not_a_route     | "it isn't a packed route"
  not_an_update   | "it isn't an update"
  is_a_route      | "it's a packed route, not an update"
  is_an_update    | "it's an update, not a packed route"
  unknown_version | "it's damaged, or was packed by a later version"
  cut_short       | "it's cut short, or its header is damaged"
  damaged         | "it's damaged"
}

pub table Kind | letter: u8 | if_unrecognized: Problem | if_misplaced: Problem {
  route        | 'R'        | :not_a_route             | :is_a_route
  update       | 'U'        | :not_an_update           | :is_an_update
}

// The bytes that the checksum covers.
pub spec fn covered(kind: Kind, body: [u8]) -> List<u8> {
  ['P', 'S', if kind is :route { 'R' } else { 'U' }, 1] + leb128.encoding(body.size) + body
}

pub spec fn checksum(bytes: [u8]) -> List<u8> {
  sum = crc.crc32c_of(0, bytes)
  [u8.wrap(sum), u8.wrap(sum >> 8), u8.wrap(sum >> 16), u8.wrap(sum >> 24)]
}

pub spec fn sealed(kind: Kind, body: [u8]) -> List<u8> {
  covered(kind, body) + checksum(covered(kind, body))
}

pub fn seal(kind: Kind, body: [u8]) -> List<u8> {
  claim result == sealed(kind, body)

  var file = List<u8>()
  file.extend(magic)
  file.push(kind.letter)
  file.push(version)
  cursor.put_length_prefixed(edit file, body)
  file.put_le32(crc.crc32c(0, file))
  file
}

// Returns the body, if the file is just what `seal` makes of it.
pub fn open(kind: Kind, file: [u8]) -> [u8] fails Problem {
  claim if succeeds { file == sealed(kind, result) }
  claim every body: List<u8> {
    if file == sealed(kind, body) { succeeds and result == body }
  }

  rest = file.strip_prefix(magic) else {
    fail if magic.starts_with(file) { :cut_short } else { kind.if_unrecognized }
  }

  var input = cursor.new(rest)
  letter = input.u8() catch _ { fail :cut_short }
  found = Kind.all.first_where(known => known.letter == letter) else fail kind.if_unrecognized
  if (input.u8() catch _ { fail :cut_short }) != version { fail :unknown_version }
  size = varint.read(edit input) catch problem {
    fail if problem is :cut_short { :cut_short } else { :damaged }
  }

  room = input.remaining() - checksum_size
  if room < 0 or size > u64(room) { fail :cut_short }
  if size < u64(room) { fail :damaged }

  end = file.size - checksum_size
  if file[end..] != crc.crc32c(0, file[..end]).le_bytes() { fail :damaged }

  // This comes last, so that a file whose letter is damaged isn't said to be of the other kind.
  if found != kind { fail found.if_misplaced }
  input.rest[..room]
}

// No whole file is the start of another, so one that's cut short or added to is refused.
pub proof fn size_is_checked(kind: Kind, file: [u8], size: Int) {
  require 0 <= size < file.size

  claim not (open(kind, file) succeeds and open(kind, file[..size]) succeeds)
}

// No two whole files differ in just one byte.
pub proof fn each_byte_is_checked(kind: Kind, file: [u8], other: [u8], at: Int, byte: u8) {
  require 0 <= at < file.size, byte != file[at], other == file.with_item_at(at, byte)

  claim not (open(kind, file) succeeds and open(kind, other) succeeds)

  end = file.size - checksum_size
  if at < end { crc.crc32c_shows_change(0, file[..end], at, byte) }
}

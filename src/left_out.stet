// Checks the cells that aren't packed, since a faulty export can hide stops in them.
//
// These two lines are valid CSV for one row, whose last cell has a line break:
//
//     Depot,53.8,-1.5,"Ring twice
//     Quay,53.9,-1.6,Pipe of 12"
//
// Nothing tells that from a real note of two lines, so both are refused. A block of zero bytes, as
// from a broken download, can join two rows' notes in the same way.
import ./columns { Columns, Places, bytes_of }

const forbidden = ascii_set("\r\n\u{0}")

pub table Problem | message: Str {
  line_break      | "a cell has a line break, so look for a stray quote"
  zero_byte       | "a cell has a zero byte, so the file may be damaged"
}

// Fails at the leftmost mistake.
pub fn check(cells: [Text], layout: Columns) fails Problem {
  claim succeeds == are_sound(bytes_of(cells), layout.places())

  for position, cell in cells {
    if layout.is_packed(position) { continue }
    at = cell.find_in(forbidden) else continue
    fail if cell[at] == 0 { :zero_byte } else { :line_break }
  }
}

// ## What those cells may hold

pub spec fn are_sound(row: [List<u8>], places: Places) -> Bool {
  every position, cell in row {
    if is_left_out(position, places) {
      every byte in cell { byte != '\r' and byte != '\n' and byte != 0 }
    }
  }
}

spec fn is_left_out(position: Int, places: Places) -> Bool {
  position != places.label and position != places.latitude and position != places.longitude
}

// Checks the cells that aren't packed, since a faulty export can hide stops in them.
//
// These two lines are valid CSV for one row, whose last cell has a line break:
//
//     Depot,53.8,-1.5,"Ring twice
//     Quay,53.9,-1.6,Pipe of 12"
//
// Nothing tells that from a real note of two lines, so both are refused. A block of zero bytes, as
// from a broken download, can join two rows' notes in the same way.
import ./columns { Columns, Places, bytes_of }
import ./degrees

const forbidden = ascii_set("\r\n\u{0}")

pub table Problem | message: Str {
  line_break      | "a cell has a line break, so look for a stray quote"
  zero_byte       | "a cell has a zero byte, so the file may be damaged"
}

// Fails at the leftmost mistake.
pub fn check(cells: [Text], columns: Columns) fails Problem {
  claim succeeds == are_sound(bytes_of(cells), columns.places())

  for position, cell in cells {
    if columns.is_packed(position) { continue }
    at = cell.find_in(forbidden) else continue
    fail if cell[at] == 0 { :zero_byte } else { :line_break }
  }
}

// A list that has lost its line breaks is all header, with its stops' coordinates among the names.
// Every latitude is a valid longitude too.
pub fn has_coordinate_for_name(header: [Text], columns: Columns) -> Bool {
  claim result == any_coordinate_for_name(bytes_of(header), columns.places())

  for position, name in header {
    if columns.is_packed(position) { continue }
    _ = degrees.parse(name.trim(), :longitude, 0) catch _ { continue }
    return true
  }

  false
}

// ## What those cells may hold

pub spec fn are_sound(row: [List<u8>], places: Places) -> Bool {
  every position, cell in row {
    if is_left_out(position, places) {
      every byte in cell { byte != '\r' and byte != '\n' and byte != 0 }
    }
  }
}

pub spec fn any_coordinate_for_name(header: [List<u8>], places: Places) -> Bool {
  any position in 0..header.size {
    is_left_out(position, places) and degrees.is_coordinate(header[position].trim(), :longitude)
  }
}

spec fn is_left_out(position: Int, places: Places) -> Bool {
  position != places.label and position != places.latitude and position != places.longitude
}

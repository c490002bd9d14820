// Checks the cells that aren't packed, since a faulty export can hide stops in them.
//
// These two lines are valid CSV for one row, whose last cell has a line break:
//
//     Depot,53.8,-1.5,"Ring twice
//     Quay,53.9,-1.6,Pipe of 12"
//
// Nothing tells that from a real note of two lines, so both are refused.
import ./columns { Columns, Places, bytes_of }

const forbidden = ascii_set("\r\n")

pub table Problem | message: Str {
  line_break      | "a cell has a line break, so look for a stray quote"
}

pub fn check(cells: [Text], layout: Columns) fails Problem {
  claim succeeds == are_sound(bytes_of(cells), layout.places())

  for position, cell in cells {
    if layout.is_packed(position) { continue }
    if cell.find_in(forbidden) is not none { fail :line_break }
  }
}

// ## What those cells may hold

pub spec fn are_sound(row: [List<u8>], places: Places) -> Bool {
  every position, cell in row {
    if is_left_out(position, places) {
      every byte in cell { byte != '\r' and byte != '\n' }
    }
  }
}

spec fn is_left_out(position: Int, places: Places) -> Bool {
  position != places.label and position != places.latitude and position != places.longitude
}

// Notices stops that a pair of stray quotes has swallowed.
//
// These two lines are valid CSV for one row, whose last cell has a line break:
//
//     Depot,53.8,-1.5,"Ring twice
//     Quay,53.9,-1.6,Pipe of 12"
//
// A label can't hide a stop that way, since it has no line breaks. A note may well have some, so
// it's refused only if it holds a stop's coordinates, just where the header puts them.
import ./columns { Columns, Places, bytes_of }
import ./degrees { Axis }

// Returns whether any of a row's cells that aren't packed holds another stop.
pub fn hide_a_stop(cells: [Text], layout: Columns) -> Bool {
  claim result == is_hiding_a_stop(bytes_of(cells), layout.places())

  for position, cell in cells {
    if not layout.is_packed(position) and holds_a_stop(cell, position, layout) { return true }
  }

  false
}

// Such a cell has the end of one row, any whole rows, and then the start of another. So moving its
// first line to its end makes every line a whole row.
fn holds_a_stop(cell: [u8], position: Size, layout: Columns) -> Bool {
  claim result == is_holding_a_stop(cell, position, layout.places())

  (first_line, some(rest)) = cell.cut('\n') else return false
  concat([rest, first_line]).split('\n').any(line => is_stop(line, position, layout))
}

fn is_stop(line: [u8], quoted: Size, layout: Columns) -> Bool {
  claim result == is_stop_line(line, quoted, layout.places())

  cells = line.split(',').list()

  // Any spare commas are taken to be in the column that was meant to be quoted.
  spare = cells.size - layout.count
  latitude = layout.latitude + if layout.latitude > quoted { spare } else { 0 }
  longitude = layout.longitude + if layout.longitude > quoted { spare } else { 0 }
  spare >= 0
    and is_coordinate(cells[latitude], :latitude)
    and is_coordinate(cells[longitude], :longitude)
}

fn is_coordinate(cell: [u8], axis: Axis) -> Bool {
  _ = degrees.parse(cell.trim(), axis, 0) catch _ { return false }
  true
}

// ## What it means to hide a stop

pub spec fn is_hiding_a_stop(row: [List<u8>], places: Places) -> Bool {
  any position in 0..row.size {
    position != places.label
      and position != places.latitude
      and position != places.longitude
      and is_holding_a_stop(row[position], position, places)
  }
}

spec fn is_holding_a_stop(cell: [u8], position: Int, places: Places) -> Bool {
  (first_line, some(rest)) = cell.cut('\n') else return false
  any line in (rest + first_line).parts('\n') { is_stop_line(line, position, places) }
}

spec fn is_stop_line(line: [u8], quoted: Int, places: Places) -> Bool {
  line.parts(',').size >= places.count
    and degrees.is_coordinate(cell_in(line, places.latitude, quoted, places).trim(), :latitude)
    and degrees.is_coordinate(cell_in(line, places.longitude, quoted, places).trim(), :longitude)
}

// A column that comes after the quoted one is counted from the line's end.
spec fn cell_in(line: [u8], column: Int, quoted: Int, places: Places) -> [u8] {
  cells = line.parts(',')
  cells.get(if column > quoted { cells.size - (places.count - column) } else { column }) else []
}

// Notices stops that a pair of stray quotes has swallowed.
//
// These two lines are valid CSV for one row, whose last cell has a line break:
//
//     Depot,53.8,-1.5,"Ring twice
//     Quay,53.9,-1.6,Pipe of 12"
//
// A label can't hide a stop that way, since it has no line breaks. A note may well have some, so
// it's refused only if it holds a stop's coordinates, just where the header puts them.
import ./columns { Columns }
import ./degrees { Axis }

// Returns whether any of a row's cells that aren't packed holds another stop.
pub fn hide_a_stop(cells: [Text], layout: Columns) -> Bool {
  for position, cell in cells {
    if not layout.is_packed(position) and holds_a_stop(cell, position, layout) { return true }
  }

  false
}

// Such a cell has the end of one row, any whole rows, and then the start of another. So moving its
// first line to its end makes every line a whole row.
fn holds_a_stop(cell: [u8], position: Size, layout: Columns) -> Bool {
  (first_line, some(rest)) = cell.cut('\n') else return false
  concat([rest, first_line]).split('\n').any(line => is_stop(line, position, layout))
}

fn is_stop(line: [u8], quoted: Size, layout: Columns) -> Bool {
  cells = line.split(',').list()

  // Any spare commas are taken to be in the column that was meant to be quoted.
  spare = cells.size - layout.count
  latitude = layout.latitude + if layout.latitude > quoted { spare } else { 0 }
  longitude = layout.longitude + if layout.longitude > quoted { spare } else { 0 }
  spare >= 0
    and is_coordinate(cells[latitude], :latitude)
    and is_coordinate(cells[longitude], :longitude)
}

fn is_coordinate(cell: [u8], axis: Axis) -> Bool {
  _ = degrees.parse(cell.trim(), axis, 0) catch _ { return false }
  true
}

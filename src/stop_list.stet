// The text layout: CSV with a header, and then a line for each stop.
//
// The header says which column is which, and shows that the input arrived at all.
import csv
import ./columns { Columns, LabelName, Places, bytes_of, default_label }
import ./degrees { Axis, Precision, Steps }
import ./left_out
import ./route { Label, Route, Stop }

part proofs/stop_list

const header: List<Text> = ["label", "latitude", "longitude"]

pub data Mistake { line: Int, problem: Problem }

pub type Problem =
  | not_utf8
  | bad_csv(csv.ErrorKind)
  | no_header(label_name: Text)
  | bad_header(columns.Problem)
  | wrong_cell_count(expected: Int, found: Int)
  | bad_label
  | bad_coordinate(Axis, degrees.Problem)
  | bad_left_out(left_out.Problem)
  | coordinate_for_name

// Reads a whole list, or fails at its first mistake. Each stop is rounded from its own text, so its
// error doesn't depend on any other stop's.
pub fn parse(input: [u8], precision: Precision, label_name: LabelName = default_label) -> Route
    fails Mistake {
  claim never panics
  claim succeeds == is_list(input, label_name)

  // Each row becomes one stop, in order, with its own label and from its own coordinates.
  claim if succeeds {
    result.precision == precision
      and are_rounded_from(result.stops, stop_rows(input, label_name), precision)
  }

  text = input.utf8() else fail Mistake { line: first_invalid_line(input), problem: :not_utf8 }
  var rows = csv.reader(text, ',')
  if not next_row(edit rows) {
    fail Mistake { line: rows.line, problem: :no_header(label_name) }
  }

  header_line = rows.line
  columns = parse_header(rows.row, label_name) catch problem {
    fail Mistake { line: header_line, problem }
  }

  // This is only a mistake if no row follows, which isn't known until the end. It's worked out now
  // because reading the next row overwrites the header's cells.
  has_coordinate_for_name = left_out.has_coordinate_for_name(rows.row, columns)

  prove columns.places() == places_of(input, label_name)
  var stops = List<Stop>()
  while next_row(edit rows) {
    invariant rows.separator_byte() == ',' and not rows.is_exact()
    invariant not rows.has_failed() and rows.names.size == 0 and rows.max_cells == max_cells()
    invariant is_csv(input) == csv.is_table(rows.remaining(), ',', max_cells())
    invariant every row in later_rows(input)[..stops.size] { is_list_row(row, columns.places()) }
    invariant later_rows(input)[stops.size..] == csv.table_of(rows.remaining(), ',')
    invariant are_rounded_from(stops, stop_rows(input, label_name)[..stops.size], precision)

    stop = parse_stop(rows.row, columns, precision) catch problem {
      fail Mistake { line: rows.line, problem }
    }

    prove bytes_of(rows.row) == later_rows(input)[stops.size]
    prove is_rounded_from(stop, stop_rows(input, label_name)[stops.size], precision)
    stops.push(stop)
  }

  if stops.is_empty() and has_coordinate_for_name {
    fail Mistake { line: header_line, problem: :coordinate_for_name }
  }

  Route { precision, stops }
}

pub fn format(route: Route) -> Text {
  claim never panics

  // It's a plain list that has a row for each stop, in order, with no rounding.
  claim is_plain_list(result) and are_exact_text_of(later_rows(result), route)

  var text = ""
  spec var rows: List<List<Text>> = []
  csv.add_exact_row(edit text, header, ',', :lf)
  for i, stop in route.stops {
    invariant text == line_of(header) + lines_of(rows) and rows.size == i
    invariant every k, row in rows {
      is_plain_row(bytes_of(row))
        and is_exact_text_of(bytes_of(row), route.stops[k], route.precision)
    }

    latitude = degrees.format(stop.latitude, route.precision)
    longitude = degrees.format(stop.longitude, route.precision)
    proof degrees.exact_text_is_coordinate(stop.latitude, latitude, :latitude, route.precision)
    proof degrees.exact_text_is_coordinate(stop.longitude, longitude, :longitude, route.precision)
    spec rows = rows + [[stop.label, latitude, longitude]]
    csv.add_exact_row(edit text, [stop.label, latitude, longitude], ',', :lf)
  }

  proof list_reads_back(text, rows)
  text
}

// Parsing undoes formatting, for a route of any length.
pub proof fn reads_back(route: Route) {
  claim parse(format(route), route.precision) == route

  list = format(route)
  plain_list_is_read_as_it_stands(list)
  back = parse(list, route.precision)
  prove every i, stop in route.stops { back.stops[i] == stop } by {
    row = later_rows(list)[i]
    degrees.exact_text_is_coordinate(stop.latitude, row[1], :latitude, route.precision)
    degrees.exact_text_is_coordinate(stop.longitude, row[2], :longitude, route.precision)
    degrees.exact_text_is_not_moved(stop.latitude, back.stops[i].latitude, row[1], route.precision)
    degrees.exact_text_is_not_moved(
      stop.longitude,
      back.stops[i].longitude,
      row[2],
      route.precision,
    )
  }
}

// A plain list needs no name for its label, and its rows are its stops' cells.
pub proof fn plain_list_is_read_as_it_stands(list: [u8]) {
  require is_plain_list(list)

  claim is_list(list, default_label) and stop_rows(list, default_label) == later_rows(list)
}

// Stray quotes and zeroed bytes lose a stop by making one cell of two lines' text. No accepted list
// has such a cell, in any column, unless `--label` names a column with a control character.
pub proof fn no_line_is_swallowed(list: [u8], label_name: LabelName) {
  require is_list(list, label_name), every byte in label_name.bytes.trim() { byte >= ' ' }

  claim every row in rows_of(list) {
    every cell in row { is_from_one_line(cell) }
  }

  prove every i, row in rows_of(list) {
    every cell in row { is_from_one_line(cell) }
  } by {
    places = places_of(list, label_name)
    if i == 0 {
      columns.name_is_printable(row, :label(label_name))
      columns.name_is_printable(row, :coordinate(:latitude))
      columns.name_is_printable(row, :coordinate(:longitude))
    } else {
      prove row == later_rows(list)[i - 1]
      degrees.coordinate_is_printable(row[places.latitude].trim(), :latitude)
      degrees.coordinate_is_printable(row[places.longitude].trim(), :longitude)
    }

    prove is_from_one_line(row[places.label])
    prove is_from_one_line(row[places.latitude])
    prove is_from_one_line(row[places.longitude])
    prove left_out.are_sound(row, places)
  }
}

// A stray quote is often noticed many lines later, so this reports the line where the row starts.
fn next_row(edit rows: csv.Reader) -> Bool fails Mistake {
  rows.next() catch e { fail Mistake { line: rows.line, problem: :bad_csv(e.kind) } }
}

fn parse_header(cells: [Text], label_name: LabelName) -> Columns fails Problem {
  claim succeeds == is_header(bytes_of(cells), label_name)
  claim if succeeds {
    result.places() == columns.places_in(bytes_of(cells), label_name)
  }

  found = columns.find(cells, label_name) catch problem { fail :bad_header(problem) }
  left_out.check(cells, found) catch problem { fail :bad_left_out(problem) }
  found
}

fn parse_stop(cells: [Text], columns: Columns, precision: Precision) -> Stop fails Problem {
  claim succeeds == is_list_row(bytes_of(cells), columns.places())
  claim if succeeds {
    result.is_on_map(precision)
      and is_rounded_from(result, three_cells(bytes_of(cells), columns.places()), precision)
  }

  if cells.size != columns.count { fail :wrong_cell_count(columns.count, cells.size) }
  stop = Stop {
    label: Label.of(cells[columns.label]) else fail :bad_label,
    latitude: parse_coordinate(cells[columns.latitude], :latitude, precision),
    longitude: parse_coordinate(cells[columns.longitude], :longitude, precision),
  }

  left_out.check(cells, columns) catch problem { fail :bad_left_out(problem) }
  stop
}

fn parse_coordinate(cell: Str, axis: Axis, precision: Precision) -> Steps fails Problem {
  degrees.parse(cell.trim(), axis, precision) catch problem { fail :bad_coordinate(axis, problem) }
}

// Returns the number of the first line that isn't UTF-8.
fn first_invalid_line(input: [u8]) -> Int {
  var number = 1
  for line in input.split('\n') {
    if line.utf8() is none { break }
    number += 1
  }

  number
}

// ## What a list means

pub spec fn is_list(list: [u8], label_name: Str) -> Bool {
  is_utf8(list)
    and is_csv(list)
    and rows_of(list).size > 0
    and is_header(rows_of(list)[0], label_name)
    and every row in later_rows(list) { is_list_row(row, places_of(list, label_name)) }
    and if later_rows(list).size == 0 {
      not left_out.any_coordinate_for_name(rows_of(list)[0], places_of(list, label_name))
    }
}

// The library's limit on the cells in a row, which is too large to matter and has no public name.
spec fn max_cells() -> Int { csv.reader("", ',').max_cells }

spec fn is_csv(list: [u8]) -> Bool { csv.is_table(csv.without_bom(list, true), ',', max_cells()) }

spec fn is_header(row: [List<u8>], label_name: Str) -> Bool {
  columns.has_columns(row, label_name)
    and left_out.are_sound(row, columns.places_in(row, label_name))
}

spec fn rows_of(list: [u8]) -> List<List<List<u8>>> {
  csv.table_of(csv.without_bom(list, true), ',')
}

spec fn places_of(list: [u8], label_name: Str) -> Places {
  columns.places_in(rows_of(list).first() else [], label_name)
}

pub spec fn later_rows(list: [u8]) -> List<List<List<u8>>> {
  if rows_of(list).size == 0 { [] } else { rows_of(list)[1..] }
}

// The label, latitude and longitude of each row after the header.
pub spec fn stop_rows(list: [u8], label_name: Str) -> List<List<List<u8>>> {
  later_rows(list).map(row => three_cells(row, places_of(list, label_name)))
}

spec fn three_cells(row: [List<u8>], places: Places) -> List<List<u8>> {
  [
    row.get(places.label) else [],
    row.get(places.latitude) else [],
    row.get(places.longitude) else [],
  ]
}

// A valid row of any list. It has all of the header's cells, and its three would make a plain row.
spec fn is_list_row(row: [List<u8>], places: Places) -> Bool {
  row.size == places.count
    and is_plain_row(three_cells(row, places))
    and left_out.are_sound(row, places)
}

// A list whose header is label,latitude,longitude, as `format` writes.
pub spec fn is_plain_list(list: [u8]) -> Bool {
  is_utf8(list)
    and is_csv(list)
    and rows_of(list).size > 0
    and is_plain_header(rows_of(list)[0])
    and every row in later_rows(list) { is_plain_row(row) }
}

spec fn is_plain_header(row: [List<u8>]) -> Bool {
  row.size == 3
    and row[0].trim().lower_ascii() == "label"
    and row[1].trim().lower_ascii() == "latitude"
    and row[2].trim().lower_ascii() == "longitude"
}

// A valid row of a plain list, which is just a label, a latitude and a longitude.
spec fn is_plain_row(row: [List<u8>]) -> Bool {
  row.size == 3
    and (every byte in row[0] { byte >= ' ' and byte != 0x7f })
    and degrees.is_coordinate(row[1].trim(), :latitude)
    and degrees.is_coordinate(row[2].trim(), :longitude)
}

// A zero byte may be where a line break was.
spec fn is_from_one_line(cell: [u8]) -> Bool {
  every byte in cell.trim() { byte != '\n' and byte != '\r' and byte != 0 }
}

// ## How a stop matches a plain row

// What `parse` gives: the row's label, and its coordinates rounded to the nearest step.
pub spec fn is_rounded_from(stop: Stop, row: [List<u8>], precision: Int) -> Bool {
  row.size == 3
    and stop.label == row[0]
    and degrees.is_rounded(stop.latitude, row[1].trim(), precision)
    and degrees.is_rounded(stop.longitude, row[2].trim(), precision)
}

pub spec fn are_rounded_from(stops: [Stop], rows: [List<List<u8>>], precision: Int) -> Bool {
  stops.size == rows.size and every i, stop in stops { is_rounded_from(stop, rows[i], precision) }
}

// What `format` gives: the stop's label, and its coordinates with no rounding and no spaces.
spec fn is_exact_text_of(row: [List<u8>], stop: Stop, precision: Int) -> Bool {
  row.size == 3
    and row[0] == stop.label
    and degrees.is_exactly(stop.latitude, row[1], precision)
    and degrees.is_exactly(stop.longitude, row[2], precision)
}

pub spec fn are_exact_text_of(rows: [List<List<u8>>], route: Route) -> Bool {
  rows.size == route.stops.size
    and every i, row in rows { is_exact_text_of(row, route.stops[i], route.precision) }
}

// ## Messages

pub Mistake is Shown {
  fn text(self) -> Text { "line {@line}: {@problem.message()}" }
}

fn Problem.message(self) -> Text {
  match self {
    :not_utf8 => "the text isn't UTF-8"
    :bad_csv(kind) => "{kind.message()}"
    :no_header(label_name) =>
      "the list has to start with a header, such as {label_name},latitude,longitude"
    :bad_header(problem) => problem.message()
    :wrong_cell_count(expected, found) =>
      "expected {expected} cells, as in the header, but found {found}"
    :bad_label => "the label has a line break or another control character"
    :bad_coordinate(axis, :not_a_number) =>
      "the {axis.name} isn't a decimal number, such as -12.345"
    :bad_coordinate(axis, :out_of_range) =>
      "the {axis.name} isn't from -{axis.max_degrees} to {axis.max_degrees}"
    :bad_left_out(problem) => problem.message
    :coordinate_for_name => "the header has a number for a column's name, and no row follows it, "
      + "so line breaks may be missing"
  }
}

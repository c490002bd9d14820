// These tests go through whole lists, since what matters is that a faulty one is refused.
import ./sample_lists { export_of, first_line, refusal }
import ./samples { Piece, Sketch, route_of }
import ./stop_list { Mistake, format, parse }

const swallowed = "a cell has a line break, so look for a stray quote"
const zeroed = "a cell has a zero byte, so the file may be damaged"

// What else may be wrong with a line that has a stray quote.
type Flaw = nothing | no_coordinates | comma_in_label | missing_cell

// The line for stop `number`, or the header for 0, with a note in this position.
fn line_with(note: Str, position: Int, number: Int, flaw: Flaw) -> Text {
  var cells: List<Text> = match (number, flaw) {
    (0, _) => ["lng", "label", "lat", "driver"]
    (_, :nothing) => ["-10{number}", "Stop {number}", "{number}", "Al"]
    (_, :no_coordinates) => ["", "Stop {number}", "", "Al"]
    (_, :comma_in_label) => ["-10{number}", "Stop {number}, Leeds", "{number}", "Al"]
    (_, :missing_cell) => ["-10{number}", "Stop {number}", "{number}"]
  }

  cells.insert(min(position, cells.size), note)
  cells.join(",")
}

// A header and four stops, each with a note in this position.
fn sound_lines(note: Str, position: Int) -> List<Text> {
  List.filled_by(5, number => line_with(note, position, number, :nothing))
}

// ## Line breaks

test "stray quotes in another column can't swallow stops, wherever it is" {
  position = each(0..=4)
  (opening, closing) = each(("\"", "\""), ("\"Ring, then wait", "12\""))
  (first, last) = each((1, 2), (1, 4), (3, 4))
  line_ending = each("\n", "\r\n", "\n\n")
  var lines = sound_lines("x", position)
  lines[first] = line_with(opening, position, first, :nothing)
  lines[last] = line_with(closing, position, last, :nothing)
  expect refusal(lines.join(line_ending))
    == "line {1 + first * line_ending.count("\n")}: {swallowed}"
}

test "a list with two stray quotes is refused, whatever else is wrong with their lines" {
  position = each(0..=4)
  (first, last) = each((0, 1), (1, 2), (1, 4))
  line_ending = each("\n", "\r\n", "\r")
  var lines = sound_lines("x", position)
  lines[first] = line_with("\"Ring", position, first, each(Flaw.all))
  lines[last] = line_with("12\"", position, last, each(Flaw.all))

  var list = ""
  for i, line in lines {
    list += line + if first <= i < last { line_ending } else { "\n" }
  }

  expect parse(list, 5) fails Mistake { line: first + 1, .. }
}

test "a stray quote in the header can't swallow the first stop" {
  var lines = sound_lines("x", 4)
  lines[0] = line_with("\"notes", 4, 0, :nothing)
  lines[1] = line_with("12\"", 4, 1, :nothing)
  expect refusal(lines.join("\n")) == "line 1: {swallowed}"
}

test "a note or a column's name can't have a line break, even if it's a real one" {
  note = each("\n", "\r", "Ring twice\r\nthen wait")
  expect refusal("label,lat,lng,\"{note}\"\nDepot,1,2,\n") == "line 1: {swallowed}"
  expect refusal("\"{note}\",label,lat,lng\n,Depot,1,2\n") == "line 1: {swallowed}"
  expect refusal("label,lat,lng,notes\nDepot,1,2,\"{note}\"\n") == "line 2: {swallowed}"
  expect refusal("notes,label,lat,lng\n\"{note}\",Depot,1,2\n") == "line 2: {swallowed}"
}

test "a note or a column's name may have commas and numbers" {
  note = "Flats 2, 4, 6, 8, 10"
  expected = first_line + "Depot,1,2\n"
  expect format(parse("label,lat,lng,\"{note}\"\nDepot,1,2,\"{note}\"\n", 0)) == expected
  expect format(parse("\"{note}\",label,lat,lng\n\"{note}\",Depot,1,2\n", 0)) == expected
}

// ## Zero bytes

test "a list is refused wherever a block of it is zeroed, by the line where the block starts" {
  position = each(0..=4)
  block_size = each(1, 7, 32, 64)
  note = each("Ring twice at the side door", "\"Ring twice, then wait\"")
  list = (sound_lines(note, position).join("\r\n") + "\r\n").bytes
  expect parse(list, 5).stops.size == 4

  for start in 0..list.size {
    end = min(start + block_size, list.size)
    damaged = concat([list[..start], List.filled(end - start, u8(0)), list[end..]])
    line = 1 + list[..start].count(byte => byte == '\n')
    expect refusal(damaged).starts_with("line {line}: ")
  }
}

test "any other control character is allowed in a note or a column's name" {
  byte = u8(each(0..128))
  note = if byte == '"' { "\"\"" } else { "{Char(byte)}" }
  (in_header, in_row) = match byte {
    0 => ("line 1: {zeroed}", "line 2: {zeroed}")
    '\r' | '\n' => ("line 1: {swallowed}", "line 2: {swallowed}")
    else => ("accepted", "accepted")
  }

  expect refusal("label,lat,lng,\"{note}\"\nDepot,1,2,\n") == in_header
  expect refusal("label,lat,lng,notes\nDepot,1,2,\"{note}\"\n") == in_row
}

test "a line break or a zero byte is reported after a row's other mistakes" {
  note = each("\"\n\"", "\u{0}")
  start = "notes,label,lat,lng\n{note},"
  expect refusal(start + "a,1\n") == "line 2: expected 4 cells, as in the header, but found 3"
  expect refusal(start + "\t,1,2\n")
    == "line 2: the label has a line break or another control character"
  expect refusal(start + "a,91,2\n") == "line 2: the latitude isn't from -90 to 90"
  expect refusal(start + "a,1,181\n") == "line 2: the longitude isn't from -180 to 180"
  expect refusal("{note},lat,lng\n") == "line 1: the header has no column called \"label\""
}

test "of a line break and a zero byte, the leftmost is reported" {
  (first, second, message) = each(("\n", "\u{0}", swallowed), ("\u{0}", "\n", zeroed))
  start = "notes,label,lat,lng,driver\n"
  expect refusal(start + "\"Ring{first}\",a,1,2,\"{second}\"\n") == "line 2: {message}"
  expect refusal(start + ",a,1,2,\"{first}{second}\"\n") == "line 2: {message}"
}

// ## Lost line breaks

test "a list of stops is refused without its line breaks, whatever took their place" (
  first: Sketch,
  rest: List<Sketch>,
  others: List<Piece>,
  seed: u64,
) {
  route = route_of([first] + rest, 7)
  export = export_of(route, others.map(piece => piece.text), seed)
  for replacement in ["", " ", ",", "\t", "\u{85}"] {
    expect parse(export.replace("\r\n", replacement), 5) fails Mistake { line: 1, .. }
  }
}

test "a header alone is refused by its own line if a name would be a longitude" {
  name = each("53.8", "0", "-180", "+180.0", " 12\t")
  for header_row in ["{name},label,lat,lng", "label,lat,lng,notes,\"{name}\""] {
    expect parse(header_row, 5) fails Mistake { line: 1, problem: :coordinate_for_name }
    expect parse("\n\r\n{header_row}\n\n\r\n", 5) fails Mistake {
      line: 3,
      problem: :coordinate_for_name,
    }
  }

  expect refusal("label,lat,lng,{name}\nDepot,1,2,\n") == "accepted"
  expect refusal("label,lat,lng,{name}\nDepot,1,2\n")
    == "line 2: expected 4 cells, as in the header, but found 3"
}

test "any other header alone is a route with no stops" {
  name = each("", "2027", "180.000001", ".5", "1e1", "12 kg")
  expect parse("label,lat,lng,{name}\n", 5).stops.is_empty()
  expect parse("12,lat,lng,{name}\n", 5, "12").stops.is_empty()
}

test "a header's other mistakes are reported ahead of lost line breaks" {
  expect refusal("12,lat,lng\n") == "line 1: the header has no column called \"label\""
  expect refusal("12,label,lat,lng,\u{0}\n") == "line 1: {zeroed}"
}

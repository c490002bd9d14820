import ./sample_lists { export_of, first_line, refusal }
import ./samples { Piece, Sketch, route_of }

test "a list is read in order, and written back at its precision" {
  route = parse(first_line + "Depot,52.520008,13.4\n\"Joe's, \"\"rear\"\"\",-1,-0.00004\n,0,0\n", 4)
  expect route.stops == [
    Stop { label: "Depot", latitude: 525_200, longitude: 134_000 },
    Stop { label: "Joe's, \"rear\"", latitude: -10_000, longitude: 0 },
    Stop { label: "", latitude: 0, longitude: 0 },
  ]

  expect format(route)
    == first_line
      + "Depot,52.5200,13.4000\n\"Joe's, \"\"rear\"\"\",-1.0000,0.0000\n,0.0000,0.0000\n"
}

test "a spreadsheet's line endings, blank lines and spaces around numbers are allowed" {
  route = parse("\u{feff}Label, Latitude, Longitude\r\n\r\n a , 1 , 2 \r\nb,3,4", 0)
  expect format(route) == first_line + " a ,1,2\nb,3,4\n"
}

test "a line break in the spaces around a coordinate or a name is allowed" {
  expect format(parse("\"label\n\",latitude,longitude\na,\"\n1\",\"2\r\n\"\n", 0))
    == first_line + "a,1,2\n"
}

test "a header alone is a route with no stops" { expect parse(first_line, 5).stops.is_empty() }

test "a list without a header is refused" {
  expect refusal("")
    == "line 1: the list has to start with a header, such as label,latitude,longitude"
  expect refusal("Depot,1,2\n") == "line 1: the header has no column called \"label\""
}

test "a wrong header is reported by its own line" {
  expect refusal("\n\r\nlabel,lng\nDepot,1\n")
    == "line 3: the header has no latitude column (latitude or lat)"
}

test "a coordinate goes by its column's name, and not its place" {
  expect format(parse("label,longitude,latitude\nDepot,100,2\n", 0)) == first_line + "Depot,2,100\n"
  expect refusal("label,longitude,latitude\nDepot,2,100\n")
    == "line 2: the latitude isn't from -90 to 90"
}

test "a row's mistakes are reported as label, latitude, longitude, wherever those are" {
  expect refusal("lng,lat,label\nx,x,\t\n")
    == "line 2: the label has a line break or another control character"
  expect refusal("lng,lat,label\n200,200,a\n") == "line 2: the latitude isn't from -90 to 90"
}

test "a row needs all of the header's cells, even those that aren't packed" {
  start = "label,lat,lng,notes\nDepot,1,\"2\n\",Ring twice\n"
  expect refusal(start + "a,1,2\n") == "line 4: expected 4 cells, as in the header, but found 3"
  expect refusal(start + "a,1,2,,\n") == "line 4: expected 4 cells, as in the header, but found 5"
}

test "one bad line refuses the list, and is named" {
  start = first_line + "Depot,1,2\n\n"
  expect refusal(start + "a,1\n") == "line 4: expected 3 cells, as in the header, but found 2"
  expect refusal(start + "a,52,5,13,4\n")
    == "line 4: expected 3 cells, as in the header, but found 5"
  expect refusal(start + "a,,2\n") == "line 4: the latitude isn't a decimal number, such as -12.345"
  expect refusal(start + "a,91,2\n") == "line 4: the latitude isn't from -90 to 90"
  expect refusal(start + "a,1,-181\n") == "line 4: the longitude isn't from -180 to 180"
  expect refusal(start + "\"a,1,2\nb,3,4\n") == "line 4: a quote isn't closed"
  expect refusal(concat([start, [0xff], ",1,2\n"])) == "line 4: the text isn't UTF-8"
}

test "a mistake in quoting, or a lone CR, is reported by the first line of its row" {
  above = each("", "\u{feff}\r\n\n", first_line, first_line + "Depot,\"1\n\n\",2\r\n\r\n\n")

  earlier_cells = each("", "a,", "\"a\nb\",", "\"\r\n\",\"\n\n\",")
  (cell, message) = each(
    ("12\"", "an unquoted cell contains a quote"),
    ("\"a\"b", "there's text after a cell's closing quote"),
    ("\"a\n\nb\"c", "there's text after a cell's closing quote"),
    ("\"a\nb", "a quote isn't closed"),
    ("\ra", "a CR isn't followed by an LF"),
    ("\"a\nb\"\rc", "a CR isn't followed by an LF"),
  )

  expect refusal(above + earlier_cells + cell + "\nQuay,3,4\n")
    == "line {1 + above.count("\n")}: {message}"
}

test "text that isn't UTF-8 is reported first, and by its own line" {
  expect refusal(concat([first_line, "12\",1,2\n\"a\n", [0xff], "\",1,2\n"]))
    == "line 4: the text isn't UTF-8"
}

test "stray quotes can't merge two stops into one" {
  expect refusal(first_line + "\"a,1,2\nb\",3,4\n")
    == "line 2: the label has a line break or another control character"
}

test "any route reads back from its text" (sketches: List<Sketch>, precision: Precision) {
  route = route_of(sketches, precision)
  expect parse(format(route), precision) == route
}

test "an export gives the same route as its plain list, with any other columns in any order" (
  sketches: List<Sketch>,
  others: List<List<Piece>>,
  seed: u64,
) {
  fine = route_of(sketches, 7)
  fillers = others.map(pieces => pieces.map(piece => piece.text).join(""))
  expect parse(export_of(fine, fillers, seed), 5) == parse(format(fine), 5)
}

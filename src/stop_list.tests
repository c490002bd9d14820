import ./samples { Sketch, route_of }

const first_line = "label,latitude,longitude\n"

fn refusal(input: [u8]) -> Text {
  _ = parse(input, 5) catch mistake { return "{mistake}" }
  "accepted"
}

test "a list is read in order, and written back at its precision" {
  route = parse(first_line + "Depot,52.520008,13.4\n\"Joe's, \"\"rear\"\"\",-1,-0.00004\n,0,0\n", 4)
  expect route.stops == [
    Stop { label: "Depot", latitude: 525_200, longitude: 134_000 },
    Stop { label: "Joe's, \"rear\"", latitude: -10_000, longitude: 0 },
    Stop { label: "", latitude: 0, longitude: 0 },
  ]

  expect format(route)
    == first_line
      + "Depot,52.5200,13.4000\n\"Joe's, \"\"rear\"\"\",-1.0000,0.0000\n,0.0000,0.0000\n"
}

test "a spreadsheet's line endings, blank lines and spaces around numbers are allowed" {
  route = parse("\u{feff}Label, Latitude, Longitude\r\n\r\n a , 1 , 2 \r\nb,3,4", 0)
  expect format(route) == first_line + " a ,1,2\nb,3,4\n"
}

test "a header alone is a route with no stops" { expect parse(first_line, 5).stops.is_empty() }

test "a list without the header is refused" {
  expect refusal(each("", "Depot,1,2\n", "label,longitude,latitude\nDepot,1,2\n"))
    == "line 1: the list has to start with the header label,latitude,longitude"
}

test "one bad line refuses the list, and is named" {
  start = first_line + "Depot,1,2\n\n"
  expect refusal(start + "a,1\n")
    == "line 4: expected 3 cells (label,latitude,longitude), but found 2"
  expect refusal(start + "a,52,5,13,4\n")
    == "line 4: expected 3 cells (label,latitude,longitude), but found 5"
  expect refusal(start + "a,,2\n") == "line 4: the latitude isn't a decimal number, such as -12.345"
  expect refusal(start + "a,91,2\n") == "line 4: the latitude isn't from -90 to 90"
  expect refusal(start + "a,1,-181\n") == "line 4: the longitude isn't from -180 to 180"
  expect refusal(start + "\"a,1,2\nb,3,4\n") == "line 4: a quote isn't closed"
  expect refusal(concat([start, [0xff], ",1,2\n"])) == "line 4: the text isn't UTF-8"
}

test "stray quotes can't merge two stops into one" {
  expect refusal(first_line + "\"a,1,2\nb\",3,4\n")
    == "line 2: the label has a line break or another control character"
}

test "any route reads back from its text" (sketches: List<Sketch>, precision: Precision) {
  route = route_of(sketches, precision)
  expect parse(format(route), precision) == route
}

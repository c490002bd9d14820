import ./samples { Sketch, route_of }

test "the layout, worked by hand" {
  route = Route {
    precision: 2,
    stops: [
      Stop { label: "A", latitude: 5252, longitude: -700 },
      Stop { label: "Bb", latitude: 5253, longitude: -702 },
    ],
  }

  file = concat([
    ['P', 'S', 'R', 1, 12],
    [2],
    [1, 'A', 0x88, 0x52, 0xf7, 0x0a],
    [2, 'B', 'b', 2, 3],
    [0x8b, 0x85, 0x40, 0x5d],
  ])

  expect encode(route) == file
  expect decode(file) == route
}

test "any route reads back" (sketches: List<Sketch>, precision: Precision) {
  route = route_of(sketches, precision)
  expect decode(encode(route)) == route
}

test "a jump between opposite corners of the map fits at the finest precision" {
  corner = Sketch { label: [], north: 900_000_000_000_000_000, east: 1_800_000_000_000_000_000 }
  opposite = Sketch { label: [], north: -corner.north, east: -corner.east }
  route = route_of([corner, opposite, corner], 16)
  expect decode(encode(route)) == route
}

// A faulty packer could write any of these, with a checksum that matches.
table BadBody           | bytes: [u8] {
  empty                 | []
  precision_too_fine    | [17]
  half_a_stop           | [0, 1, 'A', 2]
  label_past_the_end    | [0, 9, 'A', 2, 2]
  huge_label            | [0, 0xff, 0xff, 0xff, 0xff, 0xff, 0xff, 0xff, 0xff, 0xff, 1]
  label_not_utf8        | [0, 1, 0xff, 2, 2]
  label_with_escape     | [0, 1, 0x1b, 2, 2]
  padded_number         | [0, 0, 0x82, 0, 2]
  walks_past_the_pole   | [0, 0, 100, 0, 0, 100, 0]
  change_that_overflows | [0, 0, 2, 0, 0, 0xfe, 0xff, 0xff, 0xff, 0xff, 0xff, 0xff, 0xff, 0xff, 1, 0]
}

test "a good envelope around a bad body is refused" {
  expect decode(envelope.seal(each(BadBody.all).bytes)) fails :damaged
}

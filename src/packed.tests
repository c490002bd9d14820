import ./samples { Sketch, route_of }

test "the layout, worked by hand" {
  route = Route {
    precision: 2,
    stops: [
      Stop { label: "A", latitude: 5252, longitude: -700 },
      Stop { label: "Bb", latitude: 5253, longitude: -702 },
    ],
  }

  file = concat([
    ['P', 'S', 'R', 1, 12],
    [2],
    [1, 'A', 0x88, 0x52, 0xf7, 0x0a],
    [2, 'B', 'b', 2, 3],
    [0x8b, 0x85, 0x40, 0x5d],
  ])

  expect encode(route) == file
  expect decode(file) == route
}

test "any route reads back" (sketches: List<Sketch>, precision: Precision) {
  route = route_of(sketches, precision)
  expect decode(encode(route)) == route
}

test "a jump between opposite corners of the map fits at the finest precision" {
  corner = Sketch { label: [], north: 900_000_000_000_000_000, east: 1_800_000_000_000_000_000 }
  opposite = Sketch { label: [], north: -corner.north, east: -corner.east }
  route = route_of([corner, opposite, corner], 16)
  expect decode(encode(route)) == route
}

// A faulty packer could write any of these, with a checksum that matches.
table BadBody           | bytes: [u8] {
  empty                 | []
  precision_too_fine    | [17]
  half_a_stop           | [0, 1, 'A', 2]
  label_past_the_end    | [0, 9, 'A', 2, 2]
  huge_label            | [0, 0xff, 0xff, 0xff, 0xff, 0xff, 0xff, 0xff, 0xff, 0xff, 1]
  label_not_utf8        | [0, 1, 0xff, 2, 2]
  label_with_escape     | [0, 1, 0x1b, 2, 2]
  padded_number         | [0, 0, 0x82, 0, 2]
  walks_past_the_pole   | [0, 0, 100, 0, 0, 100, 0]
  change_that_overflows | [0, 0, 2, 0, 0, 0xfe, 0xff, 0xff, 0xff, 0xff, 0xff, 0xff, 0xff, 0xff, 1, 0]
}

test "a good envelope around a bad body is refused" {
  expect decode(envelope.seal(:route, each(BadBody.all).bytes)) fails :damaged
}

// The proofs stop at one damaged byte. A noisy link tends to damage several in a row.
test "a burst of damage is refused" (sketches: List<Sketch>, position: u16, burst: u32) {
  var file = encode(route_of(sketches, 5))
  start = Int(position) % (file.size - 3)
  for i, flips in burst.le_bytes() { file[start + i] ^= flips }
  if burst != 0 { expect decode(file) fails _ }
}

test "a file that has lost bytes from its middle is refused" (
  sketches: List<Sketch>,
  position: u16,
) {
  file = encode(route_of(sketches, 5))
  start = Int(position) % file.size
  for end in start + 1..=file.size { expect decode(concat([file[..start], file[end..]])) fails _ }
}

test "a stop's size grows with its distance from the one before, and not from 0, 0" {
  first = Sketch { label: [], north: 5_252_000, east: 1_340_000 }
  alone = encode(route_of([first], 5)).size
  for (steps, size) in [(0, 1), (63, 1), (-64, 1), (64, 2), (8191, 2), (8192, 3), (-1_048_577, 4)] {
    second = Sketch { ..first, north: first.north + steps, east: first.east + steps }
    expect encode(route_of([first, second], 5)).size == alone + 1 + 2 * size
  }
}

import ./degrees { Precision }
import ./route { Stop }
import ./samples { Sketch, route_of }

test "the layout, worked by hand" {
  added = Route { precision: 2, stops: [Stop { label: "A", latitude: 5252, longitude: -700 }] }
  update = Update {
    old_fingerprint: 0x0807_0605_0403_0201,
    new_fingerprint: 9,
    changes: Changes { added, runs: [Run { start: 300, count: 1 }, Run { start: 0, count: 128 }] },
  }

  body = concat([
    [1, 2, 3, 4, 5, 6, 7, 8],
    [9, 0, 0, 0, 0, 0, 0, 0],
    [7, 2, 1, 'A', 0x88, 0x52, 0xf7, 0x0a],
    [0xac, 2, 1],
    [0, 0x80, 1],
  ])

  file = encode(update)
  expect file[..file.size - 4] == concat([['P', 'S', 'U', 1, 30], body])
  expect decode(file) == update
}

test "any update reads back" (
  old_fingerprint: u64,
  new_fingerprint: u64,
  sketches: List<Sketch>,
  precision: Precision,
  runs: List<Run>,
) {
  added = route_of(sketches, precision)
  update = Update { old_fingerprint, new_fingerprint, changes: Changes { added, runs } }
  expect decode(encode(update)) == update
}

// A faulty program could write any of these after the fingerprints, with a checksum that matches.
table BadEnding      | bytes: [u8] {
  empty              | []
  no_precision       | [0]
  added_past_the_end | [2, 5]
  half_a_stop        | [4, 5, 1, 'A', 2]
  half_a_run         | [1, 5, 0]
  padded_number      | [1, 5, 0x80, 0, 1]
  huge_count         | [1, 5, 0, 0xff, 0xff, 0xff, 0xff, 0xff, 0xff, 0xff, 0xff, 0xff, 1]
}

test "a good envelope around a bad body is refused" {
  fingerprints = List.filled(16, u8(0))
  body = concat([fingerprints, each(BadEnding.all).bytes])
  expect decode(envelope.seal(:update, body)) fails :damaged
}

test "a good envelope around a part of the fingerprints is refused" {
  expect decode(envelope.seal(:update, List.filled(each(0..16), u8(0)))) fails :damaged
}

// Lemmas about the bytes of a route.
part of packed

proof fn bytes_of_prefix(stops: [Stop], count: Int) {
  require 0 <= count <= stops.size

  claim stops_bytes(stops[..count]).is_prefix_of(stops_bytes(stops))

  if count < stops.size { bytes_of_prefix(stops[..stops.size - 1], count) }
}

// Once some of the stops have been read, the rest of the bytes start with the next one.
proof fn next_stop_follows(stops: [Stop], done: [Stop], rest: [u8]) {
  require done.is_prefix_of(stops), stops_bytes(stops) == stops_bytes(done) + rest

  claim (rest.size == 0) == (done == stops)
  claim if done.size < stops.size {
    rest.starts_with(stop_bytes(last_position(done), stops[done.size]))
  }

  if done.size < stops.size { bytes_of_prefix(stops, done.size + 1) }
}

proof fn from_zigzag_is_exact(number: u64) {
  claim zigzag(leb128.from_zigzag(number)) == Int(number)
}

proof fn smaller_number_is_no_longer(a: Int, b: Int) {
  require 0 <= a, 0 <= b

  claim if a <= b { leb128.encoding(a).size <= leb128.encoding(b).size }

  if a >= 128 { smaller_number_is_no_longer(a / 128, b / 128) }
}

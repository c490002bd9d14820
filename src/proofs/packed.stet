// Lemmas about the bytes of a route.
part of packed

proof fn bytes_of_prefix(stops: [Stop], count: Int) {
  require 0 <= count <= stops.size

  claim stops_bytes(stops[..count]).is_prefix_of(stops_bytes(stops))

  if count < stops.size { bytes_of_prefix(stops[..stops.size - 1], count) }
}

// Once some of the stops have been read, the rest of the bytes start with the next one.
proof fn next_stop_follows(stops: [Stop], done: [Stop], rest: [u8]) {
  require done.is_prefix_of(stops), stops_bytes(stops) == stops_bytes(done) + rest

  claim (rest.size == 0) == (done == stops)
  claim if done.size < stops.size {
    rest.starts_with(stop_bytes(last_position(done), stops[done.size]))
  }

  if done.size < stops.size { bytes_of_prefix(stops, done.size + 1) }
}

proof fn from_zigzag_is_exact(number: u64) {
  claim zigzag(leb128.from_zigzag(number)) == Int(number)
}

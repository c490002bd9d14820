// The binary layout. Inside its envelope, a file has the precision as one byte, and then for each
// stop:
//
//     size of the label | label | change in latitude | change in longitude
//
// A change is a zigzag varint, and the first stop's is from 0, 0. It's the difference between two
// coordinates that are already rounded, so adding the changes up is exact and no error builds up.
//
// Each part has a spec function that gives its bytes. Its writer claims to append those, and its
// reader claims to accept those and nothing else.
must not panic

import cursor { Cursor }
import leb128
import ./degrees { Precision, Steps }
import ./envelope { Problem }
import ./field
import ./route { Label, Route, Stop }

part proofs/packed

pub fn encode(route: Route) -> List<u8> {
  claim result == envelope.sealed(:route, body_bytes(route))

  envelope.seal(:route, encode_body(route))
}

// Returns the whole route, or fails.
pub fn decode(file: [u8]) -> Route fails Problem {
  claim if succeeds { file == envelope.sealed(:route, body_bytes(result)) }
  claim every route: Route {
    if file == envelope.sealed(:route, body_bytes(route)) { succeeds and result == route }
  }

  decode_body(envelope.open(:route, file))
}

// Decoding undoes encoding, for a route of any length.
pub proof fn reads_back(route: Route) { claim decode(encode(route)) == route }

// Encoding undoes decoding, for any file that's accepted.
pub proof fn packs_again(file: [u8]) {
  claim if decode(file) returns route { encode(route) == file }
}

// No part of a packed file passes for a route.
pub proof fn cut_file_is_refused(route: Route, size: Size) {
  claim if size < encode(route).size { decode(encode(route)[..size]) fails _ }

  if size < encode(route).size { envelope.size_is_checked(:route, encode(route), size) }
}

// A packed file isn't accepted with one byte changed, or with more bytes after it.
pub proof fn damaged_file_is_refused(route: Route, damaged: [u8], at: Size, byte: u8) {
  require damaged != encode(route)

  claim if at < encode(route).size and damaged == encode(route).with_item_at(at, byte) {
    decode(damaged) fails _
  }

  claim if damaged.starts_with(encode(route)) { decode(damaged) fails _ }

  file = encode(route)
  if at < file.size and damaged == file.with_item_at(at, byte) {
    envelope.each_byte_is_checked(:route, file, damaged, at, byte)
  }

  if damaged.starts_with(file) { envelope.size_is_checked(:route, damaged, file.size) }
}

// A smaller change never takes more bytes, and one of up to 63 steps takes a single byte.
pub proof fn smaller_change_is_no_longer(previous: Steps, near: Steps, far: Steps) {
  claim if (near - previous).abs() < (far - previous).abs() {
    change_bytes(previous, near).size <= change_bytes(previous, far).size
  }

  claim if (near - previous).abs() <= 63 { change_bytes(previous, near).size == 1 }
}

// ## The body
// This is the inside of a packed file. An update holds the stops that it adds in this layout too.

pub spec fn body_bytes(route: Route) -> List<u8> {
  [u8(route.precision)] + stops_bytes(route.stops)
}

spec fn stops_bytes(stops: [Stop]) -> List<u8> {
  if stops.size == 0 { return [] }
  earlier = stops[..stops.size - 1]
  stops_bytes(earlier) + stop_bytes(last_position(earlier), stops[stops.size - 1])
}

pub fn encode_body(route: Route) -> List<u8> {
  claim result == body_bytes(route)

  var body: List<u8> = [u8(route.precision)]
  for i, stop in route.stops {
    // The body so far is that of the route so far.
    invariant body == [u8(route.precision)] + stops_bytes(route.stops[..i])

    put_stop(edit body, last_position(route.stops[..i]), stop)
  }

  body
}

pub fn decode_body(body: [u8]) -> Route fails Problem {
  claim if succeeds { body == body_bytes(result) }
  claim every route: Route {
    if body == body_bytes(route) { succeeds and result == route }
  }

  precision = Precision.of(body.first() else fail :damaged) else fail :damaged
  var input = cursor.new(body[1..]), stops = List<Stop>()
  while not input.is_at_end() {
    invariant body[1..] == stops_bytes(stops) + input.rest
    invariant every route: Route {
      if body == body_bytes(route) { stops.is_prefix_of(route.stops) }
    }

    prove every route: Route {
      if body == body_bytes(route) {
        stops.size < route.stops.size
          and input.rest.starts_with(stop_bytes(last_position(stops), route.stops[stops.size]))
      }
    } by {
      next_stop_follows(route.stops, stops, input.rest)
    }

    stop = read_stop(edit input, last_position(stops))
    if not stop.is_on_map(precision) { fail :damaged }
    stops.push(stop)
  }

  prove every route: Route {
    if body == body_bytes(route) { stops == route.stops }
  } by {
    next_stop_follows(route.stops, stops, input.rest)
  }

  Route { precision, stops }
}

// ## A stop

data Position { latitude: Steps = 0, longitude: Steps = 0 }

// Where the stop that follows these is measured from.
fn last_position(stops: [Stop]) -> Position {
  claim if stops.size == 0 {
    result.latitude == 0 and result.longitude == 0
  } else {
    result.latitude == stops[stops.size - 1].latitude
      and result.longitude == stops[stops.size - 1].longitude
  }

  last = stops.last() else return Position {}
  Position { latitude: last.latitude, longitude: last.longitude }
}

spec fn stop_bytes(previous: Position, stop: Stop) -> List<u8> {
  label_bytes(stop.label)
    + change_bytes(previous.latitude, stop.latitude)
    + change_bytes(previous.longitude, stop.longitude)
}

fn put_stop(edit out: List<u8>, previous: Position, stop: Stop) {
  claim out == old out + stop_bytes(previous, stop)

  cursor.put_length_prefixed(edit out, stop.label)
  put_change(edit out, previous.latitude, stop.latitude)
  put_change(edit out, previous.longitude, stop.longitude)
}

fn read_stop(edit input: Cursor, previous: Position) -> Stop fails Problem {
  claim if succeeds { old input.rest == stop_bytes(previous, result) + input.rest }
  claim every stop: Stop {
    if (old input.rest).starts_with(stop_bytes(previous, stop)) { succeeds and result == stop }
  }

  label = read_label(edit input)
  latitude = read_change(edit input, previous.latitude)
  longitude = read_change(edit input, previous.longitude)
  Stop { label, latitude, longitude }
}

// ## A label

spec fn label_bytes(label: Str) -> List<u8> { leb128.encoding(label.size) + label.bytes }

fn read_label(edit input: Cursor) -> Label fails Problem {
  claim if succeeds { old input.rest == label_bytes(result) + input.rest }
  claim every label: Label {
    if (old input.rest).starts_with(label_bytes(label)) { succeeds and result == label }
  }

  bytes = field.read_length_prefixed(edit input)
  Label.of(bytes.utf8() else fail :damaged) else fail :damaged
}

// ## A change in one coordinate

spec fn change_bytes(previous: Steps, next: Steps) -> List<u8> {
  leb128.encoding(zigzag(next - previous))
}

spec fn zigzag(change: Int) -> Int {
  if change >= 0 { 2 * change } else { -2 * change - 1 }
}

fn put_change(edit out: List<u8>, previous: Steps, next: Steps) {
  claim out == old out + change_bytes(previous, next)

  leb128.put_zigzag(edit out, next - previous)
}

// Returns the coordinate that the change leads to.
fn read_change(edit input: Cursor, previous: Steps) -> Steps fails Problem {
  claim if succeeds {
    old input.rest == change_bytes(previous, result) + input.rest
  }

  claim every next: Steps {
    if (old input.rest).starts_with(change_bytes(previous, next)) { succeeds and result == next }
  }

  number = field.read_number(edit input)
  proof from_zigzag_is_exact(number)
  change = leb128.from_zigzag(number)
  Steps.of(previous.checked_add(change) else fail :damaged) else fail :damaged
}

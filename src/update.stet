// Makes the update from one route to another, and applies it.
must not panic

import crc
import ./changes { Changes }
import ./envelope
import ./packed
import ./route { Route }
import ./update_file { Update }

pub type Refusal = unreadable(envelope.Problem) | another_route | already_applied

pub fn Refusal.message(self) -> Str {
  match self {
    :unreadable(problem) => problem.message
    :another_route => "it was made from another route"
    :already_applied => "it was already applied"
  }
}

// The first of several updates that was refused, counted from 0.
pub data Refused { position: Size, refusal: Refusal }

pub fn diff(old_route: Route, new_route: Route) -> List<u8> {
  claim is_update(result, old_route, new_route)
  claim result.size <= envelope.sealed(:route, packed.body_bytes(new_route)).size + 40
  claim if old_route.stops.size <= 10_000 and is_permutation(new_route.stops, old_route.stops) {
    result.size <= 40 + 4 * new_route.stops.size
  }

  old_fingerprint = fingerprint(old_route)
  new_fingerprint = fingerprint(new_route)
  reusing = update_file.encode(Update {
    old_fingerprint,
    new_fingerprint,
    changes: changes.between(old_route, new_route),
  })

  // A run can take more bytes than a stop with a short label does, so it may pay to reuse nothing.
  replacing = update_file.encode(Update {
    old_fingerprint,
    new_fingerprint,
    changes: changes.replacing(old_route, new_route),
  })

  if reusing.size <= replacing.size { reusing } else { replacing }
}

// Returns the whole new route, or fails.
pub fn apply(take route: Route, file: [u8]) -> Route fails Refusal {
  // It takes only a whole update that was made for this route, and gives only what that promised.
  claim if succeeds { is_update(file, route, result) }
  claim every new_route: Route {
    if is_update(file, route, new_route) { succeeds and result == new_route }
  }

  claim if update_file.decode(file) fails _ { fails :unreadable(_) }
  claim if update_file.decode(file) returns update
      and update.old_fingerprint != fingerprint_of(route) {
    if update.new_fingerprint == fingerprint_of(route) {
      fails :already_applied
    } else {
      fails :another_route
    }
  }

  update = update_file.decode(file) catch problem { fail :unreadable(problem) }
  met = fingerprint(route)
  if met != update.old_fingerprint {
    fail if met == update.new_fingerprint { :already_applied } else { :another_route }
  }

  updated = update.changes.applied_to(route) else fail :unreadable(:damaged)
  if fingerprint(updated) != update.new_fingerprint { fail :unreadable(:damaged) }
  updated
}

// Returns the route that the last update makes, or fails.
pub fn apply_all(take route: Route, files: [List<u8>]) -> Route fails Refused {
  claim if fails Refused { position, .. } { position < files.size }

  // No error builds up, however many updates there are.
  claim every routes: List<Route> {
    if are_updates(files, routes) and routes[0] == route {
      succeeds and result == routes[files.size]
    }
  }

  // None is skipped, so the result is never partly updated.
  claim if succeeds { is_reached(result, route, files) }

  spec first = route
  for position, file in files {
    invariant every routes: List<Route> {
      if are_updates(files, routes) and routes[0] == first { route == routes[position] }
    }

    route = apply(route, file) catch refusal { fail Refused { position, refusal } }
  }

  route
}

// This covers the precision, and every stop's label, position and place in the order.
fn fingerprint(route: Route) -> u64 {
  claim result == fingerprint_of(route)

  crc.crc64(0, packed.encode_body(route))
}

// ## The rules, for the updates that `diff` makes

// Applying an update to the old file gives the new file, byte for byte.
pub proof fn gives_the_new_file(old_file: [u8], new_file: [u8]) {
  claim if packed.decode(old_file) returns old_route and packed.decode(new_file) returns new_route {
    packed.encode(apply(old_route, diff(old_route, new_route))) == new_file
  }
}

// No route takes an update that's cut anywhere, has bytes after it, or has one byte changed.
pub proof fn damaged_update_is_refused(
  old_route: Route,
  new_route: Route,
  met: Route,
  damaged: [u8],
  at: Size,
  byte: u8,
) {
  spec file = diff(old_route, new_route)

  require damaged != file

  claim if file.starts_with(damaged) or damaged.starts_with(file) {
    apply(met, damaged) fails :unreadable(_)
  }

  claim if at < file.size and damaged == file.with_item_at(at, byte) {
    apply(met, damaged) fails :unreadable(_)
  }

  if file.starts_with(damaged) { envelope.size_is_checked(:update, file, damaged.size) }
  if damaged.starts_with(file) { envelope.size_is_checked(:update, damaged, file.size) }
  if at < file.size and damaged == file.with_item_at(at, byte) {
    envelope.each_byte_is_checked(:update, file, damaged, at, byte)
  }
}

// A route with another fingerprint is refused, and is told whether it has the new one's.
pub proof fn other_route_is_refused(old_route: Route, new_route: Route, met: Route) {
  require fingerprint_of(met) != fingerprint_of(old_route)

  claim if fingerprint_of(met) == fingerprint_of(new_route) {
    apply(met, diff(old_route, new_route)) fails :already_applied
  } else {
    apply(met, diff(old_route, new_route)) fails :another_route
  }
}

// As with damage, a difference of one byte is certain to be noticed.
pub proof fn each_byte_is_in_the_fingerprint(route: Route, other: Route, at: Int, byte: u8) {
  spec body = packed.body_bytes(route)

  require 0 <= at < body.size,
    byte != body[at],
    packed.body_bytes(other) == body.with_item_at(at, byte)

  claim fingerprint_of(other) != fingerprint_of(route)

  // This is why the fingerprint is a CRC. A hash would only make it likely.
  crc.crc64_shows_change(0, body, at, byte)
}

// ## What an update means

pub spec fn fingerprint_of(route: Route) -> u64 { crc.crc64_of(0, packed.body_bytes(route)) }

// Whether the file is a whole update, which has both routes' fingerprints and leads from one to the
// other.
pub spec fn is_update(file: [u8], old_route: Route, new_route: Route) -> Bool {
  any update: Update {
    file == envelope.sealed(:update, update_file.update_bytes(update))
      and update.old_fingerprint == fingerprint_of(old_route)
      and update.new_fingerprint == fingerprint_of(new_route)
      and update.changes.leads(old_route, new_route)
  }
}

// Whether each file is an update from one of the routes to the next.
pub spec fn are_updates(files: [List<u8>], routes: [Route]) -> Bool {
  routes.size == files.size + 1
    and every i, file in files { is_update(file, routes[i], routes[i + 1]) }
}

// Whether the files, each in turn, lead from the first route to this one.
pub spec fn is_reached(route: Route, first: Route, files: [List<u8>]) -> Bool {
  file = files.last() else return route == first
  any previous: Route {
    is_reached(previous, first, files[..files.size - 1]) and is_update(file, previous, route)
  }
}

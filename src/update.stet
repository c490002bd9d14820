// Makes the update from one route to another, and applies it.
import crc
import ./changes { Changes }
import ./envelope
import ./packed
import ./route { Route }
import ./update_file { Update }

pub type Refusal = unreadable(envelope.Problem) | another_route | already_applied

pub fn Refusal.message(self) -> Str {
  match self {
    :unreadable(problem) => problem.message
    :another_route => "it was made from another route"
    :already_applied => "it was already applied"
  }
}

// The first of several updates that was refused, counted from 0.
pub data Refused { position: Size, refusal: Refusal }

pub fn diff(old_route: Route, new_route: Route) -> List<u8> {
  old_fingerprint = fingerprint(old_route)
  new_fingerprint = fingerprint(new_route)
  reusing = update_file.encode(Update {
    old_fingerprint,
    new_fingerprint,
    changes: changes.between(old_route, new_route),
  })

  // A run can take more bytes than a stop with a short label does, so it may pay to reuse nothing.
  replacing = update_file.encode(Update {
    old_fingerprint,
    new_fingerprint,
    changes: changes.replacing(old_route, new_route),
  })

  if reusing.size <= replacing.size { reusing } else { replacing }
}

// Returns the whole new route, or fails.
pub fn apply(take route: Route, file: [u8]) -> Route fails Refusal {
  update = update_file.decode(file) catch problem { fail :unreadable(problem) }
  met = fingerprint(route)
  if met != update.old_fingerprint {
    fail if met == update.new_fingerprint { :already_applied } else { :another_route }
  }

  updated = update.changes.applied_to(route) else fail :unreadable(:damaged)
  if fingerprint(updated) != update.new_fingerprint { fail :unreadable(:damaged) }
  updated
}

// Returns the route that the last update makes, or fails.
pub fn apply_all(take route: Route, files: [List<u8>]) -> Route fails Refused {
  for position, file in files {
    route = apply(route, file) catch refusal { fail Refused { position, refusal } }
  }

  route
}

// This covers the precision, and every stop's label, position and place in the order.
fn fingerprint(route: Route) -> u64 { crc.crc64(0, packed.encode_body(route)) }

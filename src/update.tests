import ./changes { Run }
import ./degrees { Precision }
import ./route { Stop }
import ./samples { Letter, Sketch, lettered, route_of, spelled }

test "the fingerprint is the CRC-64 of a packed file's body" {
  expect fingerprint(lettered("a")) == crc.crc64(0, [5, 1, 'a', 14, 0xc1, 1])
}

test "an update leads from any route to any other" (
  first: List<Sketch>,
  second: List<Sketch>,
  old_precision: Precision,
  new_precision: Precision,
) {
  old_route = route_of(first, old_precision)
  new_route = route_of(second, new_precision)
  file = diff(old_route, new_route)
  expect apply(old_route, file) == new_route
  expect file.size <= packed.encode(new_route).size + 40
}

test "an update fits only its own route, and knows the one that it makes" (
  first: List<Letter>,
  second: List<Letter>,
  third: List<Letter>,
) {
  (old_route, new_route) = (spelled(first, 5), spelled(second, 5))
  file = diff(old_route, new_route)
  for met in [old_route, new_route, spelled(third, 5)] {
    if met == old_route {
      expect apply(met, file) == new_route
    } else if met == new_route {
      expect apply(met, file) fails :already_applied
    } else {
      expect apply(met, file) fails :another_route
    }
  }
}

// Even a stop that the update drops has to be the same.
test "a route that differs in one label, one step, its order or its precision is another" {
  day = lettered("DabcD")
  file = diff(day, lettered("DacD"))
  at = each(0..5)
  stop = day.stops[at]
  edited = each(
    Stop { ..stop, label: "z" },
    Stop { ..stop, latitude: stop.latitude + 1 },
    Stop { ..stop, longitude: stop.longitude - 1 },
  )

  var stops = copy day.stops
  stops[at] = edited
  expect apply(Route { precision: 5, stops }, file) fails :another_route
  expect apply(lettered("DbacD"), file) fails :another_route
  expect apply(lettered("DabcD", 6), file) fails :another_route
}

test "an update with a cut or a flipped bit anywhere is refused" {
  day = lettered("DabcdefghijklD")
  file = diff(day, lettered("DghijklXabcdD"))
  for at in 0..file.size {
    expect apply(day, file[..at]) fails :unreadable(:cut_short)
    for bit in 0..8 {
      var damaged = copy file
      damaged[at] ^= u8(1) << bit
      expect apply(day, damaged) fails :unreadable(_)
    }
  }
}

test "an update that doesn't make the route that it promises is refused" {
  day = lettered("abc")
  run = each(Run { start: 1, count: 2 }, Run { start: 0, count: 4 })
  file = update_file.encode(Update {
    old_fingerprint: fingerprint(day),
    new_fingerprint: fingerprint(lettered("ab")),
    changes: Changes { added: lettered(""), runs: [run] },
  })

  expect apply(day, file) fails :unreadable(:damaged)
}

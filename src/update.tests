import random
import ./changes { Run }
import ./degrees { Precision }
import ./route { Label, Stop }
import ./samples { Letter, Sketch, lettered, route_of, spelled }

test "the fingerprint is the CRC-64 of a packed file's body" {
  expect fingerprint(lettered("a")) == crc.crc64(0, [5, 1, 'a', 14, 0xc1, 1])
}

test "an update leads from any route to any other" (
  first: List<Sketch>,
  second: List<Sketch>,
  old_precision: Precision,
  new_precision: Precision,
) {
  old_route = route_of(first, old_precision)
  new_route = route_of(second, new_precision)
  file = diff(old_route, new_route)
  expect apply(old_route, file) == new_route
  expect file.size <= packed.encode(new_route).size + 40
}

test "an update fits only its own route, and knows the one that it makes" (
  first: List<Letter>,
  second: List<Letter>,
  third: List<Letter>,
) {
  (old_route, new_route) = (spelled(first, 5), spelled(second, 5))
  file = diff(old_route, new_route)
  for met in [old_route, new_route, spelled(third, 5)] {
    if met == old_route {
      expect apply(met, file) == new_route
    } else if met == new_route {
      expect apply(met, file) fails :already_applied
    } else {
      expect apply(met, file) fails :another_route
    }
  }
}

// Even a stop that the update drops has to be the same.
test "a route that differs in one label, one step, its order or its precision is another" {
  day = lettered("DabcD")
  file = diff(day, lettered("DacD"))
  at = each(0..5)
  stop = day.stops[at]
  edited = each(
    Stop { ..stop, label: "z" },
    Stop { ..stop, latitude: stop.latitude + 1 },
    Stop { ..stop, longitude: stop.longitude - 1 },
  )

  var stops = copy day.stops
  stops[at] = edited
  expect apply(Route { precision: 5, stops }, file) fails :another_route
  expect apply(lettered("DbacD"), file) fails :another_route
  expect apply(lettered("DabcD", 6), file) fails :another_route
}

test "an update with a cut or a flipped bit anywhere is refused" {
  day = lettered("DabcdefghijklD")
  file = diff(day, lettered("DghijklXabcdD"))
  for at in 0..file.size {
    expect apply(day, file[..at]) fails :unreadable(:cut_short)
    for bit in 0..8 {
      var damaged = copy file
      damaged[at] ^= u8(1) << bit
      expect apply(day, damaged) fails :unreadable(_)
    }
  }
}

test "an update that doesn't make the route that it promises is refused" {
  day = lettered("abc")
  run = each(Run { start: 1, count: 2 }, Run { start: 0, count: 4 })
  file = update_file.encode(Update {
    old_fingerprint: fingerprint(day),
    new_fingerprint: fingerprint(lettered("ab")),
    changes: Changes { added: lettered(""), runs: [run] },
  })

  expect apply(day, file) fails :unreadable(:damaged)
}

test "a day's updates lead to its last route, unless one is missed" (day: List<List<Letter>>) {
  routes = [lettered("start")] + day.map(letters => spelled(letters, 5))
  files = List.filled_by(day.size, i => diff(routes[i], routes[i + 1]))
  expect apply_all(routes[0], files) == routes[day.size]
  for missed in 0..files.size - 1 {
    if routes[missed] == routes[missed + 1] { continue }
    expect apply_all(routes[0], files[..missed] + files[missed + 1..]) fails refused
      and refused.position == missed
  }
}

// ## Sizes

// Each number has a label of its own. Odd and even ones are in opposite corners of the map, where
// their coordinates cost the most.
fn far_stop(number: Int) -> Stop {
  side = if number % 2 == 0 { 1 } else { -1 }
  Stop { label: Label("{number}"), latitude: side * 9_000_000, longitude: side * 18_000_000 }
}

fn depot_round(count: Size) -> Route {
  Route { precision: 5, stops: List.filled_by(count, i => far_stop(i % (count - 1))) }
}

// Any numbers will do here, since `make_change` wraps them into the route.
type Change =
  | add(at: u16)
  | relabel(at: u16)
  | shift(at: u16)
  | drop(at: u16, count: u8)
  | move(at: u16, count: u8, to: u16)

// Returns the bytes that README.md allows for this change. `unused` is no stop's number.
fn make_change(edit stops: List<Stop>, change: Change, unused: Int) -> Int {
  match change {
    :add(at) => {
      stops.insert(Int(at) % (stops.size + 1), far_stop(unused))
      20 + far_stop(unused).label.size
    }
    _ if stops.is_empty() => 0
    :relabel(at) => {
      stops[Int(at) % stops.size].label = far_stop(unused).label
      20 + far_stop(unused).label.size
    }
    :shift(at) => {
      edit stop = stops[Int(at) % stops.size]
      stop.latitude = -stop.latitude
      20 + stop.label.size
    }
    :drop(at, count) => {
      _ = cut_run(edit stops, at, count)
      20
    }
    :move(at, count, to) => {
      run = cut_run(edit stops, at, count)
      place = Int(to) % (stops.size + 1)
      stops = stops[..place] + run + stops[place..]
      20
    }
  }
}

fn cut_run(edit stops: List<Stop>, at: u16, count: u8) -> List<Stop> {
  start = Int(at) % stops.size
  end = min(start + 1 + count, stops.size)
  run = copy stops[start..end]
  stops.remove_range(start, end)
  run
}

test "an update takes 40 bytes, and 20 for each change, and the new labels" (script: List<Change>) {
  old_route = depot_round(600)
  var stops = copy old_route.stops, allowed = 40
  for i, change in script { allowed += make_change(edit stops, change, 1000 + i) }

  new_route = Route { precision: 5, stops }
  file = diff(old_route, new_route)
  expect file.size <= allowed
  expect apply(old_route, file) == new_route
}

test "a new order takes 40 bytes, and 4 for each stop" {
  old_route = depot_round(each(2, 3, 130, 10_000))
  var stops = copy old_route.stops, rng = random.new(1)
  if each(true, false) { rng.shuffle(edit stops) } else { stops.reverse() }
  new_route = Route { precision: 5, stops }
  file = diff(old_route, new_route)
  expect file.size <= 40 + 4 * stops.size
  expect apply(old_route, file) == new_route
}

test "an update stays near the new file's size, even where reusing stops would cost more" {
  stops = List.filled_by(2000, i => Stop { label: "", latitude: i, longitude: 0 })
  old_route = Route { precision: 5, stops: stops.filter(stop => stop.latitude % 2 == 0) }
  new_route = Route { precision: 5, stops }
  file = diff(old_route, new_route)
  expect file.size <= packed.encode(new_route).size + 40
  expect apply(old_route, file) == new_route
}

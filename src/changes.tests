import ./degrees { Precision }
import ./samples { Letter, lettered, spelled }

fn changes_of(added: Str, runs: [(Size, Size)]) -> Changes {
  Changes { added: lettered(added), runs: runs.map(((start, count)) => Run { start, count }) }
}

test "each kind of change, worked by hand" {
  day = lettered("DabcdeD")
  expect between(day, day) == changes_of("", [(0, 7)])
  expect between(day, lettered("DaeD")) == changes_of("", [(0, 2), (5, 2)])
  expect between(day, lettered("DcdeabD")) == changes_of("", [(0, 1), (3, 3), (1, 2), (0, 1)])
  expect between(day, lettered("DabXYcdeD")) == changes_of("XY", [(0, 3), (7, 2), (3, 4)])
  expect between(day, lettered("DabXdeD")) == changes_of("X", [(0, 3), (7, 1), (4, 3)])
  expect between(day, lettered("")) == changes_of("", [])
  expect between(lettered(""), day) == changes_of("DabcdeD", [(0, 7)])
}

test "stops that are all alike make long runs" {
  expect between(lettered("aaaa"), lettered("aaaaaaaaa"))
    == changes_of("", [(0, 4), (0, 4), (0, 1)])
}

test "the changes between any two routes lead from one to the other" (
  old_letters: List<Letter>,
  new_letters: List<Letter>,
  old_precision: Precision,
  new_precision: Precision,
) {
  old_route = spelled(old_letters, old_precision)
  new_route = spelled(new_letters, new_precision)
  expect between(old_route, new_route).applied_to(old_route) == new_route
  expect replacing(old_route, new_route).applied_to(old_route) == new_route
}

test "changes that don't fit the route give nothing" {
  expect changes_of("c", [(0, 3)]).applied_to(lettered("ab")) == lettered("abc")
  expect changes_of("c", [(0, 3), (1, 3)]).applied_to(lettered("ab")) is none

  north = Route { precision: 5, stops: [Stop { label: "", latitude: 91, longitude: 0 }] }
  to_whole_degrees = Changes { added: lettered("", 0), runs: [Run { start: 0, count: 1 }] }
  expect to_whole_degrees.applied_to(north) is none
}

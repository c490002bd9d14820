// How to make one route out of another.
//
// Line up the old route's stops, and after them the stops that it lacks. The new route is then a
// series of runs from that line. So dropping or moving a run costs the same however long it is, and
// an edited stop is just one that's dropped and one that's added.
import ./route { Route, Stop }

// Some neighboring stops in the line.
pub data Run { start: Size, count: Size }

// `added` has the new route's precision.
pub data Changes { added: Route, runs: List<Run> }

// Takes from the old route every stop that it can.
pub fn between(old_route: Route, new_route: Route) -> Changes {
  kept = old_route.stops
  first_positions = first_positions_of(kept)
  var added = List<Stop>(), runs = List<Run>(), next = 0
  for stop in new_route.stops {
    // A stop may be repeated, as a depot is, so prefer the copy that carries the last run on.
    known = if kept.get(next) == stop { some(next) } else { first_positions.get(stop) }
    position = known else kept.size + added.size
    if known is none { added.push(stop) }
    add_position(edit runs, position)
    next = position + 1
  }

  Changes { added: Route { precision: new_route.precision, stops: added }, runs }
}

// Takes nothing from the old route.
pub fn replacing(old_route: Route, new_route: Route) -> Changes {
  run = Run { start: old_route.stops.size, count: new_route.stops.size }
  Changes { added: new_route, runs: [run] }
}

// Returns none if a run goes past the end of the line, or a stop would be off the map.
pub fn Changes.applied_to(self, take old_route: Route) -> Route? {
  line = old_route.stops + @added.stops
  var stops = List<Stop>()
  for run in @runs {
    if run.start + run.count > line.size { return none }
    stops.extend(line[run.start..run.start + run.count])
  }

  precision = @added.precision
  if not stops.all(stop => stop.is_on_map(precision)) { return none }
  Route { precision, stops }
}

fn first_positions_of(stops: [Stop]) -> Map<Stop, Size> {
  var positions = Map<Stop, Size>()
  for position, stop in stops { _ = positions.get_or_insert(stop, position) }
  positions
}

fn add_position(edit runs: List<Run>, position: Size) {
  if runs.last() is some(run) and run.start + run.count == position {
    runs[runs.size - 1].count += 1
  } else {
    runs.push(Run { start: position, count: 1 })
  }
}

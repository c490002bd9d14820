// How to make one route out of another.
//
// Line up the old route's stops, and after them the stops that it lacks. The new route is then a
// series of runs from that line. So dropping or moving a run costs the same however long it is, and
// an edited stop is just one that's dropped and one that's added.
import ./route { Route, Stop }

part proofs/changes

// Some neighboring stops in the line.
pub data Run { start: Size, count: Size }

// `added` has the new route's precision.
pub data Changes { added: Route, runs: List<Run> }

// Takes from the old route every stop that it can.
pub fn between(old_route: Route, new_route: Route) -> Changes {
  claim result.leads(old_route, new_route)
  claim result.runs.size <= new_route.stops.size
  claim every stop in result.added.stops {
    new_route.stops.has(stop) and not old_route.stops.has(stop)
  }

  kept = old_route.stops
  first_positions = first_positions_of(kept)
  var added = List<Stop>(), runs = List<Run>(), next = 0
  for i, stop in new_route.stops {
    invariant picked(kept + added, runs) == new_route.stops[..i]
    invariant runs.size <= i

    // A stop may be repeated, as a depot is, so prefer the copy that carries the last run on.
    known = if kept.get(next) == stop { some(next) } else { first_positions.get(stop) }
    position = known else kept.size + added.size
    proof longer_line_picks_the_same(kept + added, [stop], runs)
    if known is none { added.push(stop) }
    spec earlier = runs
    add_position(edit runs, position)
    proof one_more_is_picked(kept + added, earlier, runs, position)
    next = position + 1
  }

  Changes { added: Route { precision: new_route.precision, stops: added }, runs }
}

// Takes nothing from the old route.
pub fn replacing(old_route: Route, new_route: Route) -> Changes {
  claim result.leads(old_route, new_route)

  run = Run { start: old_route.stops.size, count: new_route.stops.size }
  Changes { added: new_route, runs: [run] }
}

// Returns none if a run goes past the end of the line, or a stop would be off the map.
pub fn Changes.applied_to(self, take old_route: Route) -> Route? {
  claim if result is some(new_route) { @leads(old_route, new_route) }
  claim every new_route: Route {
    if @leads(old_route, new_route) { result == new_route }
  }

  line = old_route.stops + @added.stops
  var stops = List<Stop>()
  for i, run in @runs {
    invariant are_within(line.size, @runs[..i]) and stops == picked(line, @runs[..i])

    if run.start + run.count > line.size { return none }
    stops.extend(line[run.start..run.start + run.count])
  }

  precision = @added.precision
  if not stops.all(stop => stop.is_on_map(precision)) { return none }
  Route { precision, stops }
}

fn first_positions_of(stops: [Stop]) -> Map<Stop, Size> {
  claim every stop, position in result { stops.get(position) == stop }
  claim every stop in stops { result.has(stop) }

  var positions = Map<Stop, Size>()
  for position, stop in stops { _ = positions.get_or_insert(stop, position) }
  positions
}

fn add_position(edit runs: List<Run>, position: Size) {
  proved require position < 1 << 56  // This keeps a run's count within a Size.

  claim is_one_more(old runs, runs, position)

  if runs.last() is some(run) and run.start + run.count == position {
    runs[runs.size - 1].count += 1
  } else {
    runs.push(Run { start: position, count: 1 })
  }
}

// ## What changes mean

pub spec fn Changes.leads(self, old_route: Route, new_route: Route) -> Bool {
  line = old_route.stops + @added.stops
  are_within(line.size, @runs)
    and new_route.stops == picked(line, @runs)
    and new_route.precision == @added.precision
}

pub spec fn are_within(size: Int, runs: [Run]) -> Bool {
  every run in runs { run.start + run.count <= size }
}

// The stops of each run in turn.
spec fn picked(line: [Stop], runs: [Run]) -> List<Stop> {
  run = runs.last() else return []
  if run.start + run.count > line.size { return [] }
  picked(line, runs[..runs.size - 1]) + line[run.start..run.start + run.count]
}

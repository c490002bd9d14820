// Lemmas about the stops that runs pick.
part of changes

// Whether `after` is `before` with one more position, in its last run or in a new one.
spec fn is_one_more(before: [Run], after: [Run], position: Int) -> Bool {
  run = after.last() else return false
  earlier = after[..after.size - 1]
  run.start + run.count == position + 1
    and if earlier == before {
      run.count == 1
    } else {
      before.last() is some(shorter)
        and earlier == before[..before.size - 1]
        and run.start == shorter.start
        and run.count == shorter.count + 1
    }
}

proof fn one_more_is_picked(line: [Stop], before: [Run], after: [Run], position: Int) {
  require 0 <= position < line.size,
    are_within(line.size, before),
    is_one_more(before, after, position)

  claim are_within(line.size, after)
  claim picked(line, after) == picked(line, before) + [line[position]]
}

proof fn longer_line_picks_the_same(line: [Stop], more: [Stop], runs: [Run]) {
  require are_within(line.size, runs)

  claim picked(line + more, runs) == picked(line, runs)

  if runs.size > 0 {
    longer_line_picks_the_same(line, more, runs[..runs.size - 1])
  }
}

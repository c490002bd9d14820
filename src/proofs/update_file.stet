// Lemmas about the bytes of an update.
part of update_file

proof fn bytes_of_prefix(runs: [Run], count: Int) {
  require 0 <= count <= runs.size

  claim runs_bytes(runs[..count]).is_prefix_of(runs_bytes(runs))

  if count < runs.size { bytes_of_prefix(runs[..runs.size - 1], count) }
}

// Once some of the runs have been read, the rest of the bytes start with the next one.
proof fn next_run_follows(runs: [Run], done: [Run], rest: [u8]) {
  require done.is_prefix_of(runs), runs_bytes(runs) == runs_bytes(done) + rest

  claim (rest.size == 0) == (done == runs)
  claim if done.size < runs.size { rest.starts_with(run_bytes(runs[done.size])) }

  if done.size < runs.size { bytes_of_prefix(runs, done.size + 1) }
}

proof fn varint_size(number: Int) {
  require number >= 0

  claim if number < 1 << 14 { leb128.encoding(number).size <= 2 }
  claim if number < 1 << 49 { leb128.encoding(number).size <= 7 }
  claim if number < 1 << 63 { leb128.encoding(number).size <= 9 }
}

proof fn short_runs_take_four_bytes(runs: [Run]) {
  claim if changes.are_within(10_000, runs) { runs_bytes(runs).size <= 4 * runs.size }

  if runs.size > 0 { short_runs_take_four_bytes(runs[..runs.size - 1]) }
}

proof fn one_run_is_small(runs: [Run]) {
  claim if runs.size == 1 and runs[0].start <= 1 << 48 and runs[0].count <= 1 << 48 {
    runs_bytes(runs).size <= 14
  }

  if runs.size == 1 {
    varint_size(runs[0].start)
    varint_size(runs[0].count)
  }
}

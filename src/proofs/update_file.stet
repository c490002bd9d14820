// Lemmas about the bytes of an update.
part of update_file

// Once some of the runs have been read, the rest of the bytes start with the next one.
proof fn next_run_follows(runs: [Run], done: [Run], rest: [u8]) {
  require done.is_prefix_of(runs), runs_bytes(runs) == runs_bytes(done) + rest

  claim (rest.size == 0) == (done == runs)
  claim if done.size < runs.size { rest.starts_with(run_bytes(runs[done.size])) }
}

proof fn varint_size(number: Int) {
  require number >= 0

  claim if number < 1 << 14 { leb128.encoding(number).size <= 2 }
  claim if number < 1 << 49 { leb128.encoding(number).size <= 7 }
  claim if number < 1 << 63 { leb128.encoding(number).size <= 9 }
}

proof fn short_runs_take_four_bytes(runs: [Run]) {
  claim if changes.are_within(10_000, runs) { runs_bytes(runs).size <= 4 * runs.size }

  if runs.size > 0 { short_runs_take_four_bytes(runs[..runs.size - 1]) }
}

proof fn one_run_is_small(runs: [Run]) {
  claim if runs.size == 1 and runs[0].start <= max_list_size and runs[0].count <= max_list_size {
    runs_bytes(runs).size <= 14
  }
}

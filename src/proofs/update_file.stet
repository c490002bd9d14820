// Lemmas about the bytes of an update.
part of update_file

proof fn bytes_of_prefix(runs: [Run], count: Int) {
  require 0 <= count <= runs.size

  claim runs_bytes(runs[..count]).is_prefix_of(runs_bytes(runs))

  if count < runs.size { bytes_of_prefix(runs[..runs.size - 1], count) }
}

// Once some of the runs have been read, the rest of the bytes start with the next one.
proof fn next_run_follows(runs: [Run], done: [Run], rest: [u8]) {
  require done.is_prefix_of(runs), runs_bytes(runs) == runs_bytes(done) + rest

  claim (rest.size == 0) == (done == runs)
  claim if done.size < runs.size { rest.starts_with(run_bytes(runs[done.size])) }

  if done.size < runs.size { bytes_of_prefix(runs, done.size + 1) }
}

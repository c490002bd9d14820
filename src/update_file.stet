// The binary layout of an update. Inside its envelope, it has:
//
//     old fingerprint | new fingerprint | size of the added stops | added stops | runs
//
// The added stops are laid out like the inside of a packed file, so they begin with the precision.
// Each run is its start and its count, as varints, and the runs go on to the end of the body.
must not panic

import cursor { Cursor }
import leb128
import ./changes { Changes, Run }
import ./envelope { Problem }
import ./field
import ./packed
import ./route { Route }

part proofs/update_file

// No list in Stet has more items than this. So it's no limit on a route, and a run that starts just
// after one route's stops and takes all of another's is within it. Such a number fits in a varint
// of 7 bytes, which the 40 bytes in `encode`'s claim allow for.
const max_list_size = 1 << 48

pub data Update { old_fingerprint: u64, new_fingerprint: u64, changes: Changes }

pub fn encode(update: Update) -> List<u8> {
  claim result == envelope.sealed(:update, update_bytes(update))

  // What's added costs what it would in a packed file, and the rest is small.
  spec added = update.changes.added
  spec runs = update.changes.runs
  claim if runs.size == 1 and runs[0].start <= max_list_size and runs[0].count <= max_list_size {
    result.size <= envelope.sealed(:route, packed.body_bytes(added)).size + 40
  }

  claim if added.stops.size == 0 and changes.are_within(10_000, runs) {
    result.size <= 40 + 4 * runs.size
  }

  var body = List<u8>()
  body.put_le64(update.old_fingerprint)
  body.put_le64(update.new_fingerprint)
  cursor.put_length_prefixed(edit body, packed.encode_body(update.changes.added))
  for i, run in update.changes.runs {
    invariant body == head_bytes(update) + runs_bytes(update.changes.runs[..i])

    leb128.put(edit body, u64(run.start))
    leb128.put(edit body, u64(run.count))
  }

  proof short_runs_take_four_bytes(update.changes.runs)
  proof varint_size(body.size)
  proof one_run_is_small(update.changes.runs)
  envelope.seal(:update, body)
}

// Returns the whole update, or fails.
pub fn decode(file: [u8]) -> Update fails Problem {
  claim if succeeds { file == envelope.sealed(:update, update_bytes(result)) }
  claim every update: Update {
    if file == envelope.sealed(:update, update_bytes(update)) { succeeds and result == update }
  }

  read_update(envelope.open(:update, file))
}

// ## The update

pub spec fn update_bytes(update: Update) -> List<u8> {
  head_bytes(update) + runs_bytes(update.changes.runs)
}

spec fn head_bytes(update: Update) -> List<u8> {
  fingerprint_bytes(update.old_fingerprint)
    + fingerprint_bytes(update.new_fingerprint)
    + added_bytes(update.changes.added)
}

fn read_update(body: [u8]) -> Update fails Problem {
  claim if succeeds { body == update_bytes(result) }
  claim every update: Update {
    if body == update_bytes(update) { succeeds and result == update }
  }

  var input = cursor.new(body)
  old_fingerprint = read_fingerprint(edit input)
  new_fingerprint = read_fingerprint(edit input)
  added = read_added(edit input)
  Update {
    old_fingerprint,
    new_fingerprint,
    changes: Changes { added, runs: read_runs(input.rest) },
  }
}

// ## A fingerprint

spec fn fingerprint_bytes(fingerprint: u64) -> List<u8> { fingerprint.le_bytes()[..] }

fn read_fingerprint(edit input: Cursor) -> u64 fails Problem {
  claim if succeeds { old input.rest == fingerprint_bytes(result) + input.rest }
  claim every fingerprint: u64 {
    if (old input.rest).starts_with(fingerprint_bytes(fingerprint)) {
      succeeds and result == fingerprint
    }
  }

  input.le64() catch _ { fail :damaged }
}

// ## The added stops

spec fn added_bytes(added: Route) -> List<u8> {
  leb128.encoding(packed.body_bytes(added).size) + packed.body_bytes(added)
}

fn read_added(edit input: Cursor) -> Route fails Problem {
  claim if succeeds { old input.rest == added_bytes(result) + input.rest }
  claim every added: Route {
    if (old input.rest).starts_with(added_bytes(added)) { succeeds and result == added }
  }

  packed.decode_body(field.read_length_prefixed(edit input))
}

// ## The runs

spec fn runs_bytes(runs: [Run]) -> List<u8> {
  run = runs.last() else return []
  runs_bytes(runs[..runs.size - 1]) + run_bytes(run)
}

spec fn run_bytes(run: Run) -> List<u8> { leb128.encoding(run.start) + leb128.encoding(run.count) }

fn read_runs(bytes: [u8]) -> List<Run> fails Problem {
  claim if succeeds { bytes == runs_bytes(result) }
  claim every written: List<Run> {
    if bytes == runs_bytes(written) { succeeds and result == written }
  }

  var input = cursor.new(bytes), runs = List<Run>()
  while not input.is_at_end() {
    invariant bytes == runs_bytes(runs) + input.rest
    invariant every written: List<Run> {
      if bytes == runs_bytes(written) { runs.is_prefix_of(written) }
    }

    prove every written: List<Run> {
      if bytes == runs_bytes(written) {
        runs.size < written.size and input.rest.starts_with(run_bytes(written[runs.size]))
      }
    } by {
      next_run_follows(written, runs, input.rest)
    }

    runs.push(read_run(edit input))
  }

  prove every written: List<Run> {
    if bytes == runs_bytes(written) { runs == written }
  } by {
    next_run_follows(written, runs, input.rest)
  }

  runs
}

fn read_run(edit input: Cursor) -> Run fails Problem {
  claim if succeeds { old input.rest == run_bytes(result) + input.rest }
  claim every run: Run {
    if (old input.rest).starts_with(run_bytes(run)) { succeeds and result == run }
  }

  start = field.read_size(edit input)
  count = field.read_size(edit input)
  Run { start, count }
}

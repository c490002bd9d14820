// The binary layout of an update. Inside its envelope, it has:
//
//     old fingerprint | new fingerprint | size of the added stops | added stops | runs
//
// The added stops are laid out like the inside of a packed file, so they begin with the precision.
// Each run is its start and its count, as varints, and the runs go on to the end of the body.
import cursor { Cursor }
import leb128
import ./changes { Changes, Run }
import ./envelope { Problem }
import ./packed

pub data Update { old_fingerprint: u64, new_fingerprint: u64, changes: Changes }

pub fn encode(update: Update) -> List<u8> {
  var body = List<u8>()
  body.put_le64(update.old_fingerprint)
  body.put_le64(update.new_fingerprint)
  cursor.put_length_prefixed(edit body, packed.encode_body(update.changes.added))
  for run in update.changes.runs {
    leb128.put(edit body, u64(run.start))
    leb128.put(edit body, u64(run.count))
  }

  envelope.seal(:update, body)
}

// Returns the whole update, or fails.
pub fn decode(file: [u8]) -> Update fails Problem {
  var input = cursor.new(envelope.open(:update, file))
  old_fingerprint = input.le64() catch _ { fail :damaged }
  new_fingerprint = input.le64() catch _ { fail :damaged }
  added_size = read_size(edit input)
  added = packed.decode_body(input.bytes(added_size) catch _ { fail :damaged })
  Update {
    old_fingerprint,
    new_fingerprint,
    changes: Changes { added, runs: read_runs(input.rest) },
  }
}

fn read_runs(bytes: [u8]) -> List<Run> fails Problem {
  var input = cursor.new(bytes), runs = List<Run>()
  while not input.is_at_end() { runs.push(read_run(edit input)) }
  runs
}

fn read_run(edit input: Cursor) -> Run fails Problem {
  start = read_size(edit input)
  count = read_size(edit input)
  Run { start, count }
}

fn read_size(edit input: Cursor) -> Size fails Problem {
  Size.of(packed.read_number(edit input)) else fail :damaged
}

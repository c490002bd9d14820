// Reads the inputs and writes the output. A path of none is standard input or standard output.
import io
import ./failure { Failure, unreadable_input, unwritable_output }
import ./lookup { Lookup }

pub fn read_input(source: Path?) -> List<u8> fails Failure {
  claim if succeeds {
    any io.reader_or_stdin(from) returned opened {
      from == source and any io.Reader.read_all(reader, _) returned bytes {
        identical(reader, opened) and result == bytes
      }
    }
  }

  io.reader_or_stdin(source).read_all() catch e { fail unreadable_input(e) }
}

// A file is replaced all at once, or not at all.
pub fn write_output(target: Path?, bytes: [u8]) fails Failure {
  claim never uses files except [io.save_or_print, files.read]
  claim io.save_or_print.calls.size == 1
  claim fails == (io.save_or_print failed _)
  claim if succeeds {
    any io.save_or_print(to, _) returned _ { to == target }
  }

  claim if succeeds and target is none { io.printed() == bytes }

  old_file: Lookup = if target is some(path) { lookup.of_path_or_unknown(path) } else { :unknown }
  io.save_or_print(target, add => add(bytes)) catch e {
    // A save's last step is to sync the folder, and by then the old file is gone. Putting it back
    // on a disk that can't sync could leave a part of it, so say what happened instead.
    if target is some(path) and was_replaced(path, old_file, bytes) {
      fail Failure {
        fault: :lost_output,
        message: "the file has the whole new output, but a power cut may undo that: {e}",
      }
    }

    fail unwritable_output(e)
  }
}

// Whether another file has taken the old one's place, and holds these bytes. Returns false if that
// can't be found out. It never reads a pipe, which could wait forever.
fn was_replaced(path: Path, old_file: Lookup, bytes: [u8]) -> Bool {
  file = lookup.of_path_or_unknown(path)
  if not file.is_file() or file.is_same_as(old_file) { return false }
  (io.read(path, bytes.size) == bytes) catch _ { false }
}

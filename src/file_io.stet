// Reads the inputs and writes the output. A path of none is standard input or standard output.
import cli
import io
import ./failure { Failure, unreadable_input, unwritable_output }

pub fn read_updates(updates: [cli.File], target: Path?) -> List<List<u8>> fails Failure {
  claim if succeeds { result.size == updates.size }
  claim if succeeds {
    every i, file in updates {
      any read_input(source, _) returned bytes { source == file.path() and bytes == result[i] }
    }
  }

  updates.map(file => read_input(file.path(), target))
}

pub fn refuse_terminal(target: Path?, output_name: Str) fails Failure {
  if Terminal.is_terminal(:output) and is_standard_output(target) {
    fail Failure {
      fault: :cannot_start,
      message: "{output_name} isn't text, so name a file with -o",
    }
  }
}

// Packing drops digits for good, so this refuses an input that the output could replace.
pub fn read_input(source: Path?, target: Path?) -> List<u8> fails Failure {
  claim if succeeds {
    any io.reader_or_stdin(from) returned opened {
      from == source and any io.Reader.read_all(reader, _) returned bytes {
        identical(reader, opened) and result == bytes
      }
    }
  }

  // A run goes on toward replacing a file only if standard input is known to be something else.
  claim if succeeds and source is none and target is not none {
    any stat_output(to) returned output {
      to == target and any stat_input(from) returned input {
        from == source and is_safe_to_replace(output, input)
      }
    }
  }

  (input_file, output_file) = (stat_input(source), stat_output(target))
  if would_overwrite(input_file, output_file) {
    fail Failure { fault: :cannot_start, message: "the output would replace the input" }
  }

  // A named input that isn't there is reported when it's read.
  if source is none and target is not none and might_overwrite(input_file, output_file) {
    fail Failure {
      fault: :cannot_start,
      message: "can't tell whether the output would replace the input, so name the input file",
    }
  }

  io.reader_or_stdin(source).read_all() catch e { fail unreadable_input(e) }
}

spec fn is_safe_to_replace(output: io.Stat?, input: io.Stat?) -> Bool {
  if output is some(file) and file.kind == :file {
    input is some(known) and (known.kind != :file or not known.is_same_file(file))
  }
}

fn stat_input(source: Path?) -> io.Stat? fails Failure {
  claim if fails {
    any io.stat(failing) failed _ { failing == source }
  }

  path = source else return stat_or_none("/dev/stdin")
  io.stat(path) catch e { fail unreadable_input(e) }
}

fn stat_output(target: Path?) -> io.Stat? fails Failure {
  claim if fails {
    any io.stat(failing) failed _ { failing == target }
  }

  path = target else return stat_or_none("/dev/stdout")
  io.stat(path) catch e { fail unwritable_output(e) }
}

// Returns none if the system won't say, too. So none doesn't mean that there's no file to harm.
fn stat_or_none(path: Path) -> io.Stat? {
  io.stat(path) catch _ { none }
}

// A terminal or a socket can be both the input and the output, with no harm to either.
fn would_overwrite(input: io.Stat?, output: io.Stat?) -> Bool {
  input?.kind == :file and is_same_file(input, output)
}

// An input that the system won't describe could be any file.
fn might_overwrite(input: io.Stat?, output: io.Stat?) -> Bool {
  input is none and output?.kind == :file
}

fn is_standard_output(target: Path?) -> Bool fails Failure {
  target is none or is_same_file(stat_output(target), stat_or_none("/dev/stdout"))
}

fn is_same_file(first: io.Stat?, second: io.Stat?) -> Bool {
  first is some(a) and second is some(b) and a.is_same_file(b)
}

// A file is replaced all at once, or not at all.
pub fn write_output(target: Path?, bytes: [u8]) fails Failure {
  claim never uses files except [io.save_or_print, files.read]
  claim io.save_or_print.calls.size == 1
  claim fails == (io.save_or_print failed _)
  claim if succeeds {
    any io.save_or_print(to, _) returned _ { to == target }
  }

  claim if succeeds and target is none { io.printed() == bytes }

  old_file = if target is some(path) { stat_or_none(path) } else { none }
  io.save_or_print(target, add => add(bytes)) catch e {
    // A save's last step is to sync the folder, and by then the old file is gone. Putting it back
    // on a disk that can't sync could leave a part of it, so say what happened instead.
    if target is some(path) and was_replaced(path, old_file, bytes) {
      fail Failure {
        fault: :lost_output,
        message: "the file has the whole new output, but a power cut may undo that: {e}",
      }
    }

    fail unwritable_output(e)
  }
}

// Whether another file has taken the old one's place, and holds these bytes. Returns false if that
// can't be found out. It never reads a pipe, which could wait forever.
fn was_replaced(path: Path, old_file: io.Stat?, bytes: [u8]) -> Bool {
  file = stat_or_none(path)
  if file?.kind != :file or is_same_file(file, old_file) { return false }
  (io.read(path, bytes.size) == bytes) catch _ { false }
}

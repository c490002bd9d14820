// Asks the system what an input or an output is. A path of none is a standard stream.
import io
import ./failure { Failure, unreadable_input, unwritable_output }

pub type Lookup =
  | found(io.Stat)
  | missing  // There's no such file.
  | unknown  // The system won't say, so it could be any file.

// Only standard input can be unknown. A named input that can't be looked up is a failure.
pub fn of_input(source: Path?) -> Lookup fails Failure {
  claim if fails {
    any io.stat(failing) failed _ { failing == source }
  }

  path = source else return of_stream("/dev/stdin")
  of_path(path) catch e { fail unreadable_input(e) }
}

// Likewise, only standard output can be unknown.
pub fn of_output(target: Path?) -> Lookup fails Failure {
  claim if fails {
    any io.stat(failing) failed _ { failing == target }
  }

  path = target else return of_standard_output()
  of_path(path) catch e { fail unwritable_output(e) }
}

pub fn of_standard_output() -> Lookup { of_stream("/dev/stdout") }

pub fn of_path_or_unknown(path: Path) -> Lookup {
  of_path(path) catch _ { :unknown }
}

// A stream is there even if its name isn't, as on a system that can't read links.
fn of_stream(name: Path) -> Lookup {
  stream = of_path_or_unknown(name)
  if stream is :missing { :unknown } else { stream }
}

fn of_path(path: Path) -> Lookup fails io.Error { :found(io.stat(path) else return :missing) }

// Whether it was found to be an ordinary file, and not a folder, a device or a pipe.
pub fn Lookup.is_file(self) -> Bool { self is :found(stat) and stat.kind == :file }

// Whether both were found, and are one thing.
pub fn Lookup.is_same_as(self, other: Lookup) -> Bool {
  self is :found(first) and other is :found(second) and first.is_same_file(second)
}

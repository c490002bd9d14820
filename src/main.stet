// routepack pack [FILE] [-o OUT] [-p PLACES]
// routepack unpack [FILE] [-o OUT]
//
// Each command converts its whole input before it writes anything.
import cli
import io
import system
import ./degrees { Precision }
import ./packed
import ./stop_list

// Packs delivery routes for a slow link, and unpacks them.
type Command =
  | pack(Pack)      // turn a CSV list of label,latitude,longitude into a packed file
  | unpack(Unpack)  // check a packed file, and turn it back into a list

data Pack {
  file: cli.FileOrDash?,     // the list of stops (default: standard input)
  out: cli.FileOrDash?,      // where to write the packed file (default: standard output)
  precision: Precision = 5,  // decimal places of a degree to keep, where 5 is about a meter
}

data Unpack {
  file: cli.FileOrDash?,  // the packed file (default: standard input)
  out: cli.FileOrDash?,   // where to write the list of stops (default: standard output)
}

Command is cli.Cli

Pack is cli.Cli {
  file as "FILE", out as "-o --out OUT", precision as "-p --precision PLACES"
}

Unpack is cli.Cli { file as "FILE", out as "-o --out OUT" }

table Fault     | exit_code: u8 {
  refused_input | 1
  cannot_start  | 2
  lost_output   | 3
}

data Failure { fault: Fault, message: Text }

fn main() -> u8 {
  command = cli.read<Command>("routepack") catch e { return cli.report(e) }
  run(command) catch failure {
    return io.report(failure.fault.exit_code, "routepack: {system.unquoted_line(failure.message)}")
  }

  0
}

fn run(command: Command) fails Failure {
  claim never uses files except [files.read, write_output]
  claim never uses Stdout except [write_output]

  match command {
    :pack(options) => pack(options.file?.path(), options.out?.path(), options.precision)
    :unpack(options) => unpack(options.file?.path(), options.out?.path())
  }
}

fn pack(source: Path?, target: Path?, precision: Precision) fails Failure {
  // Nothing is written unless the whole list was accepted.
  claim before write_output(_, _) { stop_list.parse returned _ }

  if target is none and Terminal.is_terminal(:output) {
    fail Failure {
      fault: :cannot_start,
      message: "a packed route isn't text, so name a file with -o",
    }
  }

  route = stop_list.parse(read_input(source, target), precision) catch stop_list.Mistake(mistake) {
    fail Failure { fault: :refused_input, message: "{mistake}" }
  }

  write_output(target, packed.encode(route))
}

fn unpack(source: Path?, target: Path?) fails Failure {
  // Nothing is written unless the whole file was accepted.
  claim before write_output(_, _) { packed.decode returned _ }

  file = read_input(source, target)
  route = packed.decode(file) catch problem {
    fail Failure { fault: :refused_input, message: "the file was refused: {problem.message}" }
  }

  write_output(target, stop_list.format(route))
}

// Packing drops digits for good, so this refuses an input that the output would replace.
fn read_input(source: Path?, target: Path?) -> List<u8> fails Failure {
  {
    if source is some(from) and target is some(to) and io.is_same_file(from, to) {
      fail Failure { fault: :cannot_start, message: "the output would replace the input" }
    }

    io.reader_or_stdin(source).read_all()
  } catch io.Error(e) {
    fail Failure { fault: :cannot_start, message: "{e}" }
  }
}

// A file is replaced all at once, or not at all.
fn write_output(target: Path?, bytes: [u8]) fails Failure {
  io.save_or_print(target, add => add(bytes)) catch e {
    fail Failure { fault: :lost_output, message: "couldn't write the output: {e}" }
  }
}

// routepack pack [FILE] [-o OUT] [-p PLACES] [--label NAME]
// routepack unpack [FILE] [-o OUT]
// routepack diff OLD NEW [-o OUT]
// routepack apply ROUTE UPDATE... [-o OUT]
//
// Each command converts its whole input before it writes anything.
import cli
import io
import system
import ./columns { LabelName, default_label }
import ./degrees { Precision }
import ./packed
import ./route { Route }
import ./stop_list
import ./update

// Packs delivery routes for a slow link, unpacks them, and sends only what changed in them.
type Command =
  | pack(Pack)      // turn a CSV list's label, latitude and longitude columns into a packed file
  | unpack(Unpack)  // check a packed file, and turn it back into a list
  | diff(Diff)      // write a small update that turns one packed file into another
  | apply(Apply)    // apply updates to a packed file, in order, and write the result

data Pack {
  file: cli.FileOrDash?,             // the list of stops (default: standard input)
  out: cli.FileOrDash?,              // where to write the packed file (default: standard output)
  precision: Precision = 5,          // decimal places of a degree to keep, where 5 is about a meter
  label: LabelName = default_label,  // the column that has the labels
}

data Unpack {
  file: cli.FileOrDash?,  // the packed file (default: standard input)
  out: cli.FileOrDash?,   // where to write the list of stops (default: standard output)
}

data Diff {
  old_file: cli.File,    // the packed file that the handheld has
  new_file: cli.File,    // the packed file that it should have
  out: cli.FileOrDash?,  // where to write the update (default: standard output)
}

data Apply {
  route: cli.File,       // the packed file to start from
  updates: Updates,      // the updates, oldest first
  out: cli.FileOrDash?,  // where to write the new packed file (default: standard output)
}

type Updates = List<cli.File> where it.size > 0

Command is cli.Cli

Pack is cli.Cli {
  file as "FILE",
  out as "-o --out OUT",
  precision as "-p --precision PLACES",
  label as "--label NAME"
}

Unpack is cli.Cli { file as "FILE", out as "-o --out OUT" }
Diff is cli.Cli { old_file as "OLD", new_file as "NEW", out as "-o --out OUT" }
Apply is cli.Cli { route as "ROUTE", updates as "UPDATE", out as "-o --out OUT" }

table Fault     | exit_code: u8 {
  refused_input | 1
  cannot_start  | 2
  lost_output   | 3
}

data Failure { fault: Fault, message: Text }

fn unreadable_input(e: io.Error) -> Failure { Failure { fault: :cannot_start, message: "{e}" } }

fn unwritable_output(e: io.Error) -> Failure {
  Failure { fault: :lost_output, message: "couldn't write the output: {e}" }
}

fn refused_file(source: Path?, reason: Str) -> Failure {
  name = if source is some(path) { "\"{path.display()}\": " } else { "" }
  Failure { fault: :refused_input, message: "{name}the file was refused: {reason}" }
}

// All output goes through `write_output`, apart from the help.
claim never uses files except [files.read, write_output]
claim never uses Stdout except [write_output, cli.read, cli.report]

fn main() -> u8 {
  // What's written is the whole input, converted as the command line asked.
  claim write_output.calls.size <= 1
  claim before write_output(target, output) {
    any cli.read<Command>(_, _, _, _, _) returned command { command.asks_for(target, output) }
  }

  // The exit code can be trusted, and a good input is never turned down.
  claim (result == 0) == (write_output returned _)
  claim (result == 1)
    == (stop_list.parse failed _ or packed.decode failed _ or update.apply_all failed _)
  claim (result == 3) == (stat_output failed _ or write_output failed _)
  claim (result == 2)
    == not (stop_list.parse called or packed.decode called or stat_output failed _)
  claim if result == 2 { had_reason_not_to_start() }
  claim before stop_list.parse(list, _, _) {
    any read_input(_, _) returned input { list == input }
  }

  claim before packed.decode(file) {
    any read_input(_, _) returned input { file == input }
  }

  claim before update.apply_all(route, files) {
    last packed.decode returned decoded
      and route == decoded
      and any read_updates(_, _) returned inputs { files == inputs }
  }

  command = cli.read<Command>("routepack") catch e { return cli.report(e) }
  run(command) catch failure {
    return io.report(failure.fault.exit_code, "routepack: {system.unquoted_line(failure.message)}")
  }

  0
}

// Whether the command names this target, and `output` is what it makes of the inputs that it names.
spec fn Command.asks_for(self, target: Path?, output: [u8]) -> Bool {
  match self {
    :pack(options) => target == options.out?.path() and is_packed_by(options, output)
    :unpack(options) => target == options.out?.path() and is_unpacked_by(options, output)
    :diff(options) => target == options.out?.path() and is_update_by(options, output)
    :apply(options) => target == options.out?.path() and is_updated_by(options, output)
  }
}

spec fn is_packed_by(options: Pack, output: [u8]) -> Bool {
  any read_input(source, _) returned list {
    source == options.file?.path()
      and stop_list.parse(list, options.precision, options.label) returns route
      and output == packed.encode(route)
  }
}

spec fn is_unpacked_by(options: Unpack, output: [u8]) -> Bool {
  any read_input(source, _) returned file {
    source == options.file?.path()
      and packed.decode(file) returns route
      and output == stop_list.format(route)
  }
}

spec fn is_update_by(options: Diff, output: [u8]) -> Bool {
  any read_input(old_source, _) returned old_file {
    any read_input(new_source, _) returned new_file {
      old_source == options.old_file.path()
        and new_source == options.new_file.path()
        and packed.decode(old_file) returns old_route
        and packed.decode(new_file) returns new_route
        and output == update.diff(old_route, new_route)
    }
  }
}

spec fn is_updated_by(options: Apply, output: [u8]) -> Bool {
  any read_input(source, _) returned file {
    any read_updates(updates, _) returned update_files {
      source == options.route.path()
        and identical(updates, options.updates[..])
        and packed.decode(file) returns route
        and update.apply_all(route, update_files) returns updated
        and output == packed.encode(updated)
    }
  }
}

// A wrong command line, an input that can't be read, or an output that mustn't be written to.
spec fn had_reason_not_to_start() -> Bool {
  cli.read<Command> failed _
    or stat_input failed _
    or io.reader_or_stdin failed _
    or io.Reader.read_all failed _
    or would_overwrite returned true
    or might_overwrite returned true
    or (Terminal.is_terminal returned true and is_standard_output returned true)
}

fn run(command: Command) fails Failure {
  match command {
    :pack(options) =>
      pack(options.file?.path(), options.out?.path(), options.precision, options.label)
    :unpack(options) => unpack(options.file?.path(), options.out?.path())
    :diff(options) => diff(options.old_file.path(), options.new_file.path(), options.out?.path())
    :apply(options) => apply(options.route.path(), options.updates, options.out?.path())
  }
}

fn pack(source: Path?, target: Path?, precision: Precision, label_name: LabelName) fails Failure {
  // Nothing is written unless the whole list was accepted.
  claim before write_output(_, _) { stop_list.parse returned _ }
  claim read_input.calls.size <= 1

  refuse_terminal(target, "a packed route")
  list = read_input(source, target)
  route = stop_list.parse(list, precision, label_name) catch stop_list.Mistake(mistake) {
    fail Failure { fault: :refused_input, message: "{mistake}" }
  }

  write_output(target, packed.encode(route))
}

fn unpack(source: Path?, target: Path?) fails Failure {
  // Nothing is written unless the whole file was accepted.
  claim before write_output(_, _) { packed.decode returned _ }
  claim read_input.calls.size <= 1

  file = read_input(source, target)
  write_output(target, stop_list.format(decode_route(source, file)))
}

fn diff(old_source: Path, new_source: Path, target: Path?) fails Failure {
  // Nothing is written unless both files were accepted.
  claim before write_output(_, _) { packed.decode.calls.size == 2 and packed.decode never failed }
  claim read_input.calls.size <= 2

  refuse_terminal(target, "an update")
  old_file = read_input(old_source, target)
  new_file = read_input(new_source, target)
  old_route = decode_route(old_source, old_file)
  new_route = decode_route(new_source, new_file)
  write_output(target, update.diff(old_route, new_route))
}

fn apply(source: Path, updates: [cli.File], target: Path?) fails Failure {
  // Nothing is written unless every update was applied.
  claim before write_output(_, _) { update.apply_all returned _ }

  refuse_terminal(target, "a packed route")
  file = read_input(source, target)
  update_files = read_updates(updates, target)
  route = update.apply_all(decode_route(source, file), update_files) catch update.Refused(refused) {
    fail refused_file(updates[refused.position].path(), refused.refusal.message())
  }

  write_output(target, packed.encode(route))
}

fn read_updates(updates: [cli.File], target: Path?) -> List<List<u8>> fails Failure {
  claim if succeeds { result.size == updates.size }
  claim if succeeds {
    every i, file in updates {
      any read_input(source, _) returned bytes { source == file.path() and bytes == result[i] }
    }
  }

  updates.map(file => read_input(file.path(), target))
}

fn refuse_terminal(target: Path?, output_name: Str) fails Failure {
  if Terminal.is_terminal(:output) and is_standard_output(target) {
    fail Failure {
      fault: :cannot_start,
      message: "{output_name} isn't text, so name a file with -o",
    }
  }
}

fn decode_route(source: Path?, file: [u8]) -> Route fails Failure {
  packed.decode(file) catch problem { fail refused_file(source, problem.message) }
}

// Packing drops digits for good, so this refuses an input that the output could replace.
fn read_input(source: Path?, target: Path?) -> List<u8> fails Failure {
  claim if succeeds {
    any io.reader_or_stdin(from) returned opened {
      from == source and any io.Reader.read_all(reader, _) returned bytes {
        identical(reader, opened) and result == bytes
      }
    }
  }

  // A run goes on toward replacing a file only if standard input is known to be something else.
  claim if succeeds and source is none and target is not none {
    any stat_output(to) returned output {
      to == target and any stat_input(from) returned input {
        from == source and is_safe_to_replace(output, input)
      }
    }
  }

  (input_file, output_file) = (stat_input(source), stat_output(target))
  if would_overwrite(input_file, output_file) {
    fail Failure { fault: :cannot_start, message: "the output would replace the input" }
  }

  // A named input that isn't there is reported when it's read.
  if source is none and target is not none and might_overwrite(input_file, output_file) {
    fail Failure {
      fault: :cannot_start,
      message: "can't tell whether the output would replace the input, so name the input file",
    }
  }

  io.reader_or_stdin(source).read_all() catch e { fail unreadable_input(e) }
}

spec fn is_safe_to_replace(output: io.Stat?, input: io.Stat?) -> Bool {
  if output is some(file) and file.kind == :file {
    input is some(known) and (known.kind != :file or not known.is_same_file(file))
  }
}

fn stat_input(source: Path?) -> io.Stat? fails Failure {
  claim if fails {
    any io.stat(failing) failed _ { failing == source }
  }

  path = source else return stat_or_none("/dev/stdin")
  io.stat(path) catch e { fail unreadable_input(e) }
}

fn stat_output(target: Path?) -> io.Stat? fails Failure {
  claim if fails {
    any io.stat(failing) failed _ { failing == target }
  }

  path = target else return stat_or_none("/dev/stdout")
  io.stat(path) catch e { fail unwritable_output(e) }
}

// Returns none if the system won't say, too. So none doesn't mean that there's no file to harm.
fn stat_or_none(path: Path) -> io.Stat? {
  io.stat(path) catch _ { none }
}

// A terminal or a socket can be both the input and the output, with no harm to either.
fn would_overwrite(input: io.Stat?, output: io.Stat?) -> Bool {
  input?.kind == :file and is_same_file(input, output)
}

// An input that the system won't describe could be any file.
fn might_overwrite(input: io.Stat?, output: io.Stat?) -> Bool {
  input is none and output?.kind == :file
}

fn is_standard_output(target: Path?) -> Bool fails Failure {
  target is none or is_same_file(stat_output(target), stat_or_none("/dev/stdout"))
}

fn is_same_file(first: io.Stat?, second: io.Stat?) -> Bool {
  first is some(a) and second is some(b) and a.is_same_file(b)
}

// A file is replaced all at once, or not at all.
fn write_output(target: Path?, bytes: [u8]) fails Failure {
  claim never uses files except [io.save_or_print, files.read]
  claim io.save_or_print.calls.size == 1
  claim fails == (io.save_or_print failed _)
  claim if succeeds {
    any io.save_or_print(to, _) returned _ { to == target }
  }

  claim if succeeds and target is none { io.printed() == bytes }

  old_file = if target is some(path) { stat_or_none(path) } else { none }
  io.save_or_print(target, add => add(bytes)) catch e {
    // A save's last step is to sync the folder, and by then the old file is gone. Putting it back
    // on a disk that can't sync could leave a part of it, so say what happened instead.
    if target is some(path) and was_replaced(path, old_file, bytes) {
      fail Failure {
        fault: :lost_output,
        message: "the file has the whole new output, but a power cut may undo that: {e}",
      }
    }

    fail unwritable_output(e)
  }
}

// Whether another file has taken the old one's place, and holds these bytes. Returns false if that
// can't be found out. It never reads a pipe, which could wait forever.
fn was_replaced(path: Path, old_file: io.Stat?, bytes: [u8]) -> Bool {
  file = stat_or_none(path)
  if file?.kind != :file or is_same_file(file, old_file) { return false }
  (io.read(path, bytes.size) == bytes) catch _ { false }
}

// The four commands. Each converts its whole input before it writes anything.
import cli
import ./columns { LabelName }
import ./command_line { Apply, Command, Diff, Pack, Unpack }
import ./degrees { Precision }
import ./failure { Failure, refused_file }
import ./file_io { read_input, write_output }
import ./output_check { refuse_overwrite, refuse_terminal }
import ./packed
import ./route { Route }
import ./stop_list
import ./update

pub fn run(command: Command) fails Failure {
  match command {
    :pack(options) =>
      pack(options.file?.path(), options.out?.path(), options.precision, options.label)
    :unpack(options) => unpack(options.file?.path(), options.out?.path())
    :diff(options) => diff(options.old_file.path(), options.new_file.path(), options.out?.path())
    :apply(options) => apply(options.route.path(), options.updates, options.out?.path())
  }
}

fn pack(source: Path?, target: Path?, precision: Precision, label_name: LabelName) fails Failure {
  // Nothing is written unless the whole list was accepted.
  claim before write_output(_, _) { stop_list.parse returned _ }
  claim read_input.calls.size <= 1

  refuse_terminal(target, "a packed route")
  refuse_overwrite(source, target)
  list = read_input(source)
  route = stop_list.parse(list, precision, label_name) catch stop_list.Mistake(mistake) {
    fail Failure { fault: :refused_input, message: "{mistake}" }
  }

  write_output(target, packed.encode(route))
}

fn unpack(source: Path?, target: Path?) fails Failure {
  // Nothing is written unless the whole file was accepted.
  claim before write_output(_, _) { packed.decode returned _ }
  claim read_input.calls.size <= 1

  refuse_overwrite(source, target)
  file = read_input(source)
  write_output(target, stop_list.format(decode_route(source, file)))
}

fn diff(old_source: Path, new_source: Path, target: Path?) fails Failure {
  // Nothing is written unless both files were accepted.
  claim before write_output(_, _) { packed.decode.calls.size == 2 and packed.decode never failed }
  claim read_input.calls.size <= 2

  refuse_terminal(target, "an update")
  refuse_overwrite(old_source, target)
  old_file = read_input(old_source)
  refuse_overwrite(new_source, target)
  new_file = read_input(new_source)
  old_route = decode_route(old_source, old_file)
  new_route = decode_route(new_source, new_file)
  write_output(target, update.diff(old_route, new_route))
}

fn apply(source: Path, updates: [cli.File], target: Path?) fails Failure {
  // Nothing is written unless every update was applied.
  claim before write_output(_, _) { update.apply_all returned _ }

  refuse_terminal(target, "a packed route")
  refuse_overwrite(source, target)
  file = read_input(source)
  update_files = read_updates(updates, target)
  route = update.apply_all(decode_route(source, file), update_files) catch update.Refused(refused) {
    fail refused_file(updates[refused.position].path(), refused.refusal.message())
  }

  write_output(target, packed.encode(route))
}

fn read_updates(updates: [cli.File], target: Path?) -> List<List<u8>> fails Failure {
  claim if succeeds { result.size == updates.size }
  claim if succeeds {
    every i, file in updates {
      any read_input(source) returned bytes { source == file.path() and bytes == result[i] }
    }
  }

  updates.map(file => {
    refuse_overwrite(file.path(), target)
    read_input(file.path())
  })
}

fn decode_route(source: Path?, file: [u8]) -> Route fails Failure {
  packed.decode(file) catch problem { fail refused_file(source, problem.message) }
}

// ## What a command asks for

// Whether the command names this target, and `output` is what it makes of the inputs that it names.
pub spec fn asks_for(command: Command, target: Path?, output: [u8]) -> Bool {
  match command {
    :pack(options) => target == options.out?.path() and is_packed_by(options, output)
    :unpack(options) => target == options.out?.path() and is_unpacked_by(options, output)
    :diff(options) => target == options.out?.path() and is_update_by(options, output)
    :apply(options) => target == options.out?.path() and is_updated_by(options, output)
  }
}

spec fn is_packed_by(options: Pack, output: [u8]) -> Bool {
  any read_input(source) returned list {
    source == options.file?.path()
      and stop_list.parse(list, options.precision, options.label) returns route
      and output == packed.encode(route)
  }
}

spec fn is_unpacked_by(options: Unpack, output: [u8]) -> Bool {
  any read_input(source) returned file {
    source == options.file?.path()
      and packed.decode(file) returns route
      and output == stop_list.format(route)
  }
}

spec fn is_update_by(options: Diff, output: [u8]) -> Bool {
  any read_input(old_source) returned old_file {
    any read_input(new_source) returned new_file {
      old_source == options.old_file.path()
        and new_source == options.new_file.path()
        and packed.decode(old_file) returns old_route
        and packed.decode(new_file) returns new_route
        and output == update.diff(old_route, new_route)
    }
  }
}

spec fn is_updated_by(options: Apply, output: [u8]) -> Bool {
  any read_input(source) returned file {
    any read_updates(updates, _) returned update_files {
      source == options.route.path()
        and identical(updates, options.updates[..])
        and packed.decode(file) returns route
        and update.apply_all(route, update_files) returns updated
        and output == packed.encode(updated)
    }
  }
}

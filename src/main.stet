// Runs the command that was given, and states what every run promises.
import cli
import io
import system
import ./command_line { Command }
import ./commands
import ./file_io { read_input, write_output }
import ./lookup
import ./output_check { refuse_overwrite }
import ./packed
import ./stop_list
import ./update

// All output goes through `write_output`, apart from the help.
claim never uses files except [files.read, write_output]
claim never uses Stdout except [write_output, cli.read, cli.report]

fn main() -> u8 {
  // What's written is the whole input, converted as the command line asked.
  claim write_output.calls.size <= 1
  claim before write_output(target, output) {
    any cli.read<Command>(_, _, _, _, _) returned command {
      commands.asks_for(command, target, output)
    }
  }

  // Each input is checked before it's read, and against the output that's then written.
  claim before read_input(source) { last refuse_overwrite(source, _) returned _ }
  claim before write_output(target, _) {
    every refuse_overwrite(_, checked) returned _ { checked == target }
  }

  // The exit code can be trusted, and a good input is never turned down.
  claim (result == 0) == (write_output returned _)
  claim (result == 1)
    == (stop_list.parse failed _ or packed.decode failed _ or update.apply_all failed _)
  claim (result == 3) == (lookup.of_output failed _ or write_output failed _)
  claim (result == 2)
    == not (stop_list.parse called or packed.decode called or lookup.of_output failed _)
  claim if result == 2 { had_reason_not_to_start() }
  claim before stop_list.parse(list, _, _) {
    any read_input(_) returned input { list == input }
  }

  claim before packed.decode(file) {
    any read_input(_) returned input { file == input }
  }

  claim before update.apply_all(route, files) {
    last packed.decode returned decoded
      and route == decoded
      and any commands.read_updates(_, _) returned inputs { files == inputs }
  }

  command = cli.read<Command>("routepack") catch e { return cli.report(e) }
  commands.run(command) catch failure {
    return io.report(failure.fault.exit_code, "routepack: {system.unquoted_line(failure.message)}")
  }

  0
}

// A wrong command line, an input that can't be read, or an output that mustn't be written to.
spec fn had_reason_not_to_start() -> Bool {
  cli.read<Command> failed _
    or lookup.of_input failed _
    or io.reader_or_stdin failed _
    or io.Reader.read_all failed _
    or output_check.find_clash returned some(_)
    or (Terminal.is_terminal returned true and output_check.is_standard_output returned true)
}

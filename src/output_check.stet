// Refuses an output that mustn't be written to. A path of none is a standard stream.
import ./failure { Failure }
import ./lookup { Lookup }

pub fn refuse_terminal(target: Path?, output_name: Str) fails Failure {
  if Terminal.is_terminal(:output) and is_standard_output(target) {
    fail Failure {
      fault: :cannot_start,
      message: "{output_name} isn't text, so name a file with -o",
    }
  }
}

fn is_standard_output(target: Path?) -> Bool fails Failure {
  target is none or lookup.of_output(target).is_same_as(lookup.of_standard_output())
}

// Packing drops digits for good, so this refuses an output that could replace the input.
pub fn refuse_overwrite(source: Path?, target: Path?) fails Failure {
  // A run goes on toward replacing a file only if standard input is known to be something else.
  claim if succeeds and source is none and target is not none {
    any lookup.of_output(to) returned output {
      to == target and any lookup.of_input(from) returned input {
        from == source and is_safe_to_replace(output, input)
      }
    }
  }

  (input, output) = (lookup.of_input(source), lookup.of_output(target))
  if find_clash(input, output, is_output_named: target is not none) is some(clash) {
    fail Failure { fault: :cannot_start, message: clash.message }
  }
}

table Clash     | message: Str {
  same_file     | "the output would replace the input"
  unknown_input | "can't tell whether the output would replace the input, so name the input file"
}

fn find_clash(input: Lookup, output: Lookup, is_output_named: Bool) -> Clash? {
  match input {
    // A terminal or a socket can be both the input and the output, with no harm to either.
    :found(_) => if input.is_file() and input.is_same_as(output) { :same_file } else { none }
    // Only `-o` replaces a file. Standard output has already been opened by the shell.
    :unknown => if is_output_named and output.is_file() { :unknown_input } else { none }
    // That's reported when it's read.
    :missing => none
  }
}

// ## What may be replaced

spec fn is_safe_to_replace(output: Lookup, input: Lookup) -> Bool {
  if output is :found(file) and file.kind == :file {
    input is :found(known) and (known.kind != :file or not known.is_same_file(file))
  }
}

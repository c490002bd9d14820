// Why a run ends without its output, as an exit code and a message.
import io

pub table Fault | exit_code: u8 {
  refused_input | 1
  cannot_start  | 2
  lost_output   | 3
}

pub data Failure { fault: Fault, message: Text }

pub fn unreadable_input(e: io.Error) -> Failure { Failure { fault: :cannot_start, message: "{e}" } }

pub fn unwritable_output(e: io.Error) -> Failure {
  Failure { fault: :lost_output, message: "couldn't write the output: {e}" }
}

pub fn refused_file(source: Path?, reason: Str) -> Failure {
  name = if source is some(path) { "\"{path.display()}\": " } else { "" }
  Failure { fault: :refused_input, message: "{name}the file was refused: {reason}" }
}

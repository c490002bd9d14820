import io
import system { FileKind, FileTime }

fn found(kind: FileKind, inode: Int) -> Lookup {
  :found(io.Stat { kind, size: 0, modified: FileTime.from_seconds(0), device: 1, inode })
}

test "an input clashes with its own file, however the output is given" {
  is_output_named = each(true, false)
  expect find_clash(found(:file, 1), found(:file, 1), is_output_named) == :same_file
  for other in [found(:file, 2), :missing, :unknown] {
    expect find_clash(found(:file, 1), other, is_output_named) is none
  }
}

test "a device or a socket may be both the input and the output" {
  stream = found(each(:char_device, :socket), 1)
  expect find_clash(stream, stream, each(true, false)) is none
}

test "an unknown input clashes with any file that -o names, and a missing one doesn't" {
  expect find_clash(:unknown, found(:file, 1), is_output_named: true) == :unknown_input
  expect find_clash(:unknown, found(:file, 1), is_output_named: false) is none
  expect find_clash(:missing, found(:file, 1), is_output_named: true) is none
  for other in [found(:char_device, 1), found(:pipe, 1), :missing] {
    expect find_clash(:unknown, other, is_output_named: true) is none
  }
}

// routepack pack [FILE] [-o OUT] [-p PLACES] [--label NAME]
// routepack unpack [FILE] [-o OUT]
// routepack diff OLD NEW [-o OUT]
// routepack apply ROUTE UPDATE... [-o OUT]
//
// The comments on the types below, and on their cases and fields, are the text of `--help`.
import cli
import ./columns { LabelName, default_label }
import ./degrees { Precision }

// Packs delivery routes for a slow link, unpacks them, and sends only what changed in them.
pub type Command =
  | pack(Pack)      // turn a CSV list's label, latitude and longitude columns into a packed file
  | unpack(Unpack)  // check a packed file, and turn it back into a list
  | diff(Diff)      // write a small update that turns one packed file into another
  | apply(Apply)    // apply updates to a packed file, in order, and write the result

pub data Pack {
  file: cli.FileOrDash?,             // the list of stops (default: standard input)
  out: cli.FileOrDash?,              // where to write the packed file (default: standard output)
  precision: Precision = 5,          // decimal places of a degree to keep, where 5 is about a meter
  label: LabelName = default_label,  // the column that has the labels
}

pub data Unpack {
  file: cli.FileOrDash?,  // the packed file (default: standard input)
  out: cli.FileOrDash?,   // where to write the list of stops (default: standard output)
}

pub data Diff {
  old_file: cli.File,    // the packed file that the handheld has
  new_file: cli.File,    // the packed file that it should have
  out: cli.FileOrDash?,  // where to write the update (default: standard output)
}

pub data Apply {
  route: cli.File,       // the packed file to start from
  updates: Updates,      // the updates, oldest first
  out: cli.FileOrDash?,  // where to write the new packed file (default: standard output)
}

type Updates = List<cli.File> where it.size > 0

Command is cli.Cli

Pack is cli.Cli {
  file as "FILE",
  out as "-o --out OUT",
  precision as "-p --precision PLACES",
  label as "--label NAME"
}

Unpack is cli.Cli { file as "FILE", out as "-o --out OUT" }
Diff is cli.Cli { old_file as "OLD", new_file as "NEW", out as "-o --out OUT" }
Apply is cli.Cli { route as "ROUTE", updates as "UPDATE", out as "-o --out OUT" }

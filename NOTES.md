# Notes

## Rules that must always hold
1. Every stop comes back within half a precision step of where I said it was, however far down the
   route it is.
2. Every stop comes back, in my order and with my label, or else the whole list is refused. It's
   refused if a line can't be read, or if stray quotes or zero bytes would lose or move a stop, even
   from a column that's left out. I accept one exception: two mistakes in one line can cancel out and
   leave a valid row, which is packed as it reads.
3. If I unpack a file and pack it again at the same precision, I get the same bytes.
4. A packed file or an update that's cut short or damaged is refused, and so is an update that's meant
   for another route. I'm never given a part of a route, or a partly updated one.
5. In a packed file, a smaller change in latitude or longitude never takes more bytes than a larger
   one.
6. A run that fails leaves my files as they were, with one exception. If the disk fails just after
   the `-o` file is replaced, that file has the whole new output. The run says so, and exits with 3.
7. Applying an update to the route that it was made from gives exactly the bytes of the new route, so
   no error builds up over any number of updates.
8. An export that's accepted packs to the same bytes as a plain three-column list of its stops.

## Other rules
### Lists
- A coordinate's range is checked before it's rounded, so a latitude of 90.000001 is always refused.
- A coordinate that's rounded to zero has no minus sign.
- A list may have CR LF line endings, a byte-order mark, empty lines, which don't count as rows, and
  spaces around a coordinate. The spaces around a coordinate, or around the name of one of the three
  columns, may include quoted line breaks.
- A label may be empty or repeated.
- The name after `--label` is blank if it has only spaces, including Unicode's. If `--label` is
  repeated, the last one counts.

### Which mistake in a list is reported
- A refused list is reported by the line number of its first mistake. Text that isn't UTF-8 is
  reported ahead of any other mistake, by its own line. Otherwise a row that covers several lines is
  reported by its first, even for a mistake in quoting or a lone CR.
- Within a row, a wrong number of cells is reported first, and then the label, the latitude and the
  longitude, whatever the order of the columns. In the header, a missing or repeated column is first.
  The cells that aren't packed come next, from the left. If one has both a line break and a zero
  byte, it's reported by whichever comes first in it. A coordinate for a column's name comes last.

### Files
- The output can't be a file that any input is read from, whether they're named, linked or
  redirected. `-o` replaces any other file without asking.
- Where the system won't say what standard input is, the refusal to replace a file comes before the
  input is read. It isn't given for an output that's a device or a pipe, such as /dev/null.
- `pack`, `diff` and `apply` won't write to standard output if that's a terminal, even if `-o` names
  it. They don't check another device, such as /dev/tty.
- `diff` and `apply` read all their inputs before they judge any. So an input that's missing, or is
  the output, gives exit code 2 even if an earlier one is damaged.
- A refused packed file or update is named, by `unpack` too, unless it came on standard input. If
  several are at fault, it's the first on the command line.
- A file of the wrong kind that's also cut short or damaged is reported as cut short or damaged.
- An update is "already applied" only if it meets the very route that it would produce. An older one
  is for "another route". One that's made from two equal routes can be applied any number of times.
- A route is held in memory whole, and has no limit on its size.

# Notes

## Open questions
- Is one gap in rule 11 acceptable? Under `label,lat,lng,notes,driver`, the line
  `Flat 4,5,53.8,-1.5,"Ring,Al"` may be the label `Flat 4,5` without its quotes, and two stray quotes
  that hide the extra cell. But it's also a valid row, so it's packed, at latitude 5. Only refusing
  every note that has a comma would stop that, and the ticket's cases accept such notes.

## Rules that must always hold
1. Every stop comes back within half a precision step of where I said it was, however far down the
   route it is.
2. Every stop comes back, in my order and with my label. If a line of my list can't be read, the
   whole list is refused.
3. If I unpack a file and pack it again at the same precision, I get the same bytes.
4. A file that's cut short or damaged is refused, and I'm never given a part of its route.
5. In a packed file, a smaller change in latitude or longitude never takes more bytes than a larger
   one.
6. A run that fails leaves my files as they were, with one exception. If the disk fails just after
   the `-o` file is replaced, that file has the whole new output. The run says so, and exits with 3.
7. Applying an update to the route that it was made from gives exactly the bytes of the new route, so
   no error builds up over any number of updates.
8. An update that's cut short, damaged or meant for another route is refused, and I never get a
   partly updated route.
9. An export that's accepted packs to the same bytes as a plain three-column list of its stops.
10. Without `--label`, every list that was accepted when its header had to be
    `label,latitude,longitude` packs to the same bytes as it did then.
11. Stray quotes or zero bytes in a column that's left out never lose or move a stop. The whole list
    is refused instead.
12. Every list that's accepted packs to the same bytes as it did when a cell that's left out could
    hold any text, and every plain list that was accepted then still is.

## Other rules
- A coordinate that's halfway between two steps goes away from zero, and zero has no minus sign.
- A coordinate's range is checked before it's rounded, so a latitude of 90.000001 is always refused.
- A list may have CR LF line endings, a byte-order mark, empty lines, capitals in its header, and
  spaces around a coordinate or a column's name. Around a coordinate, or the name of one of the three
  columns, those may include quoted line breaks. Spaces in a label are kept.
- The name after `--label` is blank if it has only spaces, including Unicode's. If `--label` is
  repeated, the last one counts.
- A cell that isn't packed still has to be UTF-8 and well-formed CSV.
- A label may be empty or repeated. An empty input is refused.
- A header alone is a route with no stops, unless README.md's limit on a number for a column's name
  refuses it. That's reported after the header's other mistakes. Empty lines don't count as rows, and
  the name may have spaces around it, as a coordinate may.
- A refused list is reported by the line number of its first mistake. Text that isn't UTF-8 is
  reported ahead of any other mistake, by its own line. Otherwise a row that covers several lines is
  reported by its first, even for a mistake in quoting or a lone CR.
- Within a row, a wrong number of cells is reported first, and then the label, the latitude and the
  longitude, whatever the order of the columns. In the header, a missing or repeated column is first.
  The cells that aren't packed come last, from the left. If one has both a line break and a zero
  byte, it's reported by whichever comes first in it.
- The output can't be a file that any input is read from, whether they're named, linked or
  redirected. `-o` replaces any other file without asking. README.md's Limits say what happens on a
  system that won't say what standard input is. That refusal comes before the input is read, and isn't
  given for an output that's a device or a pipe, such as /dev/null.
- `pack`, `diff` and `apply` won't write to standard output if that's a terminal, even if `-o` names
  it. They don't check another device, such as /dev/tty.
- `diff` and `apply` read all their inputs before they judge any. So an input that's missing, or is
  the output, gives exit code 2 even if an earlier one is damaged.
- A refused packed file or update is named, by `unpack` too, unless it came on standard input. If
  several are at fault, it's the first on the command line.
- A file of the wrong kind that's also cut short or damaged is reported as cut short or damaged.
- An update is "already applied" only if it meets the very route that it would produce. An older one
  is for "another route". One that's made from two equal routes can be applied any number of times.
- A route is held in memory whole, and has no limit on its size.

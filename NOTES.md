# Notes

## Open questions
- A list has no checksum, so `pack` accepts one that was cut short if it still reads as a list. Cut
  inside its last number, `Quay,-33.85678,151.2153` is packed as longitude 15, and any later stops
  are lost. SPEC.md asks only the decoder to notice a cut. Should a list have to end in a line
  break? That would catch a cut inside a line, but CSV allows a list without one.
- `cat stops.csv | routepack pack -o stops.csv` replaces the list, since a pipe doesn't say where
  its bytes came from. Should `-o` refuse to replace a file of the other layout?
- A list doesn't carry its precision. So a route that's packed with `-p 7`, unpacked, and packed
  again without `-p` drops to 5 places with no warning. Should `pack` say so?
- A label comes back exactly, even if it starts with `=`, which a spreadsheet may run, or has a
  control character or line break outside ASCII, such as U+009B or U+2028. If labels come from
  customers, should those be refused?
- Longitudes 180 and -180 stay distinct, so a short hop across that line is stored as a change of
  nearly 360 degrees, which is 3 more bytes at 5 places. Should rule 5 hold there too? It would take
  a new version of the binary layout.
- Rule 6 is broken in one case. If the disk fails at the last step of a save, when the folder is
  synced, the `-o` file has already been replaced by the whole new output. The run says so, and exits
  with 3. Exiting with 0 would hide that a power cut may bring the old route back, and writing the
  old bytes again on that disk could leave a part of them. Keeping a spare link to the old file would
  mend it, but the tool would need the right to edit the whole folder. Is that worth it?
- SPEC.md doesn't say how the user states a precision. Here it's a number of decimal places, so a
  step is a power of ten of a degree. Steps in meters, or ones such as 0.00025, aren't offered.
- "Damaged" is taken to mean by accident. A checksum doesn't stop someone who edits a file on
  purpose and works the checksum out again.

## Rules that must always hold
1. Every stop comes back within half a precision step of where I said it was, however far down the
   route it is.
2. Every stop comes back, in my order and with my label. If a line of my list can't be read, the
   whole list is refused.
3. If I unpack a file and pack it again at the same precision, I get the same bytes.
4. A file that's cut short or damaged is refused, and I'm never given a part of its route.
5. A smaller change in latitude or longitude never takes more bytes than a larger one.
6. A run that fails leaves my files as they were.

## Other rules
- A coordinate that's halfway between two steps goes away from zero, and zero has no minus sign.
- A coordinate's range is checked before it's rounded, so a latitude of 90.000001 is always refused.
- A list may have CR LF line endings, a byte-order mark, empty lines, capitals in its header, and
  spaces around a coordinate or a column's name. Spaces in a label are kept.
- A label may be empty or repeated. A header alone is a route with no stops, but an empty input is
  refused.
- A refused list is reported by the line number of its first mistake. Text that isn't UTF-8 is
  reported ahead of any other mistake.
- The output can't be the file that the input is read from, whether they're named, linked or
  redirected. `-o` replaces any other file without asking.
- `pack` won't write to standard output if that's a terminal, even if `-o` names it. It doesn't
  check another device, such as /dev/tty.
- A route is held in memory whole, and has no limit on its size.

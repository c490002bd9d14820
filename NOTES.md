# Notes

## Open questions
- Rule 6 is broken in one case. If the disk fails at the last step of a save, when the folder is
  synced, the `-o` file has already been replaced by the whole new output. The run says so, and exits
  with 3. Exiting with 0 would hide that a power cut may bring the old route back, and writing the
  old bytes again on that disk could leave a part of them. Keeping a spare link to the old file would
  mend it, but the tool would need the right to edit the whole folder. Is that worth it?
- SPEC.md doesn't say how the user states a precision. Here it's a number of decimal places, so a
  step is a power of ten of a degree. Steps in meters, or ones such as 0.00025, aren't offered.
- "Damaged" is taken to mean by accident. A checksum doesn't stop someone who edits a file on
  purpose and works the checksum out again.

## Rules that must always hold
1. Every stop comes back within half a precision step of where I said it was, however far down the
   route it is.
2. Every stop comes back, in my order and with my label. If a line of my list can't be read, the
   whole list is refused.
3. If I unpack a file and pack it again at the same precision, I get the same bytes.
4. A file that's cut short or damaged is refused, and I'm never given a part of its route.
5. A smaller change in latitude or longitude never takes more bytes than a larger one.
6. A run that fails leaves my files as they were.

## Other rules
- A coordinate that's halfway between two steps goes away from zero, and zero has no minus sign.
- A coordinate's range is checked before it's rounded, so a latitude of 90.000001 is always refused.
- Longitudes 180 and -180 stay distinct, and crossing between them is stored as one large change.
- A list may have CR LF line endings, a byte-order mark, empty lines, capitals in its header, and
  spaces around a coordinate or a column's name. Spaces in a label are kept.
- A label may be empty or repeated. A header alone is a route with no stops, but an empty input is
  refused.
- A list has no checksum, so `pack` can't tell if one was cut short and still reads as a list.
- A refused list is reported by the line number of its first mistake. Text that isn't UTF-8 is
  reported ahead of any other mistake.
- `pack` doesn't take its precision from an unpacked list. It's 5 unless `--precision` is given.
- The output can't be the file that the input is read from, whether they're named, linked or
  redirected. `-o` replaces any other file without asking.
- `pack` won't write to standard output if that's a terminal, even if `-o` names it. It doesn't
  check another device, such as /dev/tty.
- A route is held in memory whole, and has no limit on its size.

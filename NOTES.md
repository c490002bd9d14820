# Notes

## Open questions
- SPEC.md doesn't say how the user states a precision. Here it's a number of decimal places, so a
  step is a power of ten of a degree. Steps in meters, or ones such as 0.00025, aren't offered.
- "Damaged" is taken to mean by accident. A checksum doesn't stop someone who edits a file on
  purpose and works the checksum out again.

## Rules that must always hold
1. Every stop comes back within half a precision step of where I said it was, however far down the
   route it is.
2. Every stop comes back, in my order and with my label. If a line of my list can't be read, the
   whole list is refused.
3. If I unpack a file and pack it again at the same precision, I get the same bytes.
4. A file that's cut short or damaged is refused, and I'm never given a part of its route.
5. A stop that's closer to the one before never takes more bytes.
6. A run that fails leaves my files as they were.

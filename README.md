# routepack

routepack is a command for dispatchers who send delivery routes to drivers' handhelds over a slow
link. It packs a CSV list of stops into a small binary file, and turns that file back into a list.
When a route changes, it can make a small update to send in place of the whole route.

These are its main guarantees:
- Every stop comes back in order, with its label, and within half a precision step of its true
  position, however long the route is. A list with a row that can't be read is refused whole.
- Unpacking a file and packing it again at the same precision gives the same bytes.
- Applying an update to the route that it was made from gives exactly the new packed file.
- A packed file or an update that's cut short or damaged is refused, and so is an update for another
  route. The program never gives a part of a route.
- A file that's named with `-o` is replaced whole or not at all.

The first three are proved. The fourth is proved for any cut and for any one changed byte. Wider
damage and another route are left to checksums, which very rarely miss. The fifth is only tested.
[What's proved](#whats-proved) and [What's only tested](#whats-only-tested) have the detail, and
[Limits](#limits) says what the program can't catch.

## Packing a route
Build the program with `stet build -o routepack`. The examples on this page then run in order, in the
same folder. This one packs a list of two stops, unpacks it, and tries a file that's cut short.

    $ cat > stops.csv <<END
    label,latitude,longitude
    Depot,52.520008,13.404954
    "Bakery, rear",52.5203,13.40471
    END
    $ ./routepack pack stops.csv --precision 5 -o route.psr
    $ ./routepack unpack route.psr
    label,latitude,longitude
    Depot,52.52001,13.40495
    "Bakery, rear",52.52030,13.40471
    $ head -c 30 route.psr | ./routepack unpack
    routepack: the file was refused: it's cut short, or its header is damaged

`--precision` (or `-p`) is the number of decimal places of a degree to keep, from 0 to 16. The
default is 5, whose step of 0.00001° is about a meter. `pack` and `unpack` read standard input if no
file is named. Every command writes to standard output if there's no `-o`.

| Exit code | Meaning |
|-|-|
| 0 | The command succeeded. |
| 1 | A list, a packed file or an update was refused. |
| 2 | The command line is wrong, or an input can't be read. It's also 2 if the output is an input's own file, or might be (see Limits), or if `pack`, `diff` or `apply` would print to a terminal. |
| 3 | The output couldn't be written. |

## Exports
`pack` finds its three columns by name, in any order, and leaves the others out. So an order system's
export can be packed as it comes:

    $ cat > export.csv <<END
    Order,Address,Lng,Lat,Notes
    481201,"4 Mill Road, Leeds",-1.570205,53.820115,Ring twice
    ,Depot,-1.548567,53.801277,
    END
    $ ./routepack pack export.csv --label address -o export.psr
    $ ./routepack unpack export.psr
    label,latitude,longitude
    "4 Mill Road, Leeds",53.82012,-1.57021
    Depot,53.80128,-1.54857
    $ ./routepack pack export.csv -o export.psr
    routepack: line 1: the header has no column called "label"

| Column | Its name, ignoring ASCII capitals and spaces around it |
|-|-|
| Label | `label`, or with `--label NAME`, only NAME |
| Latitude | `latitude` or `lat` |
| Longitude | `longitude`, `lon` or `lng` |

A header that lacks one of the three, or has it twice, is refused. NAME can't be blank or one of the
five names for a coordinate, and only `pack` takes `--label`.

### Columns that are left out
These columns aren't packed, but they're still checked, because a faulty export can hide stops in
them. A list that breaks one of these rules is refused whole.

- Their names may be empty or repeated. Like the rest of the list, their cells have to be UTF-8 and
  well-formed CSV, and every row needs all of them.
- A cell or a name can't have a line break (CR or LF), even if it's a real note that's properly quoted.
  Nothing tells such a note from two stray quotes that have swallowed the stops between them. Put the
  note on one line, or export without its column.
- A cell or a name can't have a zero byte, which a broken download can leave in place of some stops.
  Any other text is allowed, including tabs and other control characters.
- If no row follows the header, a name can't be a valid longitude, such as `53.8` or `12`, with or
  without spaces around it. That's how an export reads once it has lost its line breaks. So an export
  with such a name can't be packed on a day with no orders. A name such as `2027` is always fine, and
  `12` is fine when rows follow.

## Updates
`diff OLD NEW` makes an update from two packed files. `apply ROUTE UPDATE...` applies updates in the
order given, and writes the new packed file, byte for byte. Their inputs must be named files. This
example adds a stop to the first example's route, and later cancels another.

    $ cp stops.csv noon.csv
    $ echo 'Pharmacy,52.5211,13.4102' >> noon.csv
    $ ./routepack pack noon.csv -o noon.psr
    $ grep -v Bakery noon.csv | ./routepack pack -o evening.psr
    $ ./routepack diff route.psr noon.psr -o 1.psu
    $ ./routepack diff noon.psr evening.psr -o 2.psu
    $ ./routepack apply route.psr 1.psu 2.psu -o now.psr
    $ ./routepack unpack now.psr
    label,latitude,longitude
    Depot,52.52001,13.40495
    Pharmacy,52.52110,13.41020
    $ ./routepack apply route.psr 2.psu -o now.psr
    routepack: "2.psu": the file was refused: it was made from another route
    $ ./routepack apply route.psr 1.psu 1.psu -o now.psr
    routepack: "1.psu": the file was refused: it was already applied

One refused update refuses the whole run, and nothing is written.

Cancelling one of 150 addresses takes about 31 bytes. An update is never more than 40 bytes larger
than NEW. For routes of up to 10,000 stops at 5 places, with no label repeated but a depot's at both
ends, it takes at most:
- 40 bytes, plus 20 for each change, plus the label of each stop that's added or edited. One change
  is adding a stop, editing one, or dropping or moving a run of neighboring stops.
- 40 bytes, plus 4 for each stop, for the same stops in a new order.

### The odds of a wrong route
An update knows its route by a 64-bit fingerprint, which is a CRC of the precision and all the stops.
A route that has the same fingerprint passes for it, and the update can then give a wrong route with
no warning.

- An unrelated route has about one chance in 18 billion billion (2^64) of passing.
- A near copy can have a better chance. With two labels swapped in a packed file of over 32 KB, which
  is about 1,000 addresses, it's estimated at one in four billion (2^32).
- That chance is far higher at certain distances. With the two labels exactly 32,767 bytes apart in the
  packed file, 10 of 2,000,000 random pairs of order numbers passed, which is one in 200,000.

Random damage to a packed file or an update has about one chance in four billion of getting past its
checksum. A difference of one byte is always noticed, by the fingerprint and by the checksum.

## Limits
- A list that's cut short is still packed if it reads as a list, since it has no checksum and needn't
  end in a line break. Cut inside its last number, `Quay,-33.85678,151.2153` is packed as longitude
  15, and any later stops are lost.
- Two mistakes in one line can cancel out. If stray quotes join two of its cells, and an unquoted comma
  splits another, it has the right number of cells, and is read as it stands. Under the header
  `label,lat,lng,notes,driver`, the line `Flat 4,5,53.8,-1.5,"Ring,Al"` is packed at latitude 5, even
  if its label was meant to be `Flat 4,5`.
- An export that has lost only some of its line breaks is refused only if that leaves a row with a
  mistake, such as a wrong number of cells.
- `cat stops.csv | routepack pack -o stops.csv` replaces the list, since a pipe doesn't say where its
  bytes came from.
- Some systems won't let the program find out what its standard input is, as when it can't read
  symbolic links. There `pack` and `unpack` won't replace any existing file with `-o` while they read
  standard input, even from a pipe, and exit with 2. Name the input instead, or write a new file or to
  standard output. On such a system, `>>` onto an input may go unnoticed, and add to that file.
- A list doesn't carry its precision. A route that's packed with `-p 7`, unpacked, and packed again
  without `-p` drops to 5 places with no warning.
- A label comes back exactly, even if it starts with `=`, which a spreadsheet may run, or has a
  control character or line break outside ASCII, such as U+009B or U+2028.
- Longitudes 180 and -180 stay distinct, so a short hop across that line is stored as a change of
  nearly 360 degrees, which is 3 more bytes at 5 places.
- If the disk fails just after the `-o` file is replaced, the run exits with 3 and says that the file
  has the whole new output. A power cut may then bring the old file back.
- A precision is a number of decimal places. Steps in meters, or ones such as 0.00025, aren't offered.
- "Damaged" means by accident. A checksum doesn't stop someone who edits a file on purpose and works
  the checksum out again. An update that's forged that way can also ask for any amount of memory.

## The text layout
A list is CSV in UTF-8. A header comes first, and then a row for each stop, with as many cells as the
header. A header alone is a route with no stops, and an empty input is refused. `unpack` always writes
the header `label,latitude,longitude`, which makes a *plain* list. For other headers, see
[Exports](#exports).

- A label is any text without ASCII control characters, such as a tab, CR or LF. Quote it if it has
  a comma or a quote, and double each quote inside it. Its spaces are kept.
- A coordinate is plain decimal degrees, such as `13` or `-33.8568`, with as many places as you like
  and no exponent. A point needs a digit on each side, so `.5` is refused. Latitudes are from -90 to
  90, and longitudes from -180 to 180.

## The layout of a packed file
| Field | Bytes | |
|-|-|-|
| Mark and version | 4 | `PSR`, and then the byte 1 |
| Size | varint | of the precision and the stops together |
| Precision | 1 | 0 to 16 |
| Each stop: label | varint, and the label | its size in bytes, and then its UTF-8 |
| Each stop: latitude, longitude | two signed varints | steps from the stop before, or from 0, 0 for the first |
| Checksum | 4 | CRC-32C of all the earlier bytes, lowest byte first |

A varint is unsigned LEB128 in its shortest form. A signed one counts 0, -1, 1, -2 as 0, 1, 2, 3. So
a change of up to 63 steps takes one byte, and one of up to 8,191 takes two.

Each stop is rounded first, by itself, and the differences are taken afterward. They're whole numbers
of steps, so adding them up is exact, and no error can build up.

## The layout of an update
| Field | Bytes | |
|-|-|-|
| Mark and version | 4 | `PSU`, and then the byte 1 |
| Size | varint | of all the fields from here to the checksum |
| Old and new fingerprints | 8 and 8 | CRC-64/XZ of that route's body, lowest byte first |
| Added stops | varint, and a body | its size in bytes, and then a body with the new route's precision |
| Each run | two varints | where it starts, counted from 0, and how many stops it has |
| Checksum | 4 | as in a packed file |

A body is a packed file's precision and stops. To apply an update, line up the old route's stops and
then the added ones, and take each run from that line in turn. Coordinates are copied as whole numbers
of steps, so nothing is rounded again. The result has to have the new fingerprint.

## What's proved
`stet prove` checks these for every input. A *row* here is a row as CSV reads it, which may cover
several lines.

### The whole trip (src/trip.stet)
- From list to packed file to list, every row comes back in its place, with its label, and within
  half a step of what it said, however long the route is.
- Unpacking any accepted file, and packing that list at the file's precision, gives the same bytes.
- An export that's accepted packs to the same bytes as a plain list of its labels and coordinates.

### Lists (src/stop_list.stet)
- A list is accepted if all of these hold, and is otherwise refused whole:
  - It's CSV in UTF-8, and its header has each of the three columns once.
  - Every later row has as many cells as the header, and a valid label, latitude and longitude, as
    under "The text layout".
  - Its other columns keep the rules under "Columns that are left out".
- In a list that's accepted, no cell of any row or column has a zero byte, or a line break between two
  pieces of text. So neither stray quotes nor a block of zeros can have joined two lines' text. That's
  for any `--label` without a control character inside it.
- No column is used for two of the three. A plain list of valid rows is always accepted, with no need
  for `--label`.
- Each row becomes one stop, in order, with its own label. Its coordinates are rounded to the nearest
  step, and a tie goes away from zero.
- `unpack` writes a plain list, with a row for each stop and no more rounding.

### Packed files (src/packed.stet)
- A rounded route of any length comes back from its packed file exactly, with its labels and order.
- A packed file is refused if it's cut anywhere, has bytes added at its end, or has any one byte
  changed.
- Each stop is stored as its change from the one before, and a smaller change in a coordinate never
  takes more bytes than a larger one. A hop from longitude 179 to -179 counts as a change of 358.

### Updates (src/update.stet)
- For any two packed files, applying their update to the old one gives the bytes of the new one. Any
  number of updates, each made from the route before, lead to exactly the last route.
- `apply` gives a route only if every update was whole and was applied, in order.
- An update is refused if it's cut anywhere, has bytes added at its end, or has any one byte changed.
- An update is refused if the route's fingerprint isn't that of the route it was made from. It's
  "already applied" if the fingerprint is that of its result, and otherwise from "another route".
- Changing one byte of a route's precision or packed stops always changes its fingerprint. Routes that
  differ by more can share one, and the odds of that, given under Updates, aren't proved.
- An update is at most 40 bytes larger than the new file. For a new order of up to 10,000 stops, it's
  at most 40 bytes, plus 4 for each stop.

### The commands (src/main.stet)
- None writes its output unless all of its input was accepted. It then writes once, to where the
  command line said. The output is the input's whole route, at the precision and with the label's
  column that were asked for, or the update from OLD to NEW, or ROUTE with each named update applied
  in order.
- Apart from `--help`, a run that finishes exits with 0 just when that write succeeded, 1 just when
  an input was refused, and 3 just when the output couldn't be looked at or written. So good
  inputs are never turned down once they've all been read.
- Exit code 2 is given only for a wrong command line, an input that can't be read, or an output that
  was found to be an input or a terminal, or to be an existing file while the input was unknown.
- No input is read until the check against overwriting it has passed. If `-o` was found to name an
  existing file, standard input passes only if it was found to be something else. Looking the two up,
  and the rest of that check, are only tested.
- No input can make the code that reads or writes any of the layouts panic, or the code that makes
  or applies an update.

### Where the proofs stop
- The proofs rely on Stet's libraries, and take the `csv` library's definition of a text's rows and cells.
- They begin with the options that `cli` parsed and the bytes that `io` read, and end with the bytes
  that `io` is given to print. For `-o`, they show that the save is asked for and that its failure is
  reported. That the file then holds the output is only tested.
- They assume that memory doesn't run out.

## What's only tested
`stet test --scripts` checks these on chosen and generated inputs.

- A valid command line is accepted, the options have the names and defaults given above, and `--label`
  refuses the names that it should.
- An export with stops is refused once it has lost all its line breaks.
- Two sample lists pack to fixed bytes, so that a change in the packing is noticed.
- The program can tell whether the output is an input's own file or a terminal, even by a link or a
  redirect. A system that can't read links is imitated with strace, and that script is skipped without
  it.
- An output file is replaced whole or not at all, even after a kill, a power cut or a failing disk. A
  run that fails leaves the old file, unless the disk fails just after it was replaced. The message
  then says that the file has the new output.
- Output that fails partway, as on a full disk, is noticed and gives exit code 3. If the reader of
  standard output leaves early, SIGPIPE ends the tool, which a shell reports as 141.
- A file with wider damage, such as a burst or lost bytes, is refused.
- An update keeps to the limit of 20 bytes for each change.
- `diff` and `apply` each take under a second on 250,000 stops, even if they're shuffled or all alike.
  The test allows ten seconds.
- A route that differs in a label, a step, its order or its precision is told apart.
- `unpack` writes as many decimal places as the precision, and messages give the right line numbers,
  columns, file names and kinds of file.

The built program is also checked against exact arithmetic in Python, at every precision and on up to
250,000 stops. Its updates are applied there too, from the layout above. Exports of up to 250,000
rows, or 200,000 columns, are compared with their plain lists.

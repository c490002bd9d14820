# routepack

Packs a delivery route into a small binary file for a slow link, and turns that file back into text.
Every stop comes back within half a precision step of its true position, and a file that's cut short
or damaged is refused. When a route changes, a small update can be sent in its place.

Build it with `stet build -o routepack`. Then:

    $ cat > stops.csv <<END
    label,latitude,longitude
    Depot,52.520008,13.404954
    "Bakery, rear",52.5203,13.40471
    END
    $ ./routepack pack stops.csv --precision 5 -o route.psr
    $ ./routepack unpack route.psr
    label,latitude,longitude
    Depot,52.52001,13.40495
    "Bakery, rear",52.52030,13.40471
    $ head -c 30 route.psr | ./routepack unpack
    routepack: the file was refused: it's cut short, or its header is damaged

`--precision` (or `-p`) is the number of decimal places of a degree to keep, from 0 to 16. The
default is 5, whose step of 0.00001° is about a meter. `pack` and `unpack` read standard input if no
file is named. Every command writes to standard output if there's no `-o`.

The exit code is 0 for success, 1 if a list, a packed file or an update was refused, 2 for a wrong
command line or an input that can't be read, and 3 if the output couldn't be written. It's also 2 if
the output is an input's own file, or might be (see Limits), or if `pack`, `diff` or `apply` would
print to a terminal.

## Exports
`pack` finds its three columns by name, in any order, and leaves the others out. So an order system's
export can be packed as it comes:

    $ cat > export.csv <<END
    Order,Address,Lng,Lat,Notes
    481201,"4 Mill Road, Leeds",-1.570205,53.820115,Ring twice
    ,Depot,-1.548567,53.801277,
    END
    $ ./routepack pack export.csv --label address -o export.psr
    $ ./routepack unpack export.psr
    label,latitude,longitude
    "4 Mill Road, Leeds",53.82012,-1.57021
    Depot,53.80128,-1.54857
    $ ./routepack pack export.csv -o export.psr
    routepack: line 1: the header has no column called "label"

| Column | Its name, ignoring ASCII capitals and spaces around it |
|-|-|
| Label | `label`, or with `--label NAME`, only NAME |
| Latitude | `latitude` or `lat` |
| Longitude | `longitude`, `lon` or `lng` |

A header that lacks one of the three, or has it twice, is refused. NAME can't be blank or one of the
five names for a coordinate, and only `pack` takes `--label`.

## Updates
`diff OLD NEW` makes an update from two packed files. `apply ROUTE UPDATE...` applies updates in the
order given, and writes the new packed file, byte for byte. Their inputs must be named files.

    $ ./routepack diff morning.psr noon.psr -o 1.psu
    $ ./routepack diff noon.psr evening.psr -o 2.psu
    $ ./routepack apply morning.psr 1.psu 2.psu -o now.psr
    $ ./routepack apply morning.psr 2.psu -o now.psr
    routepack: "2.psu": the file was refused: it was made from another route
    $ ./routepack apply morning.psr 1.psu 1.psu -o now.psr
    routepack: "1.psu": the file was refused: it was already applied

One refused update refuses the whole run, and nothing is written.

Cancelling one of 150 addresses takes about 31 bytes. An update is never more than 40 bytes larger
than NEW. For routes of up to 10,000 stops at 5 places, with no label repeated but a depot's at both
ends, it takes at most:
- 40 bytes, plus 20 for each change, plus the label of each stop that's added or edited. One change
  is adding a stop, editing one, or dropping or moving a run of neighboring stops.
- 40 bytes, plus 4 for each stop, for the same stops in a new order.

**The odds.** An update knows its route by a 64-bit fingerprint of the precision and all the stops.
An unrelated route has about one chance in 18 billion billion (2^64) of passing for it. A near copy
can have more: with two labels swapped in a packed file of over 32 KB, it's roughly one in four billion
(2^32), and far more at certain distances (REVIEWS.md, bug 1). Random damage has about one chance in
four billion of getting past a checksum. A difference of one byte is always noticed, by either.

## Limits
- A list that's cut short is still packed if it reads as a list, since it has no checksum and needn't
  end in a line break. Cut inside its last number, `Quay,-33.85678,151.2153` is packed as longitude
  15, and any later stops are lost.
- A cell that isn't packed can't have a line break (CR or LF), even in the header, and even if it's a
  real note that's properly quoted. Nothing tells that from two stray quotes that have swallowed the
  stops between them. Put such a note on one line, or export without its column.
- Two mistakes in one line can cancel out. If stray quotes join two of its cells, and an unquoted comma
  splits another, it has the right number of cells, and is read as it stands. Under the header
  `label,lat,lng,notes,driver`, the line `Flat 4,5,53.8,-1.5,"Ring,Al"` is packed at latitude 5, even
  if its label was meant to be `Flat 4,5`.
- A header with no row after it is refused if a column that isn't packed has a name that would be a
  valid longitude, such as `53.8` or `12`, since that's how an export reads once it has lost its line
  breaks. So such an export can't be packed on a day with no orders. A name such as `2027` is fine,
  and so is any name when rows follow. An export that has lost only some of its line breaks is refused
  only if that leaves a row with a mistake, such as a wrong number of cells.
- `cat stops.csv | routepack pack -o stops.csv` replaces the list, since a pipe doesn't say where its
  bytes came from.
- Some systems won't let the program find out what its standard input is, as when it can't read
  symbolic links. There `pack` and `unpack` won't replace any existing file with `-o` while they read
  standard input, even from a pipe, and exit with 2. Name the input instead, or write a new file or to
  standard output. On such a system, `>>` onto an input may go unnoticed, and add to that file.
- A list doesn't carry its precision. A route that's packed with `-p 7`, unpacked, and packed again
  without `-p` drops to 5 places with no warning.
- A label comes back exactly, even if it starts with `=`, which a spreadsheet may run, or has a
  control character or line break outside ASCII, such as U+009B or U+2028.
- Longitudes 180 and -180 stay distinct, so a short hop across that line is stored as a change of
  nearly 360 degrees, which is 3 more bytes at 5 places.
- If the disk fails just after the `-o` file is replaced, the run exits with 3 and says that the file
  has the whole new output. A power cut may then bring the old file back.
- A precision is a number of decimal places. Steps in meters, or ones such as 0.00025, aren't offered.
- "Damaged" means by accident. A checksum doesn't stop someone who edits a file on purpose and works
  the checksum out again. An update that's forged that way can also ask for any amount of memory.

## The text layout
It's CSV in UTF-8. A header comes first, and then a row for each stop, with as many cells as the
header. `unpack` always writes the header `label,latitude,longitude`, which makes a *plain* list.

- A label is any text without ASCII control characters, such as a tab, CR or LF. Quote it if it has
  a comma or a quote, and double each quote inside it.
- A coordinate is plain decimal degrees, such as `13` or `-33.8568`, with as many places as you like
  and no exponent. A point needs a digit on each side, so `.5` is refused. Latitudes are from -90 to
  90, and longitudes from -180 to 180.
- Any other column's name may be empty or repeated. That name and the column's cells may hold any text
  without a CR, an LF or a zero byte, which a broken download can leave. Tabs and other control
  characters are allowed.

## The layout of a packed file
| Field | Bytes | |
|-|-|-|
| Mark and version | 4 | `PSR`, and then the byte 1 |
| Size | varint | of the precision and the stops together |
| Precision | 1 | 0 to 16 |
| Each stop: label | varint, and the label | its size in bytes, and then its UTF-8 |
| Each stop: latitude, longitude | two signed varints | steps from the stop before, or from 0, 0 for the first |
| Checksum | 4 | CRC-32C of all the earlier bytes, lowest byte first |

A varint is unsigned LEB128 in its shortest form. A signed one counts 0, -1, 1, -2 as 0, 1, 2, 3. So
a change of up to 63 steps takes one byte, and one of up to 8,191 takes two.

Each stop is rounded first, by itself, and the differences are taken afterward. They're whole numbers
of steps, so adding them up is exact, and no error can build up.

## The layout of an update
| Field | Bytes | |
|-|-|-|
| Mark and version | 4 | `PSU`, and then the byte 1 |
| Size | varint | of all the fields from here to the checksum |
| Old and new fingerprints | 8 and 8 | CRC-64/XZ of that route's body, lowest byte first |
| Added stops | varint, and a body | its size in bytes, and then a body with the new route's precision |
| Each run | two varints | where it starts, counted from 0, and how many stops it has |
| Checksum | 4 | as in a packed file |

A body is a packed file's precision and stops. To apply an update, line up the old route's stops and
then the added ones, and take each run from that line in turn. Coordinates are copied as whole numbers
of steps, so nothing is rounded again. The result has to have the new fingerprint.

## What's proved
A *row* here is a row as CSV reads it, which may cover several lines.

The whole trip (src/trip.stet):
- From list to packed file to list, every row comes back in its place, with its label, and within
  half a step of what it said, however long the route is.
- Unpacking any accepted file, and packing that list at the file's precision, gives the same bytes.
- An export that's accepted packs to the same bytes as a plain list of its labels and coordinates.
- In a list that's accepted, no cell of any row or column has a zero byte, or a line break between two
  pieces of text. So neither stray quotes nor a block of zeros can have joined two lines' text. That's
  for any `--label` without a control character inside it.

Lists:
- A list is accepted if all of these hold, and is otherwise refused whole:
  - It's CSV in UTF-8, and its header has each of the three columns once.
  - Every later row has as many cells as the header, and a valid label, latitude and longitude, as
    under "The text layout".
  - No cell that's left out has a CR, an LF or a zero byte, even in the header.
  - If no row follows the header, no column that's left out has a valid longitude for its name.
- No column is used for two of the three. A plain list of valid rows is always accepted, with no need
  for `--label`.
- Each row becomes one stop, in order, with its own label. Its coordinates are rounded to the nearest
  step, and a tie goes away from zero.
- `unpack` writes a plain list, with a row for each stop and no more rounding.

Packed files:
- A rounded route of any length comes back from its packed file exactly, with its labels and order.
- A packed file is refused if it's cut anywhere, has bytes added at its end, or has any one byte
  changed.
- Each stop is stored as its change from the one before, and a smaller change in a coordinate never
  takes more bytes than a larger one. A hop from longitude 179 to -179 counts as a change of 358.

Updates (src/update.stet):
- For any two packed files, applying their update to the old one gives the bytes of the new one. Any
  number of updates, each made from the route before, lead to exactly the last route.
- `apply` gives a route only if every update was whole and was applied, in order.
- An update is refused if it's cut anywhere, has bytes added at its end, or has any one byte changed.
- An update is refused if the route's fingerprint isn't that of the route it was made from. It's
  "already applied" if the fingerprint is that of its result, and otherwise from "another route".
- Changing one byte of a route's precision or packed stops always changes its fingerprint. Routes that
  differ by more can share one, and the odds of that, given under Updates, aren't proved.
- An update is at most 40 bytes larger than the new file. For a new order of up to 10,000 stops, it's
  at most 40 bytes, plus 4 for each stop.

The commands:
- None writes its output unless all of its input was accepted. It then writes once, to where the
  command line said. The output is the input's whole route, at the precision and with the label's
  column that were asked for, or the update from OLD to NEW, or ROUTE with each named update applied
  in order.
- Apart from `--help`, a run that finishes exits with 0 just when that write succeeded, 1 just when
  an input was refused, and 3 just when the output couldn't be looked at or written. So good
  inputs are never turned down once they've all been read.
- Exit code 2 is given only for a wrong command line, an input that can't be read, or an output that
  was found to be an input or a terminal, or to be an existing file while the input was unknown.
- Standard input is accepted, when `-o` was found to name an existing file, only if it was found to be
  something else. Looking the two up is only tested.
- No input can make the code that reads or writes any of the layouts panic, or the code that makes
  or applies an update.

## Where the proofs stop
- They rely on Stet's libraries, and take the `csv` library's definition of a text's rows and cells.
- They begin with the options that `cli` parsed and the bytes that `io` read, and end with the bytes
  that `io` is given to print. For `-o`, they show that the save is asked for and that its failure is
  reported. That the file then holds the output is only tested.
- They assume that memory doesn't run out.

## What's only tested
- That a valid command line is accepted, what its options are called, their defaults, and which names
  `--label` refuses.
- That an export with stops is refused once it has lost all its line breaks.
- That a plain list packs to the bytes that it did before columns were found by name.
- Telling whether the output is an input's own file or a terminal, even by a link or a redirect. A
  system that can't read links is imitated with strace, and that script is skipped without it.
- That an output file is replaced whole or not at all, even after a kill, a power cut or a failing
  disk. A run that fails leaves the old file, unless the disk fails just after it was replaced. The
  message then says that the file has the new output.
- That output which fails partway, as on a full disk, is noticed and gives exit code 3. If the reader
  of standard output leaves early, SIGPIPE ends the tool, which a shell reports as 141.
- Wider damage, such as bursts and lost bytes. Random damage has about one chance in four billion of
  getting past the checksum.
- The limit of 20 bytes for each change, and the speed. `diff` and `apply` each take under a second on
  250,000 stops, even if they're shuffled or all alike.
- That a route which differs in a label, a step, its order or its precision is told apart.
- How many places are written, and the messages, with their line numbers, columns, file names and
  kinds of file.

The built program is also checked against exact arithmetic in Python, at every precision and on up to
250,000 stops. Its updates are applied there too, from the layout above. Exports of up to 250,000
rows, or 200,000 columns, are compared with their plain lists.

# Reviews

## 2027-01-06, of commit 3521c1d
I found three bugs. The two that give a wrong route need rare input, and the third is in a message.

### What I tried
All of this was on the built program, and was right apart from what's listed below.
- 1,500 generated exports, at every precision, against exact decimal arithmetic, and then packed
  again. 3,000 odd plain lists against the build from before exports: the 1,168 that it accepted gave
  the same bytes.
- 2,160 placings of two stray quotes in rows that were otherwise good. All were refused.
- Odd headers, `--label` names, coordinates and precisions, and the line numbers in messages.
- An output that's the input by a link, a redirect or a descriptor. Pipes, folders, closed streams, a
  full disk, and the program piped into itself.
- Every cut, lost byte and flipped bit of one packed file and one update. Updates that were repeated
  or of the wrong kind. 300 edited routes against the limit on an update's size.
- 2,000,000 rows, 1,000,000 columns, and updates to 250,000 stops. Each took under a second.

### Bug 1. An update is accepted by a route that has two labels swapped
Input: three routes of about 1,060 stops. other.psr is old.psr with two stops' labels swapped.

    list() {
      echo label,lat,lng
      i=80000
      for n in Depot $1 $(seq 100001 101056) $2 $3; do
        case $n in [0-9]*) n="Order $n, Mill Rd, Leeds" ;; esac
        echo "\"$n\",53.$i,-1.5"
        i=$((i + 1))
      done
    }
    list 546850 326240 | routepack pack -o old.psr
    list 546850 326240 Quay | routepack pack -o new.psr
    list 326240 546850 | routepack pack -o other.psr
    routepack diff old.psr new.psr -o 1.psu
    routepack apply other.psr 1.psu -o got.psr

Right: exit code 1 and "another route", by rule 8 in NOTES.md. README.md gave another route one chance
in 2^64 of passing.

Seen: exit code 0. got.psr isn't new.psr: orders 546850 and 326240 are at each other's places.

I searched for these two numbers, but the search was far shorter than those odds allow. The two labels
are 32,767 bytes apart in the packed file. At that distance, 10 of 2,000,000 random pairs of order
numbers gave both routes the same fingerprint, as worked out in Python. For two labels at any distance
in a long route, I estimate one chance in four billion. That's about as sure as the check for damage,
which is what the ticket on updates asked for, so it may be enough that README.md now says so.

### Bug 2. Stray quotes silently lose a stop whose row is short of a cell
Input, to `routepack pack`:

    label,lat,lng,notes,driver
    Depot,53.8,-1.5,,"Al
    Quay,53.9,-1.6,Pipe of 12"

Right: exit code 1. README.md said that a list is refused if such a cell "holds a row with a latitude
and a longitude in their columns", as this one does, and NOTES.md says the same. Without the quotes,
it's refused for line 3's missing cell.

Seen: exit code 0, and a route of Depot alone.

### Bug 3. A mistake in quoting is reported by the wrong line
Input, to `routepack pack --label address`, with one stray quote on line 2:

    Order,Address,Lng,Lat,Notes
    1,Depot,-1.5,53.8,"Ring twice
    2,Quay,-1.6,53.9,
    3,"4 Mill Road, Leeds",-1.7,53.7,

Right: line 2. NOTES.md says that a list is reported by its first mistake, and that "a row that covers
several lines is reported by its first".

Seen: `line 4: there's text after a cell's closing quote`. Line 4 is a good row, and in a long export
it could be hundreds of lines from the stray quote. An unclosed quote, a quote in an unquoted cell, a
lone CR and text that isn't UTF-8 are also reported by a later line of a row that covers several.

### For the owner to decide
README.md or NOTES.md names each of these gaps. I tried them, and each could hurt a user.
1. **May a cell that isn't packed have a line break?** That's the open question in NOTES.md. Refusing
   them all would end bug 2 and the first three cases here, but would turn down every such note.
   - A stop can be given another's position. With the header `label,notes,lat,lng`, the lines
     `Farm,"Ring twice,,` and `Quay,Pipe of 12",53.9,-1.6` pack as one stop: Farm, at Quay's place.
   - With the ticket's header, `1,Depot,-1.5,53.8,"Ring twice` and then
     `2,4 Mill Road, Leeds,-1.6,53.9,Pipe of 12"` pack as Depot alone. So they do if the second row's
     coordinates are empty.
   - Lone CRs between stray quotes aren't looked at: `A,1,2,"x<CR>B,3,4,y"` packs as A alone.
   - A valid export can be refused. With the ticket's header, a properly quoted note of the two lines
     `Ring twice` and `Flats 2, 4, 6, 8, 10` gives "look for a stray quote", though there's none. The
     dispatcher has to edit the export, which the ticket wanted to end.
2. **Should `.5` and `-.12` be read as coordinates?** They're refused, and an export that leaves out
   the leading zero would have them for every stop in London. The ticket keeps today's reading.

You've already settled that a list that's cut short is packed. Exports can now lose a latitude that
way too: under `Order,Address,Lng,Lat`, the cut row `1,Quay,-1.6,5` packs as latitude 5.

## 2027-01-06, of commit d481e48
A second review, of what the first left out. The code is the same, so bugs 1 to 3 are still open. I
found one more, which needs a system that's failing or restricted. Questions 3 and 4 are likelier to
reach a dispatcher, since each loses stops with exit code 0.

### What I tried
All of this was on the built program, and was right apart from what's listed below.
- 2,298 runs of the four commands with `-o`, each with one system call failed, or with a signal at
  that call. The output was always the old file or the whole new one. A signal or a failing disk can
  leave a hidden temporary file, and after Ctrl-C the next save removed it.
- Eight runs saving to one file at once, 30 times over. Slow and non-blocking pipes, named pipes that
  are opened late, a terminal that hangs up, and an input that's renamed or removed once it's open.
- About 100 odd file names and spellings of `-o`, such as a trailing slash, `..` through a link, a
  dangling link, 255 bytes, and bytes that aren't UTF-8.
- An update's size at its worst: edits across the globe with labels of up to 2 MB, and every drop and
  move on a short round. Repeated stops, which the limits leave out, cost more but did no harm:
  cancelling the stop before 40 parcels for an address that was also visited earlier took 109 bytes.
- 40,000 updates in one `apply` took a second, and 200 on 250,000 stops took three. Shuffles of
  250,000 nearly equal stops each took under a second to `diff` or `apply`.
- Every allowed Unicode character as a label, and cells of 20 MB or more. Two exports joined together,
  ditto marks, and exports in UTF-16, with semicolons or with CR line endings were all refused.

I didn't try a user who lacks permission for a file or a folder.

### Bug 4. The input is overwritten if the program can't find out what a redirected stream is
Input: a list, and either of two runs.

    printf 'label,lat,lng,notes\nDepot,53.801277,-1.548567,Ring twice\n' > stops.csv

    # Links can't be read. This imitates a system with no /proc, which I couldn't try.
    strace -o /dev/null -e inject=readlinkat:error=ENOENT routepack pack -o stops.csv < stops.csv

    # Only one file descriptor is spare. With a limit of 5, it's rightly refused.
    bash -c 'ulimit -n 4; routepack pack stops.csv' >> stops.csv

Right: a refusal, with stops.csv as it was. NOTES.md says that the output can't be a file that any
input is read from, "whether they're named, linked or redirected". README.md's only exception is a pipe.

Seen: exit code 0 from both. The first prints nothing, and replaces the list with packed bytes, so its
notes and sixth decimal places are gone. The second adds packed bytes to the list's end, and prints a
line about `package.stet` that means nothing to a dispatcher.

A comment in src/main.stet suggests that going on is deliberate. If the owner agrees, this needs only
a line under Limits. I found no way to bring it about on a healthy system with ordinary limits.

### For the owner to decide
README.md and NOTES.md allow both of these. A plain list with the same fault is refused.

3. **Should an export that has lost its line breaks be packed as a route with no stops?** A script
   that forgets to quote a variable does that. With README.md's export.csv:

       echo $(cat export.csv) | routepack pack --label address -o route.psr

   It exits with 0, prints nothing, and route.psr has no stops. The whole export reads as a header,
   since other columns may have any names, and "a header alone is a route with no stops". It happens
   when the last column isn't one of the three, as in the ticket's header. Lines that end in U+0085
   do the same. Refusing a header that has a number for a column's name would catch both.
4. **May a cell that isn't packed hold zero bytes?** NOTES.md says "any text". A crash or a broken
   download can leave a block of zeros in a file. If it runs from one row's note into a later row's,
   the stops between are lost with no warning. I zeroed 512 bytes of a 150-stop export with the
   ticket's header, at 1,181 places. 132 of those were packed with exit code 0, each short of 7 to 10
   stops. The plain list of the same stops was refused at all 642 places. Real notes hardly ever
   have a zero byte, so refusing it would cost little.

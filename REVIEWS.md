# Reviews

## 2027-01-06, of commit 3521c1d
I found three bugs. The two that give a wrong route need rare input, and the third is in a message.

### What I tried
All of this was on the built program, and was right apart from what's listed below.
- 1,500 generated exports, at every precision, against exact decimal arithmetic, and then packed
  again. 3,000 odd plain lists against the build from before exports: the 1,168 that it accepted gave
  the same bytes.
- 2,160 placings of two stray quotes in rows that were otherwise good. All were refused.
- Odd headers, `--label` names, coordinates and precisions, and the line numbers in messages.
- An output that's the input by a link, a redirect or a descriptor. Pipes, folders, closed streams, a
  full disk, and the program piped into itself.
- Every cut, lost byte and flipped bit of one packed file and one update. Updates that were repeated
  or of the wrong kind. 300 edited routes against the limit on an update's size.
- 2,000,000 rows, 1,000,000 columns, and updates to 250,000 stops. Each took under a second.

### Bug 1. An update is accepted by a route that has two labels swapped
Input: three routes of about 1,060 stops. other.psr is old.psr with two stops' labels swapped.

    list() {
      echo label,lat,lng
      i=80000
      for n in Depot $1 $(seq 100001 101056) $2 $3; do
        case $n in [0-9]*) n="Order $n, Mill Rd, Leeds" ;; esac
        echo "\"$n\",53.$i,-1.5"
        i=$((i + 1))
      done
    }
    list 546850 326240 | routepack pack -o old.psr
    list 546850 326240 Quay | routepack pack -o new.psr
    list 326240 546850 | routepack pack -o other.psr
    routepack diff old.psr new.psr -o 1.psu
    routepack apply other.psr 1.psu -o got.psr

Right: exit code 1 and "another route", by rule 8 in NOTES.md. README.md gave another route one chance
in 2^64 of passing.

Seen: exit code 0. got.psr isn't new.psr: orders 546850 and 326240 are at each other's places.

I searched for these two numbers, but the search was far shorter than those odds allow. The two labels
are 32,767 bytes apart in the packed file. At that distance, 10 of 2,000,000 random pairs of order
numbers gave both routes the same fingerprint, as worked out in Python. For two labels at any distance
in a long route, I estimate one chance in four billion. That's about as sure as the check for damage,
which is what the ticket on updates asked for, so it may be enough that README.md now says so.

### Bug 2. Stray quotes silently lose a stop whose row is short of a cell
Input, to `routepack pack`:

    label,lat,lng,notes,driver
    Depot,53.8,-1.5,,"Al
    Quay,53.9,-1.6,Pipe of 12"

Right: exit code 1. README.md said that a list is refused if such a cell "holds a row with a latitude
and a longitude in their columns", as this one does, and NOTES.md says the same. Without the quotes,
it's refused for line 3's missing cell.

Seen: exit code 0, and a route of Depot alone.

### Bug 3. A mistake in quoting is reported by the wrong line
Input, to `routepack pack --label address`, with one stray quote on line 2:

    Order,Address,Lng,Lat,Notes
    1,Depot,-1.5,53.8,"Ring twice
    2,Quay,-1.6,53.9,
    3,"4 Mill Road, Leeds",-1.7,53.7,

Right: line 2. NOTES.md says that a list is reported by its first mistake, and that "a row that covers
several lines is reported by its first".

Seen: `line 4: there's text after a cell's closing quote`. Line 4 is a good row, and in a long export
it could be hundreds of lines from the stray quote. An unclosed quote, a quote in an unquoted cell, a
lone CR and text that isn't UTF-8 are also reported by a later line of a row that covers several.

### For the owner to decide
README.md or NOTES.md names each of these gaps. I tried them, and each could hurt a user.
1. **May a cell that isn't packed have a line break?** That's the open question in NOTES.md. Refusing
   them all would end bug 2 and the first three cases here, but would turn down every such note.
   - A stop can be given another's position. With the header `label,notes,lat,lng`, the lines
     `Farm,"Ring twice,,` and `Quay,Pipe of 12",53.9,-1.6` pack as one stop: Farm, at Quay's place.
   - With the ticket's header, `1,Depot,-1.5,53.8,"Ring twice` and then
     `2,4 Mill Road, Leeds,-1.6,53.9,Pipe of 12"` pack as Depot alone. So they do if the second row's
     coordinates are empty.
   - Lone CRs between stray quotes aren't looked at: `A,1,2,"x<CR>B,3,4,y"` packs as A alone.
   - A valid export can be refused. With the ticket's header, a properly quoted note of the two lines
     `Ring twice` and `Flats 2, 4, 6, 8, 10` gives "look for a stray quote", though there's none. The
     dispatcher has to edit the export, which the ticket wanted to end.
2. **Should `.5` and `-.12` be read as coordinates?** They're refused, and an export that leaves out
   the leading zero would have them for every stop in London. The ticket keeps today's reading.

You've already settled that a list that's cut short is packed. Exports can now lose a latitude that
way too: under `Order,Address,Lng,Lat`, the cut row `1,Quay,-1.6,5` packs as latitude 5.

#!/bin/sh
# Tests the output and exit codes of the built program, $PROGRAM. It runs in an empty folder.
set -eu

# Runs a command, saves what it prints in the files out and err, and checks its exit code.
expect_exit() {
  expected_code=$1
  shift
  code=0
  "$@" > out 2> err || code=$?
  if [ "$code" != "$expected_code" ]; then
    echo "$*: expected exit code $expected_code, but got $code: $(cat err)"
    exit 1
  fi
}

expect_text() {
  grep -qF -- "$2" "$1" || { echo "expected '$2' in $1, but got: $(cat "$1")"; exit 1; }
}

printf 'label,latitude,longitude\nDepot,52.520008,13.404954\nQuay,-33.85678,151.2153\n' > stops.csv
printf 'label,latitude,longitude\nDepot,52.520,13.405\nQuay,-33.857,151.215\n' > expected
expect_exit 0 "$PROGRAM" pack stops.csv --precision 3 --out route.psr
expect_exit 0 "$PROGRAM" unpack route.psr
diff expected out

# Both commands work in a pipe.
"$PROGRAM" unpack < route.psr | "$PROGRAM" pack -p 3 | cmp - route.psr

# A list that comes on standard input isn't replaced by its packed file.
cp stops.csv only-copy.csv
expect_exit 2 "$PROGRAM" pack -o only-copy.csv < only-copy.csv
cmp stops.csv only-copy.csv

# Another file is replaced as usual, from a redirect or a pipe.
"$PROGRAM" pack -p 3 -o only-copy.csv < stops.csv
"$PROGRAM" unpack only-copy.csv | "$PROGRAM" pack -p 3 -o only-copy.csv
cmp route.psr only-copy.csv

head -c 20 route.psr > cut.psr
expect_exit 1 "$PROGRAM" unpack cut.psr -o cut.csv
expect_text err 'cut short'
test ! -e cut.csv

expect_exit 2 "$PROGRAM" unpack missing
expect_text err 'no such file or folder'

expect_exit 0 "$PROGRAM" --help
expect_text out usage

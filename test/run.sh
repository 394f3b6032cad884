#!/bin/sh
# Tests the output and exit codes of the built program, $PROGRAM. It runs in an empty folder.
set -eu
. "$(dirname "$0")/checks.sh"

examples=$(dirname "$0")/../examples
expect_exit 0 "$PROGRAM" pack "$examples"/*.tsv -o foxes.idx
for year in 1905 1930 1965 2000; do
  expect_exit 0 "$PROGRAM" list foxes.idx "$year"
  cmp out "$examples/$year.tsv"
done

expect_exit 3 "$PROGRAM" trace foxes.idx 'Canella rufa' 1912
expect_text out 'CURATOR: the species is split in the 1965 edition'

expect_exit 3 "$PROGRAM" drawer foxes.idx "$examples/drawer/labels.tsv"
expect_text err 'same 1, changed 1, curator 1, unknown 1, bad 0'

expect_exit 1 "$PROGRAM" info missing
expect_text err 'no such file or folder'

expect_exit 0 "$PROGRAM" --help
expect_text out usage

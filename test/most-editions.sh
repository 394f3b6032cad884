#!/bin/sh
# Packs an edition for every year from 1 to 9999, which takes the widest ranges that there can be.
set -eu
. "$(dirname "$0")/checks.sh"

# The species is renamed in 5000 and split in 9999. Its old name is only listed in even years.
awk 'BEGIN {
  for (year = 1; year <= 9999; year++) {
    file = sprintf("%04d.tsv", year)
    print "edition " year > file
    print (year < 5000 ? "Aa" : "Bb") "\tHolt" > file
    if (year >= 5000 && year % 2 == 0) print "Aa\tHolt\tsynonym-of\tBb\tHolt" > file
    if (year == 9999) print "Cc\tHolt\nBb\tHolt\tpartly\tCc\tHolt" > file
    close(file)
  }
}'
"$PROGRAM" pack ./*.tsv -o index

for year in 1 4999 5000 8192 8193 9998 9999; do
  "$PROGRAM" list index "$year" | cmp - "$(printf '%04d.tsv' "$year")"
done

"$PROGRAM" info index | tail -n 4 > counts
diff - counts <<END
names: 3
links: 5
returns of a lapsed link: 2499
jumps in row order: 1
END

expect_exit 3 "$PROGRAM" trace index Aa 1
diff - out <<END
Aa Holt, on a label of 1
  1  Aa Holt is accepted
  5000  Aa Holt is renamed Bb Holt
  9999  Bb Holt is split into Bb Holt; Cc Holt
In the 9999 edition:
  Bb Holt
  Cc Holt
CURATOR: the species is split in the 9999 edition
END

expect_exit 0 "$PROGRAM" trace index Cc 9999 --to 1
diff - out <<END
Cc Holt, on a label of 9999
  9999  Cc Holt is accepted
  9998  Cc Holt was part of Bb Holt
  4999  Bb Holt was called Aa Holt
In the 1 edition:
  Aa Holt
END

# A synonym that only the first edition lists stays with its species until the last accepts it.
printf 'Dd\tHolt\tsynonym-of\tAa\tHolt\n' >> 0001.tsv
printf 'Dd\tHolt\n' >> 9999.tsv
"$PROGRAM" pack ./*.tsv -o index

expect_exit 3 "$PROGRAM" trace index Bb 9998
diff - out <<END
Bb Holt, on a label of 9998
  9998  Bb Holt is accepted
  9999  Bb Holt is split into Bb Holt; Cc Holt
  1  Bb Holt is tied to the name Dd Holt
  9999  Dd Holt is listed as Dd Holt
In the 9999 edition:
  Bb Holt
  Cc Holt
  Dd Holt
CURATOR: the species is split in the 9999 edition
END

# A label may allow every one of the editions.
printf 'name\tyear\naa\t1-9999\nbb\t\ncc\t\n' > labels
expect_exit 3 timeout 120 "$PROGRAM" drawer index labels
tr '\t' '|' < out > cells
diff - cells <<END
status|answer|read as|notes|name|year
curator|Bb Holt; Cc Holt; Dd Holt|Aa Holt|split 9999; unlisted|aa|1-9999
curator|Bb Holt; Cc Holt; Dd Holt|Bb Holt|split 9999; year matters|bb|
same|Cc Holt|Cc Holt||cc|
END

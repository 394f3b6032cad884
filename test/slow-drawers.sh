#!/bin/sh
# Answers drawers for large groups of species. Each takes a second or two at most.
set -eu

# Packs the editions, and checks the drawer's exit code and that its rows are those in `expected`.
check_drawer() {
  "$PROGRAM" pack ./*.tsv -o index
  rm ./*.tsv
  (printf 'name\tyear\n'; cut -f 5- expected) > labels
  code=0
  timeout 15 "$PROGRAM" drawer index labels > out 2> summary || code=$?
  [ "$code" = "$2" ] || { echo "$1: expected exit code $2, but got $code"; exit 1; }
  tail -n +2 out | cmp - expected
}

for year in 1900 1910 1920 1930; do
  awk -v year="$year" 'BEGIN {
    print "edition " year
    for (k = 0; k < 1000; k++)
      print "Rubus s" k "\tX" (k && year % 20 ? "\tsynonym-of\tRubus s0\tX" : "")
  }' > "$year.tsv"
done
seq 0 999 | sed 's/.*/changed\tRubus s0 X\tRubus s& X\t\tRubus s&\t1925/; 1s/changed/same/' > expected
check_drawer 'lumped, split and lumped again' 0

# Writes a hundred editions, each with $1 names that are each divided among $2 species.
write_divided() {
  awk -v names="$1" -v each="$2" 'BEGIN {
    for (k = 0; k < names * each; k++)
      printf "Rubus s%04d\tX\nRubus vetus%d\tX\tsynonym-of\tRubus s%04d\tX\n", k, int(k / each), k
  }' > rows
  for year in $(seq 1901 2000); do (echo "edition $year"; cat rows) > "$year.tsv"; done
  awk -v names="$1" -v each="$2" 'BEGIN {
    for (name = 0; name < names; name++) {
      printf "curator\t"
      for (k = 0; k < each; k++) printf "%sRubus s%04d X", k ? "; " : "", name * each + k
      printf "\tRubus vetus%d X\tsplit 1950\tRubus vetus%d\t1950\n", name, name
    }
  }' > expected
}

write_divided 1 500
check_drawer 'one name that was always divided' 3

write_divided 2000 2
check_drawer 'many names that were always divided' 3

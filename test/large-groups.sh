#!/bin/sh
# Answers drawers for large groups of species, within limits that a trace for each species or edition
# would overrun. The first part tries one label in many histories, and the second many labels in a few.
set -eu
. "$(dirname "$0")/checks.sh"

# Each argument after the group's size says how one edition has the group, from 1901 on.
pack_history() {
  size=$1
  shift
  history=$*
  rm -f ./*.tsv
  awk -v size="$size" -v history="$history" '
    function row(name, link, target) {
      print name "\tX" (link ? "\t" link "\t" target "\tX" : "") > file
    }
    BEGIN {
      count = split(history, states)
      for (e = 1; e <= count; e++) {
        state = states[e]
        file = (1900 + e) ".tsv"
        print "edition " (1900 + e) > file
        for (k = 0; k < size + (state == "growing" ? e : 0); k++) {
          if (state == "thinned" && k > 0) continue
          row("s" k, state == "lumped" && k > 0 ? "synonym-of" : "", "s0")
          if (state ~ /shared|growing|splitting/) row("vetus", "synonym-of", "s" k)
        }
        if (state == "splitting") row("s" e, "partly", "s0")
        close(file)
      }
    }'
  "$PROGRAM" pack ./*.tsv -o index
}

# Takes the label's name and year, the edition to find it in, and the seconds allowed if not 10. The
# drawer has to give the label the names and the exit code that `trace` does.
check_label() {
  case_name="$1 of $2 in $3, with $history"
  trace_code=0
  "$PROGRAM" trace index "$1" "$2" --to "$3" > traced || trace_code=$?
  sed -n '/^In the/,$s/^  \(s.*\)/\1/p' traced | LC_ALL=C sort > names
  printf 'name\tyear\n%s\t%s\n' "$1" "$2" > labels
  expect_exit "$trace_code" timeout "${4:-10}" "$PROGRAM" drawer index labels --to "$3"
  [ "$(tail -n 1 out | cut -f 2,3)" = "$(paste -s -d ';' names | sed 's/;/; /g')	$1 X" ]
}

for second in apart lumped thinned; do
  for third in apart lumped thinned; do
    for fourth in apart lumped; do
      pack_history 10000 apart "$second" "$third" "$fourth"
      check_label s1 1901 1904
      check_label s0 1904 1901
    done
  done
done

for state in shared growing splitting; do
  pack_history 300 $(yes "$state" | head -n 100)
  check_label vetus 1951 2000
  check_label vetus 1951 1901
done

# One forward trace takes about 6 s here, and longer in the build that's made without --thorough.
pack_history 300 $(yes 'shared apart' | head -n 50)
check_label vetus 1951 2000 30
check_label vetus 1951 1901
rm ./*.tsv

# Packs the editions, and checks the drawer's exit code and that its rows are those in `expected`.
check_drawer() {
  case_name=$1
  "$PROGRAM" pack ./*.tsv -o index
  rm ./*.tsv
  (printf 'name\tyear\n'; cut -f 5- expected) > labels
  expect_exit "$2" timeout 15 "$PROGRAM" drawer index labels
  tail -n +2 out | cmp - expected
}

for year in 1900 1910 1920 1930; do
  awk -v year="$year" 'BEGIN {
    print "edition " year
    for (k = 0; k < 1000; k++)
      print "Rubus s" k "\tX" (k && year % 20 ? "\tsynonym-of\tRubus s0\tX" : "")
  }' > "$year.tsv"
done
seq 0 999 | sed 's/.*/changed\tRubus s0 X\tRubus s& X\t\tRubus s&\t1925/; 1s/changed/same/' > expected
check_drawer 'lumped, split and lumped again' 0

# Writes a hundred editions, each with $1 names that are each divided among $2 species.
write_divided() {
  awk -v names="$1" -v each="$2" 'BEGIN {
    for (k = 0; k < names * each; k++)
      printf "Rubus s%04d\tX\nRubus vetus%d\tX\tsynonym-of\tRubus s%04d\tX\n", k, int(k / each), k
  }' > rows
  for year in $(seq 1901 2000); do (echo "edition $year"; cat rows) > "$year.tsv"; done
  awk -v names="$1" -v each="$2" 'BEGIN {
    for (name = 0; name < names; name++) {
      printf "curator\t"
      for (k = 0; k < each; k++) printf "%sRubus s%04d X", k ? "; " : "", name * each + k
      printf "\tRubus vetus%d X\tsplit 1950\tRubus vetus%d\t1950\n", name, name
    }
  }' > expected
}

write_divided 1 500
check_drawer 'one name that was always divided' 3

write_divided 2000 2
check_drawer 'many names that were always divided' 3

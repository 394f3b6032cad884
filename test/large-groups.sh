#!/bin/sh
# Puts one large group through many histories. In each, forward and back, a drawer has to give a
# label the names that `trace` does, in far less time than one trace per species or edition takes.
set -eu

# Each argument after the group's size says how one edition has the group, from 1901 on.
pack_history() {
  size=$1
  shift
  history=$*
  rm -f ./*.tsv
  awk -v size="$size" -v history="$history" '
    function row(name, link, target) {
      print name "\tX" (link ? "\t" link "\t" target "\tX" : "") > file
    }
    BEGIN {
      count = split(history, states)
      for (e = 1; e <= count; e++) {
        state = states[e]
        file = (1900 + e) ".tsv"
        print "edition " (1900 + e) > file
        for (k = 0; k < size + (state == "growing" ? e : 0); k++) {
          if (state == "thinned" && k > 0) continue
          row("s" k, state == "lumped" && k > 0 ? "synonym-of" : "", "s0")
          if (state ~ /shared|growing|splitting/) row("vetus", "synonym-of", "s" k)
        }
        if (state == "splitting") row("s" e, "partly", "s0")
        close(file)
      }
    }'
  "$PROGRAM" pack ./*.tsv -o index
}

# Takes the label's name and year, and the edition to find it in.
check_label() {
  printf 'name\tyear\n%s\t%s\n' "$1" "$2" > labels
  code=0
  timeout 10 "$PROGRAM" drawer index labels --to "$3" > out 2> summary || code=$?
  [ "$code" != 124 ] || { echo "too slow: $1 of $2 in $3, with $history"; exit 1; }
  "$PROGRAM" trace index "$1" "$2" --to "$3" | sed -n '/^In the/,$s/^  \(s.*\)/\1/p' | LC_ALL=C sort > names
  [ "$(tail -n 1 out | cut -f 2,3)" = "$(paste -s -d ';' names | sed 's/;/; /g')	$1 X" ]
}

for second in apart lumped thinned; do
  for third in apart lumped thinned; do
    for fourth in apart lumped; do
      pack_history 10000 apart "$second" "$third" "$fourth"
      check_label s1 1901 1904
      check_label s0 1904 1901
    done
  done
done

for states in shared growing splitting 'shared apart'; do
  pack_history 300 $(yes "$states" | tr ' ' '\n' | head -n 100)
  check_label vetus 1951 2000
  check_label vetus 1951 1901
done

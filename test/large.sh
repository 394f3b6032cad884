#!/bin/sh
# Packs a large checklist with the built program, lists every edition, traces some labels and
# answers a large drawer. Set SPECIES and EDITIONS to try other sizes.
set -eu
. "$(dirname "$0")/checks.sh"

species=${SPECIES:-200000}
editions=${EDITIONS:-8}
last=$((1900 + editions - 1))

# Of each 20 species, one is renamed, one is split, one is merged and one is described late.
write_edition() {
  awk -v species="$species" -v editions="$editions" -v edition="$1" '
    function word(n,    text) {
      for (text = ""; n > 0 || text == ""; n = int(n / 16)) text = text syllable[n % 16 + 1]
      return text
    }
    function genus(g) { return "V" word(g) "\t" author(g) }
    function author(n) { return "H" word(n * 31 % 5003) ", " (1800 + n % 7) }
    function name(i, ending) {
      return "V" word(int(i / 10)) " " word(i * 7919 % 300007) ending "\t" author(i)
    }
    function accept(i, ending) { print name(i, ending) "\tin\t" genus(int(i / 10)) }
    function replace(i, ending) {
      accept(i, ending)
      print name(i, "") "\tsynonym-of\t" name(i, ending)
    }
    BEGIN {
      split("ba ce di fo gu la me ni po ru sa te vi xo za ly", syllable)
      print "edition " (1900 + edition) "\nLife\tHolt"
      for (i = 0; i < species; i++) {
        if (i % 10 == 0) print genus(i / 10) "\tin\tLife\tHolt"
        changed = edition > int(i / 20) % (editions - 1)
        if (i % 20 == 0 && changed) replace(i, "nsis")
        else if (i % 20 == 1 && changed) { replace(i, "nsis"); replace(i, "ides") }
        else if (i % 20 == 2 && changed) print name(i, "") "\tsynonym-of\t" name(i + 2, "")
        else if (i % 20 != 3 || changed) accept(i, "")
      }
    }' > "$((1900 + $1)).tsv"
}

for edition in $(seq 0 $((editions - 1))); do write_edition "$edition"; done
"$PROGRAM" pack ./*.tsv -o index

for year in $(seq 1900 "$last"); do "$PROGRAM" list index "$year" | cmp - "$year.tsv"; done

# There's one link for each different row, and one name for each that a row begins with.
# Only the changes take other entries, and all the editions need less room than the first as text.
rows=$(cat ./*.tsv | grep -v '^edition' | LC_ALL=C sort -u | wc -l)
names=$(cat ./*.tsv | grep -v '^edition' | cut -f 1,2 | LC_ALL=C sort -u | wc -l)
"$PROGRAM" info index | tail -n 4 > counts
diff - counts <<END
names: $names
links: $rows
returns of a lapsed link: 0
jumps in row order: $((species / 10))
END
[ "$(wc -c < index)" -lt "$(wc -c < 1900.tsv)" ]

expect_exit 0 "$PROGRAM" trace index 'Vba ba' 1900
[ "$(tail -n 1 out)" = '  Vba bansis Hba, 1800  [Life > Vba]' ]

expect_exit 3 "$PROGRAM" trace index 'Vba lyzazace' 1900
[ "$(grep -c 'Life > Vba' out)" = 2 ]

# Half of the species get a label. Each has its genus shortened to the one letter that they all
# share, and a range that takes in every edition.
awk -F '\t' -v most=$((species / 2)) '
  BEGIN { print "name\tauthor\tyear\tmeant" }
  NR > 1 && $1 ~ / / && count++ < most {
    split($1, words, " ")
    split($2, author, ",")
    print "V. " toupper(words[2]) "\t" author[1] "\t1900-9999\t" $1 " " $2
  }' 1900.tsv > labels

expect_exit 3 timeout 120 "$PROGRAM" drawer index labels
cut -f 5- out | cmp - labels

# Of each 19 species there, the first is renamed, the second split and the third merged.
awk -F '\t' '
  NR > 1 {
    place = (NR - 2) % 19
    status = place == 1 ? "curator" : place < 3 ? "changed" : "same"
    if ($1 != status || $3 != $8) { print "wrong: " $0; exit }
    n[status]++
  }
  END {
    printf "same %d, changed %d, curator %d, unknown 0, bad 0\n", n["same"], n["changed"], n["curator"]
  }' out | diff - err

# In another second edition, every species moves to a genus with the same initial. Each of those
# labels then has two readings, which come to one name.
awk -F '\t' '
  NR == 1 { print "edition 1901"; next }
  $1 ~ / / {
    moved = "Vv" $1 "\t(" $2 ")"
    print moved "\n" $1 "\t" $2 "\tsynonym-of\t" moved
  }' 1900.tsv > moved
"$PROGRAM" pack 1900.tsv moved -o index

expect_exit 0 timeout 120 "$PROGRAM" drawer index labels
echo "same 0, changed $((species / 2)), curator 0, unknown 0, bad 0" | diff - err
awk -F '\t' '
  NR > 1 {
    split($8, words, " ")
    moved = "Vv" words[1] " " words[2] " (" words[3] " " words[4] ")"
    both = $3 == $8 "; " moved || $3 == moved "; " $8
    if ($1 != "changed" || $2 != moved || !both || $4 != "") { print "wrong: " $0; exit 1 }
  }' out

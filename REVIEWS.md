# Reviews

The three bugs below have since been fixed. A byte order mark in a row, a comment that ends in CR alone and a table whose lines do are now refused, and the two questions in NOTES.md are settled.

## 2027-01-08, of b26dddd

### Bugs

**1. A divided species that's accepted again isn't counted as a split, so its specimens are cleared.** 1910 divides `x` between `a` and `b`, and 1920 restores it:

    printf 'edition 1900\na\tX\nb\tX\nx\tX\n' >1900.tsv
    printf 'edition 1910\na\tX\nb\tX\nx\tX\tsynonym-of\ta\tX\nx\tX\tsynonym-of\tb\tX\n' >1910.tsv
    printf 'edition 1920\na\tX\nb\tX\nx\tX\n' >1920.tsv
    printf 'name\tyear\na\t1912\nb\t1912\n' >labels.tsv
    oldname pack 1900.tsv 1910.tsv 1920.tsv -o x.idx
    oldname drawer x.idx labels.tsv

- Right: `a X; x X` and `b X; x X`, each for a curator with `split 1920`. In 1912 every specimen of `x` was called `a` or `b`. SPEC.md says that a species that was later split returns every successor and is marked, and README.md tells an edition's writer that a synonym that's accepted again "counts as a split of the species that had it".
- Seen: both labels are `same`, with exit code 0, and `trace` agrees. Yet `trace x.idx x 1922 --to 1910` gives `a` and `b`.
- README.md disagrees with itself here: its first rule under "A trace" only follows a synonym that belongs to one species alone. It's counted as a bug because SPEC.md comes first, and nothing warns the user. A name that merely stays divided should still join nothing.

**2. A drawer of 1,000 labels takes minutes if their species were lumped, split and lumped again,** as a large group of microspecies may be. These are four editions of 1,000 rows:

    for y in 1900 1910 1920 1930; do
      awk -v y=$y 'BEGIN { print "edition " y; for (k = 0; k < 1000; k++)
        print "Rubus s" k "\tX" (k && y % 20 ? "\tsynonym-of\tRubus s0\tX" : "") }' >$y.tsv
    done
    (printf 'name\tyear\n'; printf 'Rubus s%s\t1925\n' $(seq 0 999)) >labels.tsv
    oldname pack 19?0.tsv -o rubus.idx
    oldname drawer rubus.idx labels.tsv

- Right: seconds. Running `trace` once for each of these labels takes 5 s in all, and README.md only warns of slowness with very many editions.
- Seen: the right statuses, after 271 s on four cores (18 minutes of processor time). With only the last three editions, groups of 250, 500 and 1,000 took 3 s, 35 s and 257 s.

### For the owner to decide
Each follows README.md or NOTES.md, but could hurt a user. Editions are ten years apart from 1900, with `/` between them.

These give exit code 0, so no curator looks:
- **A table whose lines end in CR alone,** as some Mac spreadsheets save it, is read as one header. If its last column isn't `name` or `year`, as in `name\tyear\tno\rCanella rufa\t1912\tF1\r`, no label is answered and every count is 0. Should it be refused?
- **A left-out name that's let go.** With `a, x synonym-of a / a / b, c, a synonym-of both / b, c, x`, the label `b` of 1922 gives just `b`, though `x` came out of `b` or `c`. So does `b` of 1912 with `a, x synonym-of a / a, b, a partly b / a, b, x`. With `a, x synonym-of a / z / a / a, x`, the label `a` of 1922 gives just `a`.
- **Going back to an edition that leaves a synonym out.** With `a, b, x synonym-of a / a, b / a, b, x synonym-of b`, the label `b` of 1922 is just `b` in 1910. If 1910 repeats the synonym, it's `a` and `b`, and marked.
- **An undated label is never taken to be older than the checklist.** With the one edition `a, b, a partly b`, an undated `a` is `same`, though one of 1899 is split.
- **A year in the future,** such as 9120 for 1912, is read by the newest edition, and may be cleared.
- **An edition that's cut short** in its last row is packed if that row still parses, as with an author `Holt, 18`.

These only cost time:
- Both open questions in NOTES.md behave as described there, and keep labels with a curator that the ticket might clear.
- A species that's split or merged in each of 1,000 editions took 23 s for one label, where README.md says 14 s.

### Tried, with no fault found
- `drawer` against `trace`: 680,000 labels in 12,900 random histories, forward and back.
- Ranges, empty years and several readings against a separate model of README.md's rules: 1.2 million labels. Rule 7 of NOTES.md, with 74,000 synonyms left out in turn.
- 10,000 editions listed byte for byte, with shuffled and returning rows, mixed line endings, comments and byte order marks.
- Odd names, authors, years and bytes in a table, and a drawer's output as its input.
- An index that's cut short, reached by a link, or read while two packs replace it. A listing piped into `pack`, an edition given twice or inside another, and an output that's an edition, a folder or a pipe.
- 100,000 labels against twenty editions of 200,000 species: 2.2 s.

## 2027-01-08, of 5be7f36

A second look at the same code, where the review above didn't go. Its two bugs haven't been fixed yet.

### Bugs

**1. A drawer of one label takes minutes if its name was already divided when the checklist first listed it,** even though nothing ever changes. These are a century of yearly editions with the same 1,000 rows, in which an old name is a synonym of 500 microspecies:

    for y in $(seq 1901 2000); do
      awk -v y=$y 'BEGIN { print "edition " y; for (k = 0; k < 500; k++)
        print "Rubus s" k "\tX\nRubus vetus\tX\tsynonym-of\tRubus s" k "\tX" }' >$y.tsv
    done
    printf 'name\tyear\nRubus vetus\t1950\n' >labels.tsv
    oldname pack ????.tsv -o rubus.idx
    oldname drawer rubus.idx labels.tsv

- Right: a second or two. `trace` answers this label in 1.3 s. README.md says that a drawer takes "about one trace for each edition in which something happens", and here nothing does. If an edition of 1900 that accepts `Rubus vetus` is put in front, the drawer takes 1.4 s.
- Seen: the right status, after 160 s.
- The division needn't be large. Over 100 such editions, 2,000 labels whose names each stand for two species took 27 s on four cores, though a `trace` for each takes 4 s in all. One such label took 59 s over 4,000 editions of four rows.

### For the owner to decide
No rule in README.md or NOTES.md forbids these, but each could hurt a user. Editions are written as in the review above.

These clear a label, or lose data, with no warning:
- **A byte order mark after an edition's heading can hide a split.** `(echo edition 1910; cat export.tsv)` puts one there if a spreadsheet saved the rows with it. It becomes an unseen part of the first row's name, which is then another name. With `x / x synonym-of a, x synonym-of b, a, b`, the label `x` of 1902 "is renamed" `b`, with exit code 0. Should it be refused, as a stray space is? A comment that ends in CR alone hides the row after it too.
- **An author column under another heading is ignored,** such as `authority`, or `"author"` in quotes. README.md's label F4, `V. alba` by Marsh, is then cleared as Holt's species.
- **A species that's dropped is cleared as whatever its synonym becomes.** With `a, b, x synonym-of a / b, x synonym-of b`, the label `a` of 1902 "is merged into" `b`, though 1910 says nothing of `a`. With `a, x / a, x synonym-of a / a / x`, the steps say that `a` "is dropped", and yet the answer is `x` with no mark, which the label's own edition kept apart from `a`.
- **A subspecies that's raised to a species isn't a split,** unless the edition adds a `partly` row. With `a, s in a / a, t, s synonym-of t`, the label `a` of 1902 gives just `a`. Nor is a label with only a genus marked when some of its species move to another.
- **An author that the checklist gives without a year hides a homonym.** If it has `Vulpina minor` by `Holt` and by `Holt, 1899`, a label by `Holt` is `same`, though one by `Holt.` is `ambiguous`.
- **A quoted cell with a line break in it makes two labels.** If the year comes after that cell, the first is answered as undated, and may be cleared wrongly. The second is `unknown`, so the exit code is 3.
- **`pack 2000.tsv -o foxes.idx` replaces an index of four editions with one of just that edition.** Someone who meant to add it, and kept only the index, loses the rest.

This reaches a curator, but may send them to the wrong edition:
- **A `split` mark names each edition in which more names fit than before, and not each in which there's a split.** With `a / a, b, a partly b / a, c, b synonym-of a, a partly c`, the label `a` of 1902 gives `a` and `c`, marked only for 1910, which has no `c`. A drawer shows no steps, so nothing in it points to 1920. README.md's "Every true split has its step and its mark" is only tested to mean some mark. With `a / a, b, a partly b / a / a, b`, the species is said to be split in 1930, which only lists `b` again. A name such as bug 1's is said to be split in the label's own edition, and if it's undated, in all 100.

### Tried, with no fault found
- In 6,000 random histories, 1.4 million answers stayed the same with the rows shuffled, with all of a history's names made homonyms, and with each edition reprinted five years later without its `partly` rows (though a mark may then name the reprint). Taking away later editions changed no answer about earlier ones.
- In the 3,000 of those with no name divided or left out, no answer was cleared as another species when traced back to its label's edition, and tracing a cleared answer onward agreed with tracing in one go. In the others these can differ, and the shortest cases had a divided or left-out synonym, as in the review above.
- 6,000 random editions, 839 of them good, against a separate model of what `pack` refuses and which line it may blame. 100,000 labels with odd genera and authors, against a separate model of their readings.
- A full or closed standard output, odd command lines, editions with no rows, a UTF-16 table, an index joined to itself, and an output that's a dangling link or a file of three bytes.
- An edition of 2.4 GB, nearly all comment, comes back byte for byte. One of 4.4 GB is refused, and leaves the old index.

# Reviews

## 2027-01-08, of b26dddd

### Bugs

**1. A divided species that's accepted again isn't counted as a split, so its specimens are cleared.** 1910 divides `x` between `a` and `b`, and 1920 restores it:

    printf 'edition 1900\na\tX\nb\tX\nx\tX\n' >1900.tsv
    printf 'edition 1910\na\tX\nb\tX\nx\tX\tsynonym-of\ta\tX\nx\tX\tsynonym-of\tb\tX\n' >1910.tsv
    printf 'edition 1920\na\tX\nb\tX\nx\tX\n' >1920.tsv
    printf 'name\tyear\na\t1912\nb\t1912\n' >labels.tsv
    oldname pack 1900.tsv 1910.tsv 1920.tsv -o x.idx
    oldname drawer x.idx labels.tsv

- Right: `a X; x X` and `b X; x X`, each for a curator with `split 1920`. In 1912 every specimen of `x` was called `a` or `b`. SPEC.md says that a species that was later split returns every successor and is marked, and README.md tells an edition's writer that a synonym that's accepted again "counts as a split of the species that had it".
- Seen: both labels are `same`, with exit code 0, and `trace` agrees. Yet `trace x.idx x 1922 --to 1910` gives `a` and `b`.
- README.md disagrees with itself here: its first rule under "A trace" only follows a synonym that belongs to one species alone. It's counted as a bug because SPEC.md comes first, and nothing warns the user. A name that merely stays divided should still join nothing.

**2. A drawer of 1,000 labels takes minutes if their species were lumped, split and lumped again,** as a large group of microspecies may be. These are four editions of 1,000 rows:

    for y in 1900 1910 1920 1930; do
      awk -v y=$y 'BEGIN { print "edition " y; for (k = 0; k < 1000; k++)
        print "Rubus s" k "\tX" (k && y % 20 ? "\tsynonym-of\tRubus s0\tX" : "") }' >$y.tsv
    done
    (printf 'name\tyear\n'; printf 'Rubus s%s\t1925\n' $(seq 0 999)) >labels.tsv
    oldname pack 19?0.tsv -o rubus.idx
    oldname drawer rubus.idx labels.tsv

- Right: seconds. Running `trace` once for each of these labels takes 5 s in all, and README.md only warns of slowness with very many editions.
- Seen: the right statuses, after 271 s on four cores (18 minutes of processor time). With only the last three editions, groups of 250, 500 and 1,000 took 3 s, 35 s and 257 s.

### For the owner to decide
Each follows README.md or NOTES.md, but could hurt a user. Editions are ten years apart from 1900, with `/` between them.

These give exit code 0, so no curator looks:
- **A table whose lines end in CR alone,** as some Mac spreadsheets save it, is read as one header. If its last column isn't `name` or `year`, as in `name\tyear\tno\rCanella rufa\t1912\tF1\r`, no label is answered and every count is 0. Should it be refused?
- **A left-out name that's let go.** With `a, x synonym-of a / a / b, c, a synonym-of both / b, c, x`, the label `b` of 1922 gives just `b`, though `x` came out of `b` or `c`. So does `b` of 1912 with `a, x synonym-of a / a, b, a partly b / a, b, x`. With `a, x synonym-of a / z / a / a, x`, the label `a` of 1922 gives just `a`.
- **Going back to an edition that leaves a synonym out.** With `a, b, x synonym-of a / a, b / a, b, x synonym-of b`, the label `b` of 1922 is just `b` in 1910. If 1910 repeats the synonym, it's `a` and `b`, and marked.
- **An undated label is never taken to be older than the checklist.** With the one edition `a, b, a partly b`, an undated `a` is `same`, though one of 1899 is split.
- **A year in the future,** such as 9120 for 1912, is read by the newest edition, and may be cleared.
- **An edition that's cut short** in its last row is packed if that row still parses, as with an author `Holt, 18`.

These only cost time:
- Both open questions in NOTES.md behave as described there, and keep labels with a curator that the ticket might clear.
- A species that's split or merged in each of 1,000 editions took 23 s for one label, where README.md says 14 s.

### Tried, with no fault found
- `drawer` against `trace`: 680,000 labels in 12,900 random histories, forward and back.
- Ranges, empty years and several readings against a separate model of README.md's rules: 1.2 million labels. Rule 7 of NOTES.md, with 74,000 synonyms left out in turn.
- 10,000 editions listed byte for byte, with shuffled and returning rows, mixed line endings, comments and byte order marks.
- Odd names, authors, years and bytes in a table, and a drawer's output as its input.
- An index that's cut short, reached by a link, or read while two packs replace it. A listing piped into `pack`, an edition given twice or inside another, and an output that's an edition, a folder or a pipe.
- 100,000 labels against twenty editions of 200,000 species: 2.2 s.

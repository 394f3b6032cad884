# Notes

## Rules that must always hold
1. An edition comes back byte for byte as it was supplied.
2. A species that was split gives every successor, even one that's a divided name accepted again, and is marked for a curator.
3. An answer that needs no curator is exactly one name, which the edition asked for accepts. A drawer clears a label only if `trace` gives all its readings that name in every year allowed, with no mark but `unlisted`, and gives one of them no mark in any of those years. A label with one reading is then always cleared. It's `same` if its only reading is the answer, and otherwise `changed`.
4. The same name from two authors is never taken for one name.
5. Each word, name and link is stored once, and a link that doesn't change takes no more entries.
6. A damaged index is refused, and a pack that's refused leaves the old index as it was. One that's killed or meets a failing disk leaves the old index or the whole new one.
7. If a synonym stands for the same one species in two editions running, and is then left out of the second, no forward trace of another name loses an answer or becomes unmarked.
8. A label with an outdated name gets the same names as a label from the last edition before it that accepted the name, and is marked whenever that one is.
9. Every label in a drawer comes out once, in order and unchanged, and its answer doesn't depend on the other labels.
10. A divided name's ties never clear a label that would go to a curator without them.

## Other rules
README.md gives the main rules, and explains the words that are used here.

### Editions and the index
- Except where `drawer` reads a label, names and authors are compared byte for byte, so case, accents and parentheses all count. Only an ASCII space is a space. Every name needs an author, even if that's `Anon.`.
- A name's first word is its genus word, or the name of a higher group. All the rest is its species word, so a subspecies is a name of its own.
- `pack` refuses the first bad row that it finds, with its file and line. A row is bad if it's repeated, isn't UTF-8, has a control character, a byte order mark or a stray space, links a name to itself, gives a name a second parent, makes an accepted name a synonym, or puts a group inside itself. A comment with a CR anywhere but at its end counts as a bad row, even above the heading. A comment may have a byte order mark, and a blank line any number of CRs.
- `pack` replaces only an index or an empty file.
- `list` and `--to` take the exact year of an edition. A label's year may be any from 1 to 9999.

### A trace
- If a trace starts in an edition that's later than the label, that edition's `partly` rows count.
- Moving a species to another group, with no change of name, isn't a step. An answer shows its groups in the edition that was asked for.
- The label's name, and each name that has fitted since, is looked up in every edition. So one that's left out is taken up when it comes back.
- A name that stood for one species alone stays with it while editions leave it out, through renamings and mergers. So a forward trace has that tie wherever it starts, and whenever it reaches the species.
- In a split, such a name stays with the one species that the old species' own name then stands for, and not with the parts moved away. If there's no one such species, it's *let go*, which means that it stays with none.
- A trace that had already reached the species keeps a name that's let go. With `x synonym-of a` in 1900, `a` alone in 1910, `a` divided between `b` and `c` in 1920, and `x` accepted in 1930, a label `a` of 1912 gives `b`, `c` and `x`. A label `b` of 1922 gives just `b`.
- A species that's dropped lets go of its left-out names, even if it comes back later. So a label from after its return isn't marked when one of those names is accepted again.
- A tie's step has the year of the edition that last listed its name. If the name was already left out when the trace reached the species, the step calls the species by its name in the edition before the return, or before the name was let go.

### A divided name
- If its next listing accepts it, its species carry on along its `partly` rows too. If that lists it as a synonym, it ties nothing.
- Going back, the name and its parts lead to all the species that had it, even one that was dropped.
- If editions between leave it out, its tie waits, but only for a trace that had the species in the edition that last listed it. With `x` divided between `a` and `b` in 1910, left out in 1920 and accepted in 1930, a label `a` of 1912 gives `a` and `x`. One of 1922 gives just `a`, and isn't marked.
- It's never a species' only tie. It counts if a label of that species, from the edition that last listed the name, has an answer anyway in the edition that accepts it. So it counts for a species that's dropped and has come back by then, or that carries on by a left-out synonym. It doesn't count just because another species in the same trace carries on.
- Its ties count in a step's words. If one of its species becomes its synonym, that "is merged into" it, even if the others are dropped. They play no part in which species a left-out name stays with.

### A drawer
- A table needn't be UTF-8, and has no comments or quoting. A byte order mark, CRLF and blank lines are allowed. A CR at the very end counts as a line ending, and one inside a label's row is part of its cell.
- Spaces around a column's name are ignored. A short row's missing cells are empty, and a cell past the last column is one too many even if it's empty.
- `drawer` exits with 1, and prints no table, if the `name` or `year` column is missing, one of those or `author` is repeated, or the file, index or edition can't be used. A CR inside the row of column names is refused too, before any fault of the columns.
- Only an empty author cell is "no author" to `trace`. One with just spaces or punctuation matches any author, but the name's case is then ignored too.
- An author's words must match in order. An author that's only a year has a word, so `1850` doesn't match `Holt, 1850`.
- Years are plain digits, and may have zeros in front. A sign, or a space inside a range, makes a `bad year`.
- `year matters` compares the names in the answers, and not their marks.
- `read as` lists all of a label's readings, even if it's cleared. Each list in a cell has no repeats, is in byte order, and is joined by "; ".

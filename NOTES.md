# Notes

## Rules that must always hold
1. An edition comes back byte for byte as it was supplied.
2. A species that was split gives every successor, even one that's a divided name accepted again, and is marked for a curator.
3. An answer that needs no curator is exactly one name, which the edition asked for accepts. A drawer clears a label only if `trace` gives all its readings that name in every year allowed, with no mark but `unlisted`, and gives one of them no mark in any of those years. A label with one reading is then always cleared. It's `same` if its only reading is the answer, and otherwise `changed`.
4. The same name from two authors is never taken for one name.
5. Each word, name and link is stored once, and a link that doesn't change takes no more entries.
6. A damaged index is refused, and a pack that's refused leaves the old index as it was. One that's killed or meets a failing disk leaves the old index or the whole new one.
7. If a synonym stands for the same one species in two editions running, and is then left out of the second, no forward trace of another name loses an answer or becomes unmarked.
8. A label with an outdated name gets the same names as a label from the last edition before it that accepted the name, and is marked whenever that one is.
9. Every label in a drawer comes out once, in order and unchanged, and its answer doesn't depend on the other labels.
10. A divided name's ties never clear a label that would go to a curator without them.

## Other rules
- Except where `drawer` reads a label, names and authors are compared byte for byte, so case, accents and parentheses all count. Only an ASCII space is a space: a no-break space is taken as part of a word. Every name needs an author, even if that's `Anon.`.
- A name's first word is its genus word, or the name of a higher group. All the rest is its species word, so a subspecies is a name of its own.
- `pack` refuses the first bad row that it finds, with its file and line. A row is bad if it's repeated, isn't UTF-8, has a control character, a byte order mark or a stray space, links a name to itself, gives a name a second parent, makes an accepted name a synonym, or puts a group inside itself. A comment with a CR inside it counts as a bad row, even above the heading. A comment may have a byte order mark, and a blank line any number of CRs.
- `pack` replaces only an index or an empty file. To add an edition, pack them all again.
- `list` and `--to` take the exact year of an edition. A label's year may be any from 1 to 9999.
- If a trace starts in an edition that's later than the label, that edition's `partly` rows count.
- A divided name isn't a species' only tie if a label of that species, from the edition that last listed the name, has an answer anyway in the edition that accepts it. So the tie counts for a species that's dropped and has come back by then, or that carries on by a left-out synonym. It doesn't count just because another species in the same trace carries on.
- A divided name's ties count in a step's words. If one of its species becomes its synonym, that "is merged into" it, even if the others are dropped. They play no part in which species a left-out name stays with.
- Moving a species to another group, with no change of name, isn't a step. An answer shows its groups in the edition that was asked for.
- A drawer's table needn't be UTF-8, and has no comments or quoting. A CR at the very end counts as a line ending, and one inside a label's row is part of its cell. One inside the row of column names is refused before any fault of the columns. Spaces around a column's name are ignored, and a cell past the last column is one too many even if it's empty.
- Only an empty author cell is "no author" to `trace`. One with just spaces or punctuation fits any author, but the name's case is then ignored too.
- An author's words must match in order. An author that's only a year has a word, so `1850` doesn't fit `Holt, 1850`.
- A drawer's years are plain digits, and may have zeros in front. A sign, or a space inside a range, makes a `bad year`.
- `year matters` compares the names in the answers, and not their marks.

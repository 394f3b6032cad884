import ./samples { history_file, id_of, short_forms }

// Returns what `a` becomes between two editions, and checks that each of those comes from `a`.
fn successors_of_a(earlier: Str, later: Str) -> Text {
  file = history_file([earlier, later])
  index = index.open(file)
  revision = Revision { earlier: 0, later: 1 }
  a = id_of(index, "a") else panic("the earlier edition has a")
  found = successors(index, a, revision).keys()
  for successor in found { expect predecessors(index, successor, revision).has(a) }
  short_forms(index, found)
}

test "a species stays, is renamed, is merged or is dropped" {
  expect successors_of_a("G; a in G", "H; a in H") == "a"
  expect successors_of_a("a", "b; a synonym-of b") == "b"
  expect successors_of_a("a; b", "b; a synonym-of b") == "b"
  expect successors_of_a("a; b", "a; b synonym-of a") == "a"
  expect successors_of_a("a; b", "b") == ""
}

test "each way of writing a split gives every successor" {
  expect successors_of_a("a", "b; c; a synonym-of b; a synonym-of c") == "b c"
  expect successors_of_a("a", "a; b; c; a partly b; b partly c; c partly a") == "a b c"
  expect successors_of_a("a; b synonym-of a", "a; b") == "a b"
  expect successors_of_a("a; c; b synonym-of a", "a; c; b synonym-of c") == "a c"
  expect successors_of_a("a", "b; c; a synonym-of b; b partly c") == "b c"
}

test "a partly row is a split in each edition that has it" {
  expect successors_of_a("a; b; a partly b", "a; b; a partly b") == "a b"
  expect successors_of_a("a; b; a partly b", "a; b") == "a"
}

test "a name that stays divided doesn't join the species that share it" {
  divided = "a; b; x synonym-of a; x synonym-of b"
  expect successors_of_a(divided, divided) == "a"
}

test "a divided name that's accepted again is a successor, but never the only one" {
  divided = "a; b; x synonym-of a; x synonym-of b"
  expect successors_of_a(divided, "a; b; c; x; x partly c") == "a c x"
  expect successors_of_a(divided, "b; x") == ""
  expect successors_of_a(divided, "a; b; x synonym-of b") == "a"
}

test "a species whose name is dropped carries on by its synonym" {
  expect successors_of_a("a; b synonym-of a", "b") == "b"
}

test "another author's name is no successor" { expect successors_of_a("a", "a/Marsh") == "" }

test "a name's parents are those of the edition" {
  file = history_file(["F; G in F; a in G", "G; a in G"])
  index = index.open(file)
  expect parents(index, NameId(2), 0) == [NameId(0), NameId(1)]
  expect parents(index, NameId(2), 1) == [NameId(1)]
}

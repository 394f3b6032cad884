import ./samples { history_file, id_of, short_form, short_forms }
import ./trace { Doubt }

data Outcome { names: Text, steps: Text, doubts: List<Doubt> = [] }

// The editions are those of 1900, 1910, 1920 and so on.
fn traced(editions: [Text], label: Str, year: Year, wanted: Edition) -> Outcome {
  file = history_file(editions)
  index = index.open(file)
  trace = follow(index, id_of(index, label) else panic("the label is listed"), year, wanted)
  steps = trace.steps.map(step => {
    (dated, word) = match step.change {
      :tied(kind, last_listed) => (last_listed, "{kind.name} tie")
      else => (step.edition, "{step.change}")
    }

    "{dated} {short_form(index, step.name)} {word} ({short_forms(index, step.names)})"
  })

  Outcome {
    names: short_forms(index, trace.names.keys()),
    steps: steps.join(", "),
    doubts: trace.doubts,
  }
}

test "a name is followed through a renaming and a merger, though its synonyms aren't kept" {
  editions: List<Text> = ["a; c", "b; c; a synonym-of b", "b; c", "c; b synonym-of c", "c"]
  expect traced(editions, "a", 1909, 4)
    == Outcome { names: "c", steps: "0 a accepted (a), 1 a renamed (b), 3 b merged (c)" }
  expect traced(editions, "c", 2020, 0) == Outcome {
    names: "a c",
    steps: "4 c accepted (c), 2 c merged_from (b c), 0 b renamed_from (a)",
    doubts: [:merger(2)],
  }
}

test "a split applies to the labels from before it" {
  editions: List<Text> = ["a", "a; b; a partly b", "a; b"]
  expect traced(editions, "a", 1909, 2)
    == Outcome { names: "a b", steps: "0 a accepted (a), 1 a split (a b)", doubts: [:split(1)] }
  expect traced(editions, "a", 1910, 2) == Outcome { names: "a", steps: "1 a accepted (a)" }
  expect traced(editions, "b", 1920, 0)
    == Outcome { names: "a", steps: "2 b accepted (b), 0 b split_from (a)" }
}

test "a split that's undone is still marked" {
  outcome = traced(["a", "a; b; a partly b", "a; b synonym-of a"], "a", 1900, 2)
  expect outcome.names == "a" and outcome.doubts == [:split(1)]
}

test "a label with a name that was already divided gives each part" {
  expect traced(["b; c; a synonym-of b; a synonym-of c"], "a", 1900, 0)
    == Outcome { names: "b c", steps: "0 a synonym (b c)", doubts: [:split(0)] }
}

test "a successor that's only added to a divided name later is found" {
  divided = "b; c; a synonym-of b; a synonym-of c"
  expect traced(["a", divided, "{divided}; d; a synonym-of d"], "a", 1900, 2).names == "b c d"
}

test "a name that's left out is taken up when it comes back" {
  expect traced(["a", "", "b; a synonym-of b"], "a", 1900, 2) == Outcome {
    names: "b",
    steps: "0 a accepted (a), 1 a dropped (), 2 a relisted (b)",
    doubts: [:no_name(1)],
  }

  expect traced(["a; x synonym-of a", "a", "a; x"], "x", 1900, 2).names == "a x"
  expect traced(["", "a"], "a", 1910, 0) == Outcome {
    names: "",
    steps: "1 a accepted (a), 0 a not_yet_listed ()",
    doubts: [:no_name(0)],
  }
}

test "a split or a merger is found though an edition between leaves the synonym out" {
  expect traced(["a; x synonym-of a", "a", "a; x"], "a", 1900, 2) == Outcome {
    names: "a x",
    steps: "0 a accepted (a), 0 a direct tie (x), 2 x relisted (x)",
    doubts: [:split(2)],
  }

  moved =
    traced(["a; c; x synonym-of a", "b; c; a synonym-of b", "b; c; x synonym-of c"], "a", 1900, 2)
  expect moved.names == "b c" and moved.doubts == [:split(2)]

  merged = traced(["a; x", "a", "a; x synonym-of a"], "a", 1920, 0)
  expect merged.names == "a x" and merged.doubts == [:merger(0)]
}

test "a synonym that's left out adds nothing if it comes back as it was, or never does" {
  expect traced(["a; x synonym-of a", "a", each("a", "a; x synonym-of a")], "a", 1900, 2)
    == Outcome { names: "a", steps: "0 a accepted (a)" }

  // A divided name doesn't join the species that share it, with a gap or without.
  divided = "a; b; x synonym-of a; x synonym-of b"
  expect traced([divided, "a; b", divided], "a", each(1900, 1920), each(0, 2)).doubts == []
}

test "a name that's left out follows its species through renamings and mergers" {
  editions: List<Text> = [
    "a; c; x synonym-of a",
    "b; c; a synonym-of b",
    "c; b synonym-of c",
    "c; x",
  ]
  expect traced(editions, "b", 1910, 3) == Outcome {
    names: "c x",
    steps: "1 b accepted (b), 2 b merged (c), 0 c dormant tie (x), 3 x relisted (x)",
    doubts: [:split(3)],
  }

  expect traced(editions, "c", each(1900, 1920), 3).names == "c x"
  expect traced(editions, "a", 1900, 3).steps.ends_with("0 a direct tie (x), 3 x relisted (x)")
}

test "a name that's left out follows a species that only carries on by a synonym" {
  second = each("a; b synonym-of a", "a")
  editions: List<Text> = ["a; b synonym-of a; x synonym-of a", second, "b", "b; x"]
  expect traced(editions, "b", 1920, 3).names == "b x"

  // Here b and x only come together by a merger, when both are already left out.
  merged: List<Text> = ["a; c; b synonym-of a; x synonym-of c", "c; a synonym-of c", "b", "b; x"]
  expect traced(merged, "b", 1920, 3).names == "b x"

  // The species' old name stays with it too.
  expect traced(["a; b synonym-of a", "b", "a; b"], "b", 1910, 2).names == "a b"
}

test "in a split, a name that's left out stays with the species' own name" {
  editions: List<Text> = ["a; x synonym-of a", "b; c; a synonym-of b; b partly c", "b; c; x"]
  expect traced(editions, "b", 1910, 2).names == "b x"
  expect traced(editions, "c", 1910, 2) == Outcome { names: "c", steps: "1 c accepted (c)" }
}

test "a name that's left out is let go if no one species has the species' own name" {
  split = each("b; c; a synonym-of b; a synonym-of c", "b; c; b partly c")
  expect traced(
    ["a; b synonym-of a; x synonym-of a", split, "b; c; x"],
    each("b", "c"),
    1910,
    2,
  ).doubts == []
  expect traced(["a; x synonym-of a", "", "a", "a; x"], "a", 1920, 3).names == "a"
}

test "a trace keeps a name that it met before the name was let go" {
  second = each("a; x synonym-of a", "a")
  editions: List<Text> = [
    "a; x synonym-of a",
    second,
    "b; c; a synonym-of b; a synonym-of c",
    "b; c; x",
  ]
  expect traced(editions, "a", 1910, 3).names == "b c x"
}

test "a name that the label's edition leaves out adds nothing if it's unchanged, or going back" {
  unchanged = Outcome { names: "a", steps: "1 a accepted (a)" }
  expect traced(["a; x synonym-of a", "a", "a; x synonym-of a"], "a", 1910, 2) == unchanged
  expect traced(["a; x", "a", "a; x synonym-of a"], "a", 1910, 0) == unchanged
}

test "only the last listing of a name says which species it stays with" {
  second = each("a; b; x synonym-of b", "a; b; x synonym-of a; x synonym-of b")
  expect traced(["a; b; x synonym-of a", second, "a; b", "a; b; x"], "a", 1920, 3).names == "a"
}

const shared_x = "a; b; x synonym-of a; x synonym-of b"

test "a divided name waits for a trace that had its species, and not for a later one" {
  editions: List<Text> = [shared_x, "b; c; a synonym-of c", "b; c; p; x; x partly p"]
  expect traced(editions, "a", 1900, 2) == Outcome {
    names: "c p x",
    steps: "0 a accepted (a), 1 a renamed (c), 0 a divided tie (x), 2 x relisted (p x)",
    doubts: [:split(2)],
  }

  expect traced(editions, "c", 1910, 2) == Outcome { names: "c", steps: "1 c accepted (c)" }
  expect traced(editions, each("p", "x"), 1920, 0).names == "a b"
}

test "a divided name that's next listed as a synonym ties nothing" {
  expect traced([shared_x, "a; b", "a; b; x synonym-of b", "a; b; x"], "a", 1900, 3)
    == Outcome { names: "a", steps: "0 a accepted (a)" }
}

test "a divided name that has waited is never a species' only tie" {
  between = each("a; b", "b")
  expect traced([shared_x, between, "b; x"], "a", 1900, 2).names == ""

  // Another part of the label's species carries on, but never had the name.
  divided = "{shared_x}; c; w synonym-of a; w synonym-of c"
  expect traced(["w", divided, "{between}; c", "b; c; x"], "w", 1900, 3).names == "c"
}

test "a species is merged into a name that it shared, even with one that's dropped" {
  expect traced([shared_x, "x; a synonym-of x"], "a", 1900, 1)
    == Outcome { names: "x", steps: "0 a accepted (a), 1 a merged (x)" }
}

test "a species' other tie may be one that has waited too" {
  expect traced([shared_x, "b", "a; b; x"], "a", 1900, 2).names == "a x"
  second = each(shared_x, "{shared_x}; y synonym-of a")
  expect traced(["a; y synonym-of a", second, "b; x; y"], "a", 1910, 2).names == "x y"
  both = "{shared_x}; y synonym-of a; y synonym-of b"
  expect traced([both, "a", "a; y", "y", "x; y"], "a", 1900, 4).names == "x y"
  expect traced([both, "a", "y", "y", "x; y"], "a", 1900, 4).names == ""
}

test "a label that its year's checklist doesn't have starts from another, and is marked" {
  editions: List<Text> = ["a", "b; a synonym-of b", "b", "b; c; a synonym-of b"]
  expect traced(editions, "a", 1899, 0)
    == Outcome { names: "a", steps: "0 a accepted (a)", doubts: [:label_unlisted] }
  expect traced(editions, "a", 1925, 3)
    == Outcome { names: "b", steps: "0 a accepted (a), 1 a renamed (b)", doubts: [:label_unlisted] }

  expect traced(["b", "b; a synonym-of b", "b", "b; a synonym-of b"], "a", 1925, 3)
    == Outcome { names: "b", steps: "1 a synonym (b)", doubts: [:label_unlisted] }
  expect traced(editions, "c", 1905, 3)
    == Outcome { names: "c", steps: "3 c accepted (c)", doubts: [:label_unlisted] }
}

test "an outdated name gets the splits since it was last accepted, and no earlier ones" {
  editions: List<Text> = ["a", "a; c; a partly c", "b; c; a synonym-of b"]
  expect traced(editions, "a", 1925, 2)
    == Outcome { names: "b", steps: "1 a accepted (a), 2 a renamed (b)" }
  expect traced(editions, "a", 1925, 0) == Outcome { names: "a", steps: "1 a accepted (a)" }
  expect traced(["a", "b; a synonym-of b", "b; c; a synonym-of b; b partly c"], "a", 1925, 2).names
    == "b c"
}

test "a name that's only accepted after the label starts from the label's own edition" {
  expect traced(["b; a synonym-of b", "b; a synonym-of b", "a; b"], "a", 1919, 1)
    == Outcome { names: "b", steps: "1 a synonym (b)" }
}

test "a split applies to an older label, even in the first edition that has its name" {
  expect traced(["a; b; a partly b"], "a", 1895, 0) == Outcome {
    names: "a b",
    steps: "0 a accepted (a), 0 a relisted (a b)",
    doubts: [:label_unlisted, :split(0)],
  }

  expect traced(["", "a; b; a partly b", "a; c; b synonym-of c"], "a", 1905, 2).names == "a c"
  expect traced(["", "b; c; a synonym-of b; b partly c"], "a", 1905, 1).names == "b c"

  // This label is newer than the split.
  expect traced(["a; b; a partly b", "b"], "a", 1915, 0).names == "a"
}

test "two authors' names go their own ways" {
  editions: List<Text> = ["a; a/Marsh", "a; b; a/Marsh synonym-of b"]
  expect traced(editions, "a", 1900, 1).names == "a"
  expect traced(editions, "a/Marsh", 1900, 1).names == "b"
}

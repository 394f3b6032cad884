import ./checklist { Problem }
import ./samples { edition, packed }

// Returns the line and the problem that an edition is refused for.
fn refusal_of(text: Str) -> (Int, Problem)? {
  _ = packed([text]) catch e { return (e.line_number, e.problem) }
  none
}

fn refusal(rows: Str) -> (Int, Problem)? { refusal_of(edition(1900, rows)) }

test "rows may come in any order, and an edition may be empty" {
  expect refusal("c synonym-of b; a partly b; c synonym-of a; a in G; b in G; G") is none
  expect refusal("") is none
}

test "an edition that contradicts itself is refused, at the row that's wrong" {
  expect refusal("G; a in G; a in G") == (4, :repeated_row)
  expect refusal("G; H; a in G; a in H") == (5, :two_parents)
  expect refusal("G; H; H in G") == (4, :two_parents)
  expect refusal("a; b synonym-of a; b") == (3, :accepted_synonym)
  expect refusal("a; b partly a") == (3, :partly_unaccepted)
  expect refusal("a; a partly a") == (3, :own_target)
  expect refusal("a in G") == (2, :unaccepted_target)
  expect refusal("a; b synonym-of a; c synonym-of b") == (4, :unaccepted_target)
  expect refusal("G; a in G/Marsh") == (3, :unaccepted_target)
  expect refusal("G; a in b; b in c; c in b") == (3, :circular)
  expect refusal("G; a under G") == (3, :unknown_link)
}

test "a name that only an earlier edition accepts can't be linked to" {
  expect packed([edition(1900, "G; a in G"), edition(1910, "a in G")]) fails Mistake {
    line_number: 2,
    problem: :unaccepted_target,
  }
}

test "editions have to come oldest first" {
  expect packed([edition(1900, "G"), edition(each(1899, 1900), "G")]) fails Mistake {
    line_number: 1,
    problem: :out_of_order,
  }
}

test "a repeated row is refused when the edition before had it too" {
  expect packed([edition(1900, "a; b"), edition(1910, "b; a; b")]) fails Mistake {
    line_number: 4,
    problem: :repeated_row,
  }
}

test "a comment with a CR inside it is refused wherever it is, in its turn among bad rows" {
  comment = each("# a\rb\n", "#\r\r\n", "# a\r \n")
  (text, line_number) = each(
    ("{comment}edition 1900\n", 1),
    ("edition 1900\n{comment}bad row\n", 2),
    ("edition 1900\na\tHolt\n{comment.trim_suffix("\n")}", 3),
  )
  expect refusal_of(text) == (line_number, :cr_in_comment)
  expect refusal_of("edition 1900\nbad row\n{comment}") == (2, :wrong_columns)
  expect refusal_of("\u{FEFF}# a\r\nedition 1900\n\r\r\n#\u{FEFF}\n# b\r") is none
}

table Unseen | text: Str {
  mark       | "\u{FEFF}"
  cr         | "\r"
}

// The edition is put together from these, so each place is before a line or inside one.
const pieces: List<Text> = [
  "# one",
  "\n",
  "edition 1910",
  "\n",
  "a",
  "\tHolt",
  "\n",
  "# two",
  "\n",
  "x\tHo",
  "lt\tsynonym-of\ta\tHolt",
  "\n",
]

type Place = Int where 0 <= it < 12

test "an edition with unseen characters is refused, or has just the names and rows that it shows" (
  slips: [(Place, Unseen); 2],
) {
  var spoiled = copy pieces
  for (at, unseen) in slips[..each(1, 2)] {
    spoiled[at] = unseen.text + if pieces[at] == "\n" and unseen == :cr { "" } else { pieces[at] }
  }

  packer = packed([edition(1900, "a; x synonym-of a"), spoiled.join("")]) catch _ { return }
  expect packer.catalog.names.size == 2 and packer.editions[1].row_count == 2
}

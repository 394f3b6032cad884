import ./samples { index_file }

// Each row, and each reading that's returned, is a name, a slash and an author.
fn read_in(rows: [Text], name: Str, author: Str) -> List<Text> {
  file = index_file(["edition 1900\n{rows.join("\n").replace("/", "\t")}"])
  index = index.open(file)
  lexicon = Lexicon.new(index)
  expect lexicon.has_name(name) == not lexicon.readings(index, name, "").is_empty()
  lexicon.readings(index, name, author)
    .map(id => {
      var text = List<u8>()
      index.name(id).write(edit text, '/')
      text.utf8_lossy()
    })
    .sorted()
}

fn fits(row: Str, name: Str, author: Str) -> Bool { read_in([row], name, author).size == 1 }

test "a label that trace would take has no other readings" {
  rows: List<Text> = ["Aa B/Marsh", "Aa b/(Marsh)", "Aa b/Marsh"]
  expect read_in(rows, "Aa b", "Marsh") == ["Aa b/Marsh"]
  expect read_in(rows, "Aa b", "") == ["Aa b/(Marsh)", "Aa b/Marsh"]
  expect read_in(rows, "Aa b", each("marsh", "Marsh ", " ")) == rows
  expect read_in(rows, each("aa b", "Aa b ", "A. b"), "Marsh") == rows
  expect read_in(["A. b/Holt", "Aa b/Holt"], "A. b", "") == ["A. b/Holt"]
}

test "only the case of A to Z, and extra spaces, are ignored in a name" {
  expect fits("Aa b c/Holt", "  aA   B  C ", "")
  expect not fits(
    "Aa b c/Holt",
    each("Aa b", "Aa bc", "Aa b c d", "Aa\u{A0}b c", "Aa\u{C}b c", ""),
    "",
  )
  expect not fits("Ää b/Holt", "ää b", "")
}

test "a genus is only shortened by a full stop on the first of several words" {
  expect fits("Vespa alba/Holt", each("V. alba", "vesp. alba", "Vespa. alba", ". alba"), "")
  expect not fits(
    "Vespa alba/Holt",
    each("V alba", "V.alba", "V.. alba", "Vespas. alba", "V. a."),
    "",
  )
  expect not fits("Vespa/Holt", each("V.", "V. ", "Vespa."), "")
}

test "an author's words must all match, but its year only if both have one" {
  row = "a/(de Marsh, 1871)"
  expect fits(row, "a", each("De Marsh", "\"de.marsh,1871.\"", "( )", ""))
  expect not fits(
    row,
    "a",
    each("Marsh", "Marsh de", "de Marshall", "de Marsh 1872", "de Marsh 871", "1871"),
  )
  expect fits("a/Marsh", "a", "Marsh, 1871")
  expect not fits(
    "a/Marsh",
    "a",
    each("Marsh 18710", "1871 Marsh", "Marsh +871", "Marsh 1871 1871"),
  )
}

// The rest compares the search with a plain model of README.md's rules.
const genera: List<Text> = ["A", "a", "Ab", "A.", "Abc", "B", "a.", "AB.", ".", " A", "A.."]
const epithets: List<Text> = ["", " x", " X", " x y", " xy", "  x ", " "]

const authors: List<Text> = [
  "H", "(H, 1850)", "h 1851", "H. M.", "HM", "1850", "()", "H 1850 1851", "", "\"h,m\" 1850",
]

// Only the first few of each list are drawn for the checklist, which can't have a stray space.
data Drawn { genus: u8, epithet: u8, author: u8 }

fn plain_words(text: Str, spaces: Str) -> List<Text> {
  var words: List<Text> = [""]
  for c in text.chars {
    if spaces.contains("{c}") {
      words.push("")
    } else {
      words[words.size - 1].push_char(c.lower_ascii())
    }
  }

  words.filter(word => word != "")
}

fn name_fits(label: Str, name: Str) -> Bool {
  (written, listed) = (plain_words(label, " "), plain_words(name, " "))
  written == listed
    or written.size > 1
      and written[1..] == listed[1..]
      and written[0].strip_suffix(".") is some(initials)
      and listed[0].starts_with(initials)
}

fn without_year(words: [Text]) -> [Text] {
  has_year = words.last() is some(last) and last.size == 4 and last.bytes.all(c => c.is_digit())
  if has_year { words[..words.size - 1] } else { words }
}

fn author_fits(label: Str, author: Str) -> Bool {
  (written, listed) = (plain_words(label, " (),.\""), plain_words(author, " (),.\""))
  if without_year(written) != written and without_year(listed) != listed {
    return written == listed
  }

  written.is_empty() or without_year(written) == without_year(listed)
}

test "a label's readings agree with the model" (drawn: [Drawn; 20]) {
  rows = Set.of(
    drawn.map(d => (genera[d.genus % 6] + epithets[d.epithet % 5], authors[d.author % 8]))
  ).keys()
  file = index_file(["edition 1900\n{rows.map(row => "{row.0}\t{row.1}").join("\n")}"])
  index = index.open(file)
  lexicon = Lexicon.new(index)
  for name in genera.flat_map(genus => epithets.map(epithet => genus + epithet)) {
    named = rows.filter(row => name_fits(name, row.0))
    expect lexicon.has_name(name) == not named.is_empty()
    for author in authors {
      exact = rows.filter(row => row.0 == name and (author == "" or row.1 == author))
      loose = named.filter(row => author_fits(author, row.1))

      // Names are numbered in the order of their rows.
      found = lexicon.readings(index, name, author).map(id => Int(id)).sorted()
      expect found.map(number => rows[number]) == if exact.is_empty() { loose } else { exact }
    }
  }
}

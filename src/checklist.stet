// The text of one edition: a line such as `edition 1905`, and then a row for each link.
//
//   NAME <tab> AUTHOR                                            a group that has no parent
//   NAME <tab> AUTHOR <tab> LINK <tab> NAME <tab> AUTHOR         any other link
//
// Blank lines and lines that begin with # may come anywhere.
must not panic

pub type Year = Int where 1 <= it <= 9999

// `species` is all that follows the first word, so it's empty for a genus or a higher group.
pub data Name { genus: [u8], species: [u8], author: [u8] }

pub table Kind | word: Str {
  top          | ""  // The name is accepted, and has no parent.
  parent       | "in"  // The name is accepted, and belongs to the target.
  synonym      | "synonym-of"  // The name isn't accepted, and the target is used in its place.
  partly       | "partly"  // The name is accepted, but this edition moves part of it to the target.
}

// A `top` row's target is its own name.
pub data Row { name: Name, kind: Kind, target: Name }

pub spec fn Name.words(self) -> [u8] {
  if @species.is_empty() { @genus } else { @genus + [' '] + @species }
}

pub spec fn Name.text(self, separator: u8) -> [u8] { @words() + [separator] + @author }

// The row's line in an edition.
pub spec fn Row.text(self) -> [u8] {
  if @kind == :top { return @name.text('\t') }
  @name.text('\t') + ['\t'] + @kind.word.bytes + ['\t'] + @target.text('\t')
}

// Where a line is in an edition's text, without its line ending.
pub data Line { start: Size, end: Size } where start <= end

pub table Problem   | message: Str {
  no_heading        | "expected a heading such as `edition 1905`, with a year from 1 to 9999"
  not_text          | "the row isn't UTF-8, or has a control character"
  inner_mark        | "the row has a byte order mark, which may only begin the file"
  cr_in_comment     | "the comment has a CR inside it; end each line with LF or CRLF"
  wrong_columns     | "expected 2 or 5 columns, with tabs between them"
  empty_column      | "a name or an author is empty"
  stray_space       | "a name or an author has a space at one end, or two together"
  unknown_link      | "the third column must be `in`, `synonym-of` or `partly`"
  out_of_order      | "the year must be later than that of the edition before"
  repeated_row      | "the edition has this row already"
  two_parents       | "the name has a place in the classification already"
  accepted_synonym  | "a synonym can't be accepted too; if part of a species has gone, use `partly`"
  partly_unaccepted | "`partly` is for an accepted name; for any other, use `synonym-of`"
  own_target        | "the name is linked to itself"
  unaccepted_target | "the name that's linked to isn't accepted in this edition"
  circular          | "the name's parents go round in a circle"
}

pub data Mistake { line_number: Int, problem: Problem }

pub const byte_order_mark: [u8; 3] = [0xEF, 0xBB, 0xBF]
const plain_ascii = ascii_set_where(c => c is ' '..='~' | '\t')

// Lines are only counted once something is wrong.
pub fn Mistake.at(text: [u8], offset: Size, problem: Problem) -> Mistake {
  Mistake { line_number: text.first_items(offset).count(c => c == '\n') + 1, problem }
}

// A comment can't go on past a CR, since what follows one looks like a row of its own.
spec fn is_skipped(line: [u8]) -> Bool {
  line.first() == '#' and not line[..line.size - 1].has('\r') or every c in line { c.is_space() }
}

spec fn is_broken_comment(line: [u8]) -> Bool { line.first() == '#' and not is_skipped(line) }

// Returns the first line from `from` on that isn't blank or a comment. It refuses a comment on the
// way that has a CR inside it.
pub fn next_line(text: [u8], from: Size) -> Line? fails Mistake {
  claim if succeeds and result is some(line) { from <= line.start < line.end <= text.size }

  // No row is passed over, and the line that's returned is a whole one.
  claim if succeeds {
    every at in from..(result?.start else text.size) {
      if at == from or text[at - 1] == '\n' { is_skipped(text[at..].cut('\n').0) }
    }
  }

  claim if succeeds and result is some(line) {
    whole = text[line.start..].cut('\n').0
    (line.start == from or text[line.start - 1] == '\n')
      and not is_skipped(whole)
      and not is_broken_comment(whole)
      and text[line.start..line.end] == (whole.strip_suffix("\r") else whole)
  }

  // It refuses nothing else, and not while there's a row above the comment.
  claim if fails {
    any comment in from..text.size {
      (comment == from or text[comment - 1] == '\n')
        and is_broken_comment(text[comment..].cut('\n').0)
        and every at in from..comment {
          if at == from or text[at - 1] == '\n' { is_skipped(text[at..].cut('\n').0) }
        }
    }
  }

  var start = from
  while start < text.size {
    invariant start == from or start > text.size or text[start - 1] == '\n'

    stop = start + text[start..].find_or_end('\n')
    end = if stop > start and text[stop - 1] == '\r' { stop - 1 } else { stop }
    line = text[start..end]
    if line.first() == '#' {
      if line.has('\r') { fail Mistake.at(text, start, :cr_in_comment) }
    } else if not line.all(c => c.is_space()) {
      return Line { start, end }
    }

    start = stop + 1
  }

  none
}

// Returns the edition's year, and where its heading is.
pub fn read_heading(text: [u8]) -> (Year, Line) {
  from = if text.starts_with(byte_order_mark) { byte_order_mark.size } else { 0 }
  line = next_line(text, from) else fail Mistake.at(text, 0, :no_heading)
  year =
    parse_heading(text[line.start..line.end]) else fail Mistake.at(text, line.start, :no_heading)
  (year, line)
}

fn parse_heading(line: [u8]) -> Year? {
  digits = try line.strip_prefix("edition ")
  Year.of(try digits.parse_digits(10))
}

pub fn parse_row(line: [u8]) -> Row fails Problem {
  // Nothing in the line is lost, so `Row.write` gives it back.
  claim if succeeds { result.text() == line }
  claim if succeeds and result.kind == :top { result.target == result.name }

  check_characters(line)
  (words, some(after_words)) = line.cut('\t') else fail :wrong_columns
  (author, after_author) = after_words.cut('\t')
  name = parse_name(words, author)
  link = after_author else return Row { name, kind: :top, target: name }

  (link_word, some(target)) = link.cut('\t') else fail :wrong_columns
  (target_words, some(target_author)) = target.cut('\t') else fail :wrong_columns
  if target_author.has('\t') { fail :wrong_columns }
  kind = parse_kind(link_word) else fail :unknown_link
  Row { name, kind, target: parse_name(target_words, target_author) }
}

fn check_characters(line: [u8]) fails Problem {
  if line.skip(0, plain_ascii) == line.size { return }
  text = line.utf8() else fail :not_text
  for c in text.chars {
    if c != '\t' and c.is_unsafe_to_print() { fail :not_text }
    if c == '\u{FEFF}' { fail :inner_mark }
  }
}

fn parse_kind(word: [u8]) -> Kind? {
  claim if result is some(kind) { kind != :top and kind.word.bytes == word }

  for kind in Kind.all {
    if kind != :top and word == kind.word.bytes { return kind }
  }

  none
}

fn parse_name(words: [u8], author: [u8]) -> Name fails Problem {
  claim if succeeds { result.words() == words and result.author == author }

  check_column(words)
  check_column(author)
  (genus, species) = split_words(words)
  Name { genus, species, author }
}

// A space that nobody can see would make a second name out of one.
fn check_column(column: [u8]) fails Problem {
  if column.is_empty() { fail :empty_column }
  if column[0] == ' ' or column[column.size - 1] == ' ' or column.contains("  ") {
    fail :stray_space
  }
}

// Returns a name's genus word and its species word.
pub fn split_words(words: [u8]) -> ([u8], [u8]) {
  // No byte is lost, not even a stray space on a label, so different words are never taken for one.
  claim Name { genus: result.0, species: result.1, author: words[..0] }.words() == words

  if words.cut(' ') is (genus, some(species)) and not species.is_empty() { return (genus, species) }
  (words, words[..0])
}

pub fn Name.write_words(self, edit out: List<u8>) {
  claim out == old out + @words()

  out.extend(@genus)
  if not @species.is_empty() {
    out.push(' ')
    out.extend(@species)
  }
}

// Writes the name's words, the separator and the author.
pub fn Name.write(self, edit out: List<u8>, separator: u8) {
  claim out == old out + @text(separator)

  @write_words(edit out)
  out.push(separator)
  out.extend(@author)
}

// Writes the line that `parse_row` read.
pub fn Row.write(self, edit out: List<u8>) {
  claim out == old out + @text()

  @name.write(edit out, '\t')
  if @kind == :top { return }
  out.push('\t')
  out.extend(@kind.word)
  out.push('\t')
  @target.write(edit out, '\t')
}

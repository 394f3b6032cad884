// The command line. Only this module touches files: the others take bytes and return bytes.
import cli
import io
import system
import ./checklist { Year }
import ./column { Damaged }
import ./drawer
import ./encoder
import ./index { Index, NotAnIndex }
import ./links { NameId }
import ./listing
import ./packer { Packer }
import ./report { Report }
import ./sheet
import ./span { Edition }

// Packs the editions of a species checklist into one index, and traces old names through them.
type Command =
  | pack(editions: EditionFiles, Pack)  // make an index of these editions, oldest first
  // follow the name on a label of that year
  | trace(index: cli.File, name: Text, year: Year, Trace)
  // answer a table of labels, as they're written
  | drawer(index: cli.File, file: cli.File, Drawer)
  | list(index: cli.File, year: Year)  // print an edition exactly as it was supplied
  | info(index: cli.File)              // print an index's editions, and how much it holds

data Pack {
  out: cli.File,  // where to save the index
}

data Trace {
  author: Text?,  // the name's author, as the checklist writes it
  to: Year?,      // the edition to find the name in, if not the newest
}

data Drawer {
  to: Year?,  // the edition to find the names in, if not the newest
}

type EditionFiles = List<cli.File> where it.size > 0

Command is cli.Cli
Pack is cli.Cli { out as "-o --out INDEX" }
Trace is cli.Cli { author as "--author AUTHOR", to as "--to YEAR" }
Drawer is cli.Cli { to as "--to YEAR" }

// No file is changed but by `pack`, and then only by a save that's all or nothing.
claim never uses files except [files.read, io.save]
claim never uses io.save except [pack]

const curator_exit_code: u8 = 3

data Refusal { message: Text }

fn pack(editions: [cli.File], out: Path, out_name: Str) {
  // There's no index of just some of the editions along the way, for a crash to leave behind.
  claim io.save.calls.size <= 1

  // Only the output is written, only if it may be replaced, and only once every edition is packed.
  claim before io.save(path, saved, is_durable) {
    path == out
      and is_durable
      and may_replace(out) returned true
      and packer.Packer.with_edition never failed
      and packer.Packer.with_edition.calls.size == editions.size
      and last encoder.encode returned encoded
      and encoded == saved
  }

  if not may_replace(out) {
    fail Refusal { message: "{out_name} isn't an index, so it won't be replaced" }
  }

  var packer = Packer.new()
  for file in editions {
    packer = packer.with_edition(io.read(file.path())) catch checklist.Mistake(e) {
      fail Refusal { message: "{file.text()}:{e.line_number}: {e.problem.message}" }
    }
  }

  bytes = encoder.encode(packer) catch _ {
    fail Refusal { message: "the editions have more than 4 GiB of different words or comments" }
  }

  io.save(out, bytes)
}

// Without this, `pack -o *.tsv` would destroy the first edition.
fn may_replace(out: Path) -> Bool {
  file = io.open(out) catch io.Error { reason: :missing, .. } { return true }
  file.size() == 0 or file.read_exact(0, index.magic.size) == index.magic.bytes
}

// Prints what `query` makes of the index in the file, and returns the exit code.
fn print_from(file: cli.File, query: fn(Index) -> Report fails Damaged | Refusal) -> u8 {
  bytes = io.read(file.path())
  output = query(index.open(bytes)) catch e {
    fail match e {
      NotAnIndex(_) => Refusal { message: "{file.text()} isn't an index" }
      Damaged(_) => Refusal { message: "{file.text()} is damaged; pack the editions again" }
      Refusal(refusal) => refusal
    }
  }

  io.with_stdout(add => add(output.text))
  if output.summary is some(summary) { io.print_error(summary) }
  if output.needs_curator { curator_exit_code } else { 0 }
}

fn edition_of(index: Index, year: Year) -> Edition {
  years = index.years()
  Edition(years.find(year) else fail Refusal {
    message: "there's no edition of {year}; the index has {years.map(each => "{each}").join(", ")}",
  })
}

fn wanted_edition(index: Index, to: Year?) -> Edition {
  if to is some(year) { edition_of(index, year) } else { index.newest }
}

// Returns the names that a label may mean: all that have its words, or just its author's.
fn names_for(index: Index, words: Str, author: Text?) -> List<NameId> {
  spec parts = checklist.split_words(words)
  claim if succeeds { not result.is_empty() }

  // With no author, the program doesn't choose one.
  claim if succeeds and author is none { result == index.names_called(parts.0, parts.1) }

  // With one, it never takes another author's name.
  claim if succeeds and author is some(wanted) {
    result is [only]
      and index.name(only).words() == words.bytes
      and index.name(only).author == wanted.bytes
  }

  // It only refuses if none of the names that have these words will do.
  claim if fails Refusal(_) {
    every id in index.names_called(parts.0, parts.1) {
      author is some(wanted) and index.name(id).author != wanted.bytes
    }
  }

  (genus, species) = checklist.split_words(words)
  names = index.names_called(genus, species)
  if names.is_empty() { fail Refusal { message: "no edition has the name {words}" } }
  wanted = author else return names

  for name in names {
    if index.name(name).author == wanted.bytes { return [name] }
  }

  authors = names.map(name => index.name(name).author.utf8_lossy())
  fail Refusal { message: "no edition has {words} by {wanted}, only by {authors.join("; ")}" }
}

fn resolve(index: Index, words: Str, year: Year, options: Trace) -> Report {
  wanted = wanted_edition(index, options.to)
  report.resolution(index, names_for(index, words, options.author), year, wanted)
}

// Returns the exit code.
fn print_drawer(index_file: cli.File, file: cli.File, options: Drawer) -> u8 {
  text = io.read(file.path())
  labels = sheet.parse(text) catch e {
    fail match e {
      :inner_cr => Refusal {
        message: "{file.text()} has a CR inside its row of column names; end each line with LF or CRLF",
      }
      :missing(heading) => Refusal { message: "{file.text()} has no {heading.name} column" }
      :repeated(heading) => Refusal {
        message: "{file.text()} has more than one {heading.name} column",
      }
    }
  }

  print_from(index_file, index => drawer.resolve(index, labels, wanted_edition(index, options.to)))
}

// Returns the exit code.
fn run(command: Command) -> u8 {
  match command {
    :pack(editions, options) => {
      pack(editions, options.out.path(), options.out.text())
      0
    }
    :trace(file, words, year, options) =>
      print_from(file, index => resolve(index, words, year, options))
    :drawer(index_file, file, options) => print_drawer(index_file, file, options)
    :list(file, year) =>
      print_from(file, index => Report { text: listing.text_of(index, edition_of(index, year)) })
    :info(file) => print_from(file, index => Report { text: report.contents(index) })
  }
}

fn main() -> u8 {
  command = cli.read<Command>("oldname") catch e { return cli.report(e) }
  run(command) catch e {
    match e {
      Refusal(refusal) => io.report(1, "oldname: {system.unquoted_line(refusal.message)}")
      io.Error(reason) => io.report(1, "oldname: {reason}")
    }
  }
}

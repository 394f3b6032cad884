// Reads a printed report as a curator would, and checks each step against the plain model. The
// steps alone have to lead from the label to just the names that are printed as the answer.
import ./checklist { Year }
import ./generated { Checklist, species_and_parts, species_for, those }
import ./index
import ./model { carries_on }
import ./report
import ./samples { id_of }
import ./span { Edition }

data PrintedStep { edition: Int, name: Int, words: Text, names: List<Int> }

data PrintedReport { steps: List<PrintedStep> = [], answer: List<Int> = [], marks: List<Text> = [] }

fn number_of(printed: Str) -> Int {
  short = printed.trim().trim_suffix(" Holt").replace(" ", "/")
  generated.names.find(short) else panic("{printed} isn't a name")
}

// In "  1901  a Holt is split into b Holt; c Holt", each name takes two words.
fn read_step(line: Str) -> PrintedStep {
  parts = line.split_text("; ")
  words = parts[0].words().list()
  has_names = words.last() == "Holt" or words.last() == "Marsh"
  end = if has_names { words.size - 2 } else { words.size }
  var names = parts[1..].map(number_of)
  if has_names { names.push(number_of(words[end..].join(" "))) }
  PrintedStep {
    edition: (words[0].to_int() else panic("a step begins with a year")) - 1900,
    name: number_of(words[1..3].join(" ")),
    words: words[3..end].join(" "),
    names: names.sorted(),
  }
}

fn read_report(text: Str) -> PrintedReport {
  var printed = PrintedReport {}, is_answer = false
  for line in text.lines()[1..] {
    if line.starts_with("In the ") {
      is_answer = true
    } else if line.strip_prefix("CURATOR: ") is some(mark) {
      printed.marks.push(mark)
    } else if not is_answer {
      printed.steps.push(read_step(line))
    } else if line != "  no name" {
      printed.answer.push(number_of(line))
    }
  }

  printed
}

// Returns the step that a species has to get between neighboring editions, if it needs one.
fn expected_step(lists: [Checklist], name: Int, at: Int, next: Int) -> PrintedStep? {
  names = those(n => is_tied(lists, at, name, next, n))
  if names == [name] { return none }
  has_company = those(n => n != name and names.any(to => is_tied(lists, next, to, at, n))).size > 0
  (forward, back) = match names.size {
    0 => ("is dropped", "wasn't listed")
    1 if has_company => ("is merged into", "was part of")
    1 => ("is renamed", "was called")
    else => ("is split into", "was divided among")
  }

  PrintedStep { edition: next, name, words: if next > at { forward } else { back }, names }
}

fn is_tied(lists: [Checklist], at: Int, name: Int, next: Int, other: Int) -> Bool {
  if next > at {
    carries_on(lists[at], name, lists[next], other)
  } else {
    model.comes_from(lists[next], other, lists[at], name)
  }
}

const tie_words = "is tied to the name"

fn first_untied(steps: [PrintedStep]) -> PrintedStep? {
  steps.first_where(step => step.words != tie_words)
}

// `fitted` has each species that has fitted, with its edition, in the order that they were reached.
fn check_tie(lists: [Checklist], fitted: [(Int, Int)], tie: PrintedStep, relisting: PrintedStep) {
  (name, next) = (relisting.name, relisting.edition)
  expect tie.names == [name]
  tied = fitted.filter(((at, was)) => {
    relisting.names.all(now => model.is_tied_by(lists, name, at, was, next, now))
  })

  if tied.has((tie.edition, tie.name)) and not species_for(lists[tie.edition], name).is_empty() {
    return
  }

  // Otherwise the trace goes forward, and only met the species after the name was last listed.
  expect lists[..next].find_last_where(list => not species_for(list, name).is_empty())
    == tie.edition
  expect tied.all(((at, _)) => tie.edition < at < next)
  expect tied.last() is some((_, latest)) and tie.name == latest
}

fn check_steps(lists: [Checklist], label: Int, from: Int, to: Int, printed: PrintedReport) {
  // Whatever the rules for ties are, a step never denies a row that the edition has.
  for step in printed.steps {
    if step.words == "is dropped" or step.words == "wasn't listed" {
      expect species_for(lists[step.edition], step.name) == []
    }
  }

  var at = model.starting_edition(lists, label, from)
  var fitting = species_for(lists[at], label)
  expect printed.steps[0]
    == if generated.is_accepted(lists[at], label) {
      PrintedStep { edition: at, name: label, words: "is accepted", names: [] }
    } else {
      PrintedStep { edition: at, name: label, words: "is a synonym of", names: fitting }
    }

  // If the edition is later than the label, a second step adds the parts that it moves.
  var unread = copy printed.steps[1..]
  if at > from and species_and_parts(lists[at], label) != fitting {
    fitting = species_and_parts(lists[at], label)
    expect unread.remove(0)
      == PrintedStep { edition: at, name: label, words: "is listed as", names: fitting }
  }

  var marks = List<Text>()
  if species_for(lists[from], label).is_empty() {
    marks.push("the checklist didn't have this name in {1900 + from}")
  }

  if fitting.size > 1 {
    marks.push("the species is split in the {1900 + at} edition")
  }

  var trail = fitting + [label], fitted = List<(Int, Int)>()
  while at != to {
    next = if at < to { at + 1 } else { at - 1 }

    // A name carries on unchanged, or else has a step that says what became of it.
    changes = fitting.filter_map(name => expected_step(lists, name, at, next))
    expect unread.first_items(changes.size).sorted_by(step => step.name) == changes
    unread.remove_range(0, changes.size)
    var reached = fitting.filter(name => changes.all(step => step.name != name))
    for step in changes { reached.extend(step.names) }

    // Any other step takes up a name that has fitted before, or that the step above it ties to one.
    // It has to add to the answer.
    fitted.extend(fitting.map(was => (at, was)))
    while first_untied(unread)?.edition == next {
      tie = if unread[0].words == tie_words { unread.remove(0) } else { none }
      step = unread.remove(0)
      expect step.words == "is listed as"
      if tie is some(above) {
        check_tie(lists, fitted, above, step)
      } else {
        expect trail.has(step.name)
      }

      expect step.names
        == if next > at {
          species_and_parts(lists[next], step.name)
        } else {
          species_for(lists[next], step.name)
        }

      expect step.names.any(name => not reached.has(name))
      reached.extend(step.names)
    }

    count_before = fitting.size
    fitting = those(n => reached.has(n))
    if fitting.size > 1 and fitting.size > count_before {
      marks.push(
        if next > at {
          "the species is split in the {1900 + next} edition"
        } else {
          "the species is a merger of several that the {1900 + next} edition keeps apart"
        }
      )
    } else if fitting.is_empty() and count_before > 0 {
      marks.push("the species has no name in the {1900 + next} edition")
    }

    trail.extend(fitting)
    at = next
  }

  expect unread == []
  expect printed.marks == marks
  expect printed.answer.sorted() == fitting
}

test "the printed steps have the right words, and join the label to the printed answer" (
  lists: [Checklist; 4],
) {
  file = generated.index_of(lists)
  packed = index.open(file)
  for number, name in generated.names {
    label = id_of(packed, name) else continue
    for from in 0..lists.size {
      for to in 0..lists.size {
        resolved = report.resolution(packed, [label], Year(1900 + from), Edition(to))
        printed = read_report(resolved.text.utf8_lossy())
        check_steps(lists, number, from, to, printed)
        expect (printed.answer.sorted().map(n => generated.names[n]), resolved.needs_curator)
          == model.expected(lists, number, from, to)
        expect resolved.needs_curator == not printed.marks.is_empty()
      }
    }
  }
}

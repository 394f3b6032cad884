// Answers a whole table of labels.
import parallel
import ./checklist { Year }
import ./column { Damaged }
import ./index { Index }
import ./links { NameId }
import ./readings { Lexicon }
import ./report { Report }
import ./sheet { Columns, Sheet }
import ./span { Edition }
import ./timeline { Period }
import ./verdict { Note, Question, Status, Verdict, years_to_trace }
import ./years { Years }

const headings = "status\tanswer\tread as\tnotes\t"

pub fn resolve(index: Index, labels: Sheet, wanted: Edition) -> Report fails Damaged {
  lexicon = Lexicon.new(index)
  questions = labels.rows.map(row => question_in(index, lexicon, labels.columns, row))
  timelines = timelines_for(index, questions, wanted)

  years = index.years()
  var text = concat([headings, labels.header, "\n"]), statuses = List<Status>()
  for at, row in labels.rows {
    decided = verdict.decide(questions[at], timelines)
    text.append(concat([cells_for(index, years, decided), row, "\n"]))
    statuses.push(decided.status)
  }

  counts = Status.all.map(status => "{status.name} {statuses.count(each => each == status)}")
  Report {
    text,
    needs_curator: statuses.any(status => status is not :same | :changed),
    summary: counts.join(", "),
  }
}

fn question_in(index: Index, lexicon: Lexicon, columns: Columns, row: [u8]) -> Question
    fails Damaged {
  label = columns.label_in(row) catch e { return :untraceable(:bad_row(e)) }
  found = lexicon.readings(index, label.name, label.author)
  if not found.is_empty() { return :traceable(found, label.years) }
  :untraceable(if lexicon.has_name(label.name) { :no_such_author } else { :no_such_name })
}

// Each name's periods are worked out once, however many labels may mean it.
fn timelines_for(index: Index, questions: [Question], wanted: Edition) -> Map<NameId, List<Period>>
    fails Damaged {
  // What a reading is traced to doesn't depend on the other labels.
  claim if succeeds {
    every question in questions {
      if question is :traceable(found, years) {
        every name in found {
          result.has(name)
            and timeline.are_periods_for(index, name, wanted, result[name], years_to_trace(years))
        }
      }
    }
  }

  // No year of any label is passed over.
  claim if succeeds {
    every question in questions {
      if question is :traceable(found, years) {
        every name in found {
          every year: Year {
            if years_to_trace(years).has(year) {
              result.has(name) and timeline.has_year(result[name], year)
            }
          }
        }
      }
    }
  }

  asked = years_asked(questions)
  Map.of_pairs(
    parallel.map(
      asked.keys(),
      name => (name, timeline.periods_of(index, name, asked[name], wanted)),
    )
  )
}

spec fn asks_about(asked: Map<NameId, List<Years>>, names: [NameId], years: Years?) -> Bool {
  every name in names { asked.has(name) and asked[name].has(years_to_trace(years)) }
}

// Returns the years of the labels that may mean each name.
fn years_asked(questions: [Question]) -> Map<NameId, List<Years>> {
  claim every question in questions {
    if question is :traceable(found, years) { asks_about(result, found, years) }
  }

  var asked = Map<NameId, List<Years>>()
  for done, question in questions {
    invariant every each in questions[..done] {
      if each is :traceable(found, years) { asks_about(asked, found, years) }
    }

    :traceable(names, given) = question else continue
    for at, name in names {
      invariant every each in questions[..done] {
        if each is :traceable(found, years) { asks_about(asked, found, years) }
      }

      invariant asks_about(asked, names[..at], given)

      asked.get_or_insert(name, []).push(years_to_trace(given))
    }
  }

  asked
}

// Returns the four cells that go in front of a row, each with its tab.
fn cells_for(index: Index, years: [Year], decided: Verdict) -> List<u8> fails Damaged {
  concat([
    "{decided.status.name}\t",
    list_cell(decided.names.map(name => report.full_name(index, name))),
    list_cell(decided.readings.map(name => report.full_name(index, name))),
    list_cell(decided.notes.map(note => note_text(note, years).into_bytes())),
  ])
}

fn list_cell(take items: List<List<u8>>) -> List<u8> {
  items.sort()
  items.dedup()  // Two names read alike if a word of one's is part of the other's author.
  items.join("; ") + ['\t']
}

fn note_text(note: Note, years: [Year]) -> Text {
  match note {
    :ambiguous => "ambiguous"
    :year_matters => "year matters"
    :mark(:label_unlisted) => "unlisted"
    :mark(:split(edition)) => "split {years[edition]}"
    :mark(:merger(edition)) => "merger {years[edition]}"
    :mark(:no_name(edition)) => "no name {years[edition]}"
    :obstacle(:bad_row(:too_many_cells)) => "too many cells"
    :obstacle(:bad_row(:bad_year)) => "bad year"
    :obstacle(:no_such_name) => "no such name"
    :obstacle(:no_such_author) => "no such author"
  }
}

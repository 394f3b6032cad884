// Decides what to tell of one label, given its readings and what they're traced to.
import ./links { NameId }
import ./sheet { BadRow, Years }
import ./timeline { Period }
import ./trace { Doubt }

pub type Status = same | changed | curator | unknown | bad

// Why a row can't be traced.
pub type Obstacle = bad_row(BadRow) | no_such_name | no_such_author

// `years` is none if the label is undated.
pub type Question = traceable(readings: List<NameId>, years: Years?) | untraceable(Obstacle)

pub type Note = ambiguous | year_matters | mark(Doubt) | obstacle(Obstacle)

pub data Verdict {
  status: Status,
  names: Set<NameId> = Set(),
  readings: List<NameId> = [],
  notes: Set<Note> = Set(),
}

pub fn decide(question: Question, timelines: Map<NameId, List<Period>>) -> Verdict {
  match question {
    :traceable(readings, years) => combine(readings, years, timelines)
    :untraceable(obstacle) => Verdict {
      status: if obstacle is :bad_row(_) { :bad } else { :unknown },
      notes: Set.of([Note.obstacle(obstacle)]),
    }
  }
}

fn combine(readings: [NameId], years: Years?, timelines: Map<NameId, List<Period>>) -> Verdict {
  var names = Set<NameId>(), notes = Set<Note>()
  if readings.size > 1 { notes.add(:ambiguous) }
  for reading in readings {
    allowed = timelines[reading].filter(period => is_allowed(period, years))
    for period in allowed {
      names.add_all(period.names)
      notes.extend(period.doubts.map(doubt => Note.mark(doubt)))
      if period.names != allowed[0].names { notes.add(:year_matters) }
    }
  }

  status: Status = if not notes.is_empty() {
    :curator
  } else if names.keys() == readings {
    :same
  } else {
    :changed
  }

  Verdict { status, names, readings, notes }
}

// An undated label allows the editions that list its reading, whose periods are the ones that
// aren't marked as unlisted.
fn is_allowed(period: Period, years: Years?) -> Bool {
  range = years else return not period.doubts.has(:label_unlisted)
  range.first <= period.years.last and period.years.first <= range.last
}

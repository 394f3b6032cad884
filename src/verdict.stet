// Decides what to tell of one label, given its readings and what they're traced to.
import ./checklist { Year }
import ./links { NameId }
import ./sheet { BadRow }
import ./timeline { Period }
import ./trace { Doubt }
import ./years { Years, all_years }

pub type Status = same | changed | curator | unknown | bad

// Why a row can't be traced.
pub type Obstacle = bad_row(BadRow) | no_such_name | no_such_author

// `years` is none if the label is undated.
pub type Question = traceable(readings: List<NameId>, years: Years?) | untraceable(Obstacle)

pub type Note = ambiguous | year_matters | mark(Doubt) | obstacle(Obstacle)

pub data Verdict {
  status: Status,
  names: Set<NameId> = Set(),
  readings: List<NameId> = [],
  notes: Set<Note> = Set(),
}

pub fn decide(question: Question, timelines: Map<NameId, List<Period>>) -> Verdict {
  proved require if question is :traceable(readings, _) {
    every reading in readings { timelines.has(reading) }
  }

  match question {
    :traceable(readings, years) => combine(readings, years, timelines)
    :untraceable(obstacle) => Verdict {
      status: if obstacle is :bad_row(_) { :bad } else { :unknown },
      notes: Set.of([Note.obstacle(obstacle)]),
    }
  }
}

// Whether the names and notes have every answer and mark of the periods that are allowed.
spec fn tell_all(names: Set<NameId>, notes: Set<Note>, periods: [Period], years: Years?) -> Bool {
  every period in periods {
    if is_allowed(period, years) { tell_of(names, notes, period) }
  }
}

spec fn tell_of(names: Set<NameId>, notes: Set<Note>, period: Period) -> Bool {
  names.has_all(period.names) and every doubt in period.doubts { notes.has(:mark(doubt)) }
}

// Whether each period that's allowed has just these names, and no mark.
spec fn all_give(periods: [Period], years: Years?, names: Set<NameId>) -> Bool {
  every period in periods {
    if is_allowed(period, years) { period.doubts.is_empty() and period.names == names }
  }
}

// The same, but a period may be marked as unlisted.
spec fn all_lead_to(periods: [Period], years: Years?, names: Set<NameId>) -> Bool {
  every period in periods {
    if is_allowed(period, years) {
      period.names == names and every doubt in period.doubts { doubt == :label_unlisted }
    }
  }
}

// Whether every reading leads to just these names, and at least one has no mark at all.
spec fn agree_on(
  readings: [NameId],
  years: Years?,
  timelines: Map<NameId, List<Period>>,
  names: Set<NameId>,
) -> Bool {
  require every reading in readings { timelines.has(reading) }

  (every reading in readings { all_lead_to(timelines[reading], years, names) })
    and any reading in readings { all_give(timelines[reading], years, names) }
}

fn combine(readings: [NameId], years: Years?, timelines: Map<NameId, List<Period>>) -> Verdict {
  proved require every reading in readings { timelines.has(reading) }

  // No answer or mark of any reading, in any year allowed, is lost, except that a label which is
  // cleared doesn't tell of a reading that's unlisted.
  claim every reading in readings {
    tell_all(result.names, result.notes, timelines[reading], years)
      or result.status == :changed and all_lead_to(timelines[reading], years, result.names)
  }

  // A label is only cleared if there's nothing to choose between, and one reading has no mark.
  claim if result.status != :curator and not readings.is_empty() {
    agree_on(readings, years, timelines, result.names)
  }

  // One with several readings is cleared just when they agree on one name, and is never `same`.
  claim if readings.size > 1 {
    if result.names.size == 1 and agree_on(readings, years, timelines, result.names) {
      result.status == :changed and result.notes.is_empty()
    } else {
      result.status == :curator and result.notes.has(:ambiguous)
    }
  }

  // No split, merger or dropped species gets past a curator, however many readings there are.
  claim every reading in readings {
    every period in timelines[reading] {
      every doubt in period.doubts {
        if is_allowed(period, years) and doubt is :split(_) | :merger(_) | :no_name(_) {
          result.status == :curator and result.notes.has(:mark(doubt))
        }
      }
    }
  }

  claim result.readings == readings

  var names = Set<NameId>(), notes = Set<Note>()
  for done, reading in readings {
    invariant every each in readings[..done] { tell_all(names, notes, timelines[each], years) }
    invariant if done == 0 { names.is_empty() }
    invariant if done == 1 and notes.is_empty() { all_give(timelines[readings[0]], years, names) }

    add_reading(timelines[reading], years, edit names, edit notes)
  }

  if readings.size > 1 {
    if come_to_one_name(readings, years, timelines, names) {
      return Verdict { status: :changed, names, readings }
    }

    notes.add(:ambiguous)
  }

  status: Status = if not notes.is_empty() {
    :curator
  } else if names.keys() == readings {
    :same
  } else {
    :changed
  }

  Verdict { status, names, readings, notes }
}

// Whether there's nothing to choose between the readings. Some may be unlisted, but not all. Any
// other mark needs a curator, as it tells of a split that was undone or a species that was dropped.
fn come_to_one_name(
  readings: [NameId],
  years: Years?,
  timelines: Map<NameId, List<Period>>,
  names: Set<NameId>,
) -> Bool {
  proved require every reading in readings { timelines.has(reading) }
  claim result == (names.size == 1 and agree_on(readings, years, timelines, names))

  names.size == 1
    and readings.all(reading => timelines[reading].all(period => {
      not is_allowed(period, years)
        or period.names == names and period.doubts.all(doubt => doubt == :label_unlisted)
    }))
    and readings.any(reading => timelines[reading].all(period => {
      not is_allowed(period, years) or not period.doubts.has(:label_unlisted)
    }))
}

fn add_reading(periods: [Period], years: Years?, edit names: Set<NameId>, edit notes: Set<Note>) {
  claim names.has_all(old names) and notes.has_all(old notes)
  claim tell_all(names, notes, periods, years)
  claim if (old names).is_empty() and notes.is_empty() { all_give(periods, years, names) }

  allowed = periods.filter(period => is_allowed(period, years))
  for done, period in allowed {
    invariant names.has_all(old names) and notes.has_all(old notes)
    invariant every each in allowed[..done] { tell_of(names, notes, each) }
    invariant every name in names {
      (old names).has(name) or any each in allowed { each.names.has(name) }
    }

    names.add_all(period.names)
    notes.extend(period.doubts.map(doubt => Note.mark(doubt)))
  }

  prove every period in allowed {
    period.doubts.is_empty() or notes.has(:mark(period.doubts[0]))
  }

  if allowed.any(period => period.names != allowed[0].names) { notes.add(:year_matters) }
}

// An undated label allows the editions that list its reading. Which those are is only known from
// the reading's periods, so it's traced for all years, and `is_allowed` drops those marked as
// unlisted.
pub fn years_to_trace(years: Years?) -> Years {
  claim if years is some(given) {
    result == given
  } else {
    every year: Year { result.has(year) }
  }

  years else all_years
}

fn is_allowed(period: Period, years: Years?) -> Bool {
  claim every year: Year {
    if years is some(given) and given.has(year) and period.years.has(year) { result }
  }

  years_to_trace(years).meets(period.years)
    and (years is not none or not period.doubts.has(:label_unlisted))
}

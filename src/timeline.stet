// What a name is traced to from each year that its label could have. The years are grouped in three
// ways, each made from the one before:
// - An era is the years in which one edition is the latest, or all those before the name is first
//   listed. A trace can't tell them apart.
// - A stretch is a run of eras that are traced together. One that no label asks about is skipped.
// - A period is a run of a stretch's eras that turn out to have the same names and marks. Other
//   modules see only periods.
//
// A trace for every era would be too slow for a drawer. But a trace that reaches an edition with
// nothing to report goes on just as one that starts there from the same species. So the eras that
// are farthest from the wanted edition are traced first, and the others reuse what they can.
// Nothing is reused from one stretch to the next, so skipping one changes no other's periods.
import ./checklist { Year }
import ./column { Damaged }
import ./crossing { Direction }
import ./index { Index }
import ./lineage
import ./links { NameId }
import ./origin { Origin }
import ./span { Edition }
import ./trace { Doubt, Trace }
import ./walk
import ./years { Years, all_years }

// A trace gives these names and marks for each of these years.
pub data Period { years: Years, names: Set<NameId>, doubts: List<Doubt> }

pub spec fn has_year(periods: [Period], year: Year) -> Bool {
  any period in periods { period.years.has(year) }
}

spec fn are_within(periods: [Period], years: Years) -> Bool {
  every period in periods { years.covers(period.years) }
}

// `is_listed` is whether the era's own edition lists the name. `species` are those that its trace
// starts with at `origin`, which for an outdated name is the last edition that accepted it.
data Era { years: Years, is_listed: Bool, origin: Origin, species: List<NameId> }

spec fn is_in_era(eras: [Era], year: Year) -> Bool {
  any era in eras { era.years.has(year) }
}

type Stretch { years: Years, eras: List<Era> }
  claim every era in @eras { @years.covers(era.years) }

fn Stretch.is_asked_about(self, asked: [Years]) -> Bool { asked.any(years => years.meets(@years)) }

// Whether it's one of the name's periods. No label has any part in that.
pub spec fn is_period_of(index: Index, name: NameId, wanted: Edition, period: Period) -> Bool {
  stretches_of(index, name) returns stretches and any stretch in stretches {
    periods_in(index, stretch, wanted) returns periods and periods.has(period)
  }
}

// Whether these have all of the name's periods that meet the years, and only periods of that name.
pub spec fn are_periods_for(
  index: Index,
  name: NameId,
  wanted: Edition,
  periods: [Period],
  years: Years,
) -> Bool {
  (every period in periods { is_period_of(index, name, wanted, period) })
    and stretches_of(index, name) returns stretches
    and every stretch in stretches {
      if periods_in(index, stretch, wanted) returns found {
        every period in found {
          if years.meets(period.years) { periods.has(period) }
        }
      }
    }
}

// Returns at least the periods of the years that are asked about, in no particular order.
pub fn periods_of(index: Index, name: NameId, asked: [Years], wanted: Edition) -> List<Period>
    fails Damaged {
  // None of those years is passed over.
  claim if succeeds {
    every years in asked {
      every year: Year {
        if years.has(year) { has_year(result, year) }
      }
    }
  }

  // Their periods are the same whichever other years are asked about.
  claim if succeeds {
    every years in asked { are_periods_for(index, name, wanted, result, years) }
  }

  claim if succeeds {
    every period in result { lineage.are_accepted(index, period.names, wanted) }
  }

  var periods = List<Period>()
  stretches = stretches_of(index, name)
  for done, stretch in stretches {
    invariant every period in periods { is_period_of(index, name, wanted, period) }
    invariant every each in stretches[..done] {
      if each.is_asked_about(asked) {
        periods_in(index, each, wanted) returns found
          and every period in found { periods.has(period) }
      }
    }

    if stretch.is_asked_about(asked) { periods.append(periods_in(index, stretch, wanted)) }
  }

  periods
}

fn periods_in(index: Index, stretch: Stretch, wanted: Edition) -> List<Period> fails Damaged {
  claim if succeeds {
    every year: Year {
      if is_in_era(stretch.eras, year) { has_year(result, year) }
    }
  }

  claim if succeeds {
    every period in result {
      stretch.years.covers(period.years) and lineage.are_accepted(index, period.names, wanted)
    }
  }

  count = stretch.eras.partition_point(era => era.origin.edition <= wanted)
  (earlier, later) = (stretch.eras[..count], stretch.eras[count..])
  trace_eras(index, earlier, wanted, :forward) + trace_eras(index, later.reversed(), wanted, :back)
}

fn stretches_of(index: Index, name: NameId) -> List<Stretch> fails Damaged {
  claim if succeeds {
    every year: Year {
      any stretch in result { is_in_era(stretch.eras, year) }
    }
  }

  var stretches = List<Stretch>()
  eras = eras_of(index, name)
  spec all = eras
  for done, era in take eras {
    invariant every year: Year {
      if is_in_era(all[..done], year) {
        any stretch in stretches { is_in_era(stretch.eras, year) }
      }
    }

    if edit stretches.last() is some(last)
        and last.eras.last() is some(previous)
        and not begins_stretch(index, previous, era) {
      last.years = last.years.joined(era.years)
      last.eras.push(era)
    } else {
      stretches.push(Stretch { years: era.years, eras: [era] })
    }
  }

  stretches
}

// Whether a quick look shows that something has happened since the era before. Only the time that a
// drawer takes depends on this.
fn begins_stretch(index: Index, previous: Era, era: Era) -> Bool fails Damaged {
  (was, now) = (previous.origin.edition, era.origin.edition)
  if was == now { return false }
  if era.species != previous.species { return true }

  // Most names have one species, and are traced too quickly for a look at its rows to pay.
  if era.species is [only] {
    // An origin stays behind while its name is outdated or left out. So if it jumps over an edition
    // to one that accepts the name, the name has been accepted again.
    is_accepted = only == era.origin.label
    had_lapsed = now > was + 1
    return is_accepted and had_lapsed
  }

  era.species.any(species => {
    index.links_from(species, was) != index.links_from(species, now)
      or index.links_to(species, was) != index.links_to(species, now)
  })
}

// Returns an era for any years before the name is first listed, and one for each edition from then
// on. Their origins are those of `origin.starting_edition`, found in one pass.
fn eras_of(index: Index, name: NameId) -> List<Era> fails Damaged {
  claim if succeeds {
    every year: Year { is_in_era(result, year) }
  }

  years = index.years()
  var eras = List<Era>(), was_accepted = false
  for number, first in years {
    invariant every year: Year {
      if not eras.is_empty() and (number == years.size or year < years[number]) {
        is_in_era(eras, year)
      }
    }

    edition = Edition.of(number) else fail Damaged {}
    last = if years.get(number + 1) is some(next) { next - 1 } else { all_years.last }
    in_force = Years { first, last: Year.of(last) else fail Damaged {} }
    meanings = lineage.accepted_for(index, name, edition)
    (is_listed, is_accepted) = (not meanings.is_empty(), meanings == [name])
    if is_listed and eras.is_empty() and Year.of(first - 1) is some(year_before) {
      eras.push(era_before(index, name, edition, year_before))
    }

    if is_accepted or is_listed and not was_accepted {
      origin = Origin { label: name, edition, is_after_label: false }
      eras.push(Era { years: in_force, is_listed, origin, species: meanings })
      was_accepted = is_accepted
    } else if eras.last() is some(previous) {
      eras.push(Era { ..previous, years: in_force, is_listed })
    }
  }

  if eras.is_empty() { fail Damaged {} }  // A name only gets into the index by being listed.
  eras
}

// Returns the era that ends with `last`, just before the first edition that lists the name.
fn era_before(index: Index, name: NameId, edition: Edition, last: Year) -> Era fails Damaged {
  Era {
    years: Years { ..all_years, last },
    is_listed: false,
    origin: Origin { label: name, edition, is_after_label: true },
    species: crossing.listed_as(index, name, edition, :forward).into_list(),
  }
}

// Each era has to be next to the one before it, and start no farther from the wanted edition.
fn trace_eras(index: Index, eras: [Era], wanted: Edition, direction: Direction) -> List<Period>
    fails Damaged {
  claim if succeeds {
    every year: Year {
      if is_in_era(eras, year) { has_year(result, year) }
    }
  }

  claim if succeeds {
    every period in result { lineage.are_accepted(index, period.names, wanted) }
  }

  claim if succeeds {
    every years: Years {
      if every era in eras { years.covers(era.years) } { are_within(result, years) }
    }
  }

  var periods = List<Period>(), latest: (Era, Trace)? = none
  for era in eras {
    invariant if latest is some((_, traced)) { lineage.are_accepted(index, traced.names, wanted) }

    if latest is some((source, traced)) and can_reuse(traced, source, era, direction) {
      add_period(edit periods, era, traced, source.origin.edition)
    } else {
      fresh = walk.follow(index, era.origin.label, era.years.first, wanted)
      add_period(edit periods, era, fresh, era.origin.edition)
      latest = (era, fresh)
    }
  }

  periods
}

// Whether the trace that was made for `source` has the names and marks of `era`'s too.
fn can_reuse(traced: Trace, source: Era, era: Era, direction: Direction) -> Bool {
  if era.origin == source.origin { return true }
  if era.species != source.species { return false }
  start = era.origin.edition
  traced.steps[1..].all(step => match step.change {
    // A name that's left out stays with its species, so a later start has the same ties. One that
    // was divided doesn't.
    :tied(:direct | :dormant, _) if direction == :forward => true
    :tied(_, last_listed) => direction.is_past(last_listed, start)
    else => direction.is_past(step.edition, start)
  })
}

// `start` is the edition that the trace was made from. The last period takes in the era if nothing
// else differs, to save memory.
fn add_period(edit periods: List<Period>, era: Era, traced: Trace, start: Edition) {
  claim every year: Year {
    if era.years.has(year) or has_year(old periods, year) { has_year(periods, year) }
  }

  claim every period in periods {
    identical(period.names, traced.names)
      or any was in old periods { identical(period.names, was.names) }
  }

  claim every years: Years {
    if are_within(old periods, years) and years.covers(era.years) { are_within(periods, years) }
  }

  var doubts = traced.doubts.filter_map(doubt => match doubt {
    :label_unlisted => none
    // A name that's already divided is marked in whichever edition its trace starts from.
    :split(edition) if edition == start => Doubt.split(era.origin.edition)
    else => doubt
  })

  if not era.is_listed { doubts.insert(0, :label_unlisted) }
  if edit periods.last() is some(last) and last.names == traced.names and last.doubts == doubts {
    last.years = last.years.joined(era.years)
  } else {
    periods.push(Period { years: era.years, names: traced.names, doubts })
  }
}

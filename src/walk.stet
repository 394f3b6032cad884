// Follows a label's name from the edition that it was taken from to another, one edition at a time.
must not panic

import ./checklist { Year }
import ./column { Damaged }
import ./dormancy { Dormancy }
import ./index { Index }
import ./lineage { Revision }
import ./links { NameId }
import ./origin { Origin, edition_in_force, is_last_to_accept, starting_edition, was_listed }
import ./revival { Revivals }
import ./span { Edition }
import ./trace { Trace }

pub fn follow(index: Index, label: NameId, year: Year, wanted: Edition) -> Trace fails Damaged {
  // A split gives every successor, and is marked for a curator even if it's undone later.
  claim if succeeds {
    edition = starting_edition(index, label, year)
    is_after_label = index.years()[edition] > year
    result.is_complete(index, Origin { label, edition, is_after_label }, wanted)
  }

  // A label is read by the latest edition that its writer could have taken the name from.
  claim if succeeds {
    is_last_to_accept(index, label, year, result.steps[0].edition)
  }

  // The first step is in the starting edition.
  claim if succeeds {
    result.steps[0].edition == starting_edition(index, label, year)
  }

  // A name that the label's own edition lacks is marked, but one that's only outdated isn't.
  claim if succeeds {
    has_row = edition_in_force(index.years(), year) is some(own)
      and Edition.of(own) is some(edition)
      and not index.has_no_row(label, edition)
    result.doubts.has(:label_unlisted) != has_row
  }

  // No mark blames an edition that wasn't on the way, or takes a merger for a split.
  claim if succeeds {
    every doubt in result.doubts {
      doubt.is_on_way(starting_edition(index, label, year), wanted)
    }
  }

  // Whatever came between, nothing is missed that the wanted edition itself lists the label as.
  claim if succeeds { lineage.has_meanings(index, result.names, label, wanted) }

  // Every answer is a name that the edition accepts.
  claim if succeeds { lineage.are_accepted(index, result.names, wanted) }

  // The steps, which every Trace joins up, begin at the label, and each has the right words.
  claim if succeeds {
    result.has_true_steps(index) and result.steps[0].name == label
  }

  start = starting_edition(index, label, year)
  years = index.years()
  origin = Origin { label, edition: start, is_after_label: years[start] > year }
  is_listed = was_listed(index, label, year)
  var trace = Trace.start(index, origin, is_listed)
  var at = start, dormancy = Dormancy.new(), revivals = Revivals.new()
  while at != wanted {
    invariant start <= at <= wanted or wanted <= at <= start
    invariant trace.has_true_steps(index) and trace.steps[0].name == label
    invariant trace.steps[0].edition == start
    invariant trace.doubts.has(:label_unlisted) != is_listed
    invariant trace.waiting.is_true(index) and dormancy.is_true(index) and revivals.is_true(index)
    invariant every each in revivals.coming { trace.has_met(each.tie.species) }
    invariant trace.is_complete(index, origin, at)
    invariant every doubt in trace.doubts { doubt.is_on_way(start, at) }
    invariant lineage.are_accepted(index, trace.names, at)
    invariant lineage.has_meanings(index, trace.names, label, at)

    if at < wanted {
      revision = Revision { earlier: at, later: at + 1 }
      revived = revivals.ties_due(index, trace.names, revision, edit dormancy)
      trace.cross(index, revision, :forward, revived, edit dormancy)
      at += 1
    } else {
      trace.cross(index, Revision { earlier: at - 1, later: at }, :back, [], edit dormancy)
      at -= 1
    }
  }

  trace
}

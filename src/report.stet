// The wording of what the commands print.
import ./checklist { Year }
import ./column { Damaged }
import ./crossing { Change }
import ./index { Index }
import ./lineage
import ./links { NameId }
import ./span { Edition }
import ./trace { Doubt, Trace }
import ./walk

// `summary` is a line for standard error.
pub data Report { text: List<u8>, needs_curator: Bool = false, summary: Text? = none }

pub fn contents(index: Index) -> List<u8> fails Damaged {
  var out = List<u8>()
  for edition, year in index.years() {
    rows = Int(index.editions.row_count.get(edition))
    out.extend("edition {year}: {rows.with_noun("row", "rows")}\n")
  }

  out.extend("genus words: {index.genera.count()}\n")
  out.extend("species words: {Int(index.species.count()) - 1}\n")  // The first is the empty word.
  out.extend("authors: {index.authors.count()}\n")
  out.extend("names: {index.names.genus.size}\n")
  out.extend("links: {index.links.name.size}\n")
  out.extend("returns of a lapsed link: {index.earlier.link.size}\n")
  out.extend("jumps in row order: {index.jumps.after.size}\n")
  out
}

// Traces each of the names that a label may mean. They differ only in their authors.
pub fn resolution(index: Index, labels: [NameId], year: Year, wanted: Edition) -> Report
    fails Damaged {
  // The program never chooses between two authors.
  claim if succeeds and labels.size > 1 { result.needs_curator }

  // A report that isn't marked has exactly one name in it, which the edition accepts.
  claim if succeeds and not result.needs_curator {
    every label in labels {
      names = walk.follow(index, label, year, wanted).names
      names.size == 1 and lineage.are_accepted(index, names, wanted)
    }
  }

  // A trace's mark always reaches the report, and the report adds none but the one for authors.
  claim if succeeds and labels is [label] {
    result.needs_curator == not walk.follow(index, label, year, wanted).doubts.is_empty()
  }

  years = index.years()
  var out = List<u8>(), needs_curator = labels.size > 1
  for number, label in labels {
    traced = walk.follow(index, label, year, wanted)
    if number > 0 { out.push('\n') }
    out.extend(concat([full_name(index, label), ", on a label of {year}\n"]))
    write_steps(edit out, index, traced, years)
    write_names(edit out, index, traced, wanted, years[wanted])
    for doubt in traced.doubts { out.extend("CURATOR: {doubt_text(doubt, years, year)}\n") }
    if not traced.doubts.is_empty() { needs_curator = true }
  }

  if labels.size > 1 {
    out.extend("\nCURATOR: {labels.size} authors have used this name; choose one with --author\n")
  }

  Report { text: out, needs_curator }
}

fn write_steps(edit out: List<u8>, index: Index, traced: Trace, years: [Year]) fails Damaged {
  for step in traced.steps {
    // A tie is dated by the edition in which a curator can find its name.
    dated = if step.change is :tied(_, last_listed) { last_listed } else { step.edition }
    out.extend(concat([
      "  {years[dated]}  ",
      full_name(index, step.name),
      " {change_text(step.change)}",
    ]))
    if step.change != :accepted {
      for number, name in step.names {
        out.extend(if number == 0 { " " } else { "; " })
        out.extend(full_name(index, name))
      }
    }

    out.push('\n')
  }
}

// Writes each name that fits, with the groups that it belongs to.
fn write_names(edit out: List<u8>, index: Index, traced: Trace, edition: Edition, year: Year)
    fails Damaged {
  out.extend("In the {year} edition:\n")
  if traced.names.is_empty() { out.extend("  no name\n") }
  for name in traced.names {
    out.extend(concat(["  ", full_name(index, name)]))
    groups = lineage.parents(index, name, edition)
    for number, group in groups {
      out.extend(if number == 0 { "  [" } else { " > " })
      index.name(group).write_words(edit out)
    }

    out.extend(if groups.is_empty() { "\n" } else { "]\n" })
  }
}

pub fn full_name(index: Index, id: NameId) -> List<u8> fails Damaged {
  var text = List<u8>()
  index.name(id).write(edit text, ' ')
  text
}

table change_text(change: Change) -> Str {
  :accepted       => "is accepted"
  :synonym        => "is a synonym of"
  :renamed        => "is renamed"
  :merged         => "is merged into"
  :split          => "is split into"
  :dropped        => "is dropped"
  :renamed_from   => "was called"
  :split_from     => "was part of"
  :merged_from    => "was divided among"
  :not_yet_listed => "wasn't listed"
  :relisted       => "is listed as"
  :tied(_, _)     => "is tied to the name"
}

fn doubt_text(doubt: Doubt, years: [Year], label_year: Year) -> Text {
  match doubt {
    :label_unlisted => "the checklist didn't have this name in {label_year}"
    :split(edition) => "the species is split in the {years[edition]} edition"
    :merger(edition) =>
      "the species is a merger of several that the {years[edition]} edition keeps apart"
    :no_name(edition) => "the species has no name in the {years[edition]} edition"
  }
}

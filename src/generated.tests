// Editions of four names for tests to generate, and what each one's rows say. They're arbitrary,
// and needn't make sense as a history. Nothing here knows how a trace goes from one to the next.
import ./samples { history_file }

// Two of these differ only in their author.
pub const names: List<Text> = ["a", "a/Marsh", "b", "c"]

pub type Number = Int where 0 <= it < 4
pub type Entry = unlisted | accepted(partly: Number?) | synonym(Number, Number?)
pub type Checklist = [Entry; 4]

pub fn is_accepted(list: Checklist, name: Int) -> Bool { list[name] is :accepted(_) }

// Links to a name that isn't accepted are left out, as `pack` would refuse them.
pub fn leads_to(list: Checklist, name: Int, species: Int) -> Bool {
  is_accepted(list, species)
    and (name == species
      or list[name] is :synonym(one, other) and (one == species or other == species))
}

fn moves_part(list: Checklist, whole: Int, part: Int) -> Bool {
  whole != part and is_accepted(list, part) and list[whole] is :accepted(some(to)) and to == part
}

pub fn those(test: fn(Int) -> Bool) -> List<Int> { List.filled_by(names.size, n => n).filter(test) }

fn rows(list: Checklist) -> Text {
  var text = ""
  for n, name in names {
    if is_accepted(list, n) { text.add("{name};") }
    for m, other in names {
      if n != m and leads_to(list, n, m) { text.add("{name} synonym-of {other};") }
      if moves_part(list, n, m) { text.add("{name} partly {other};") }
    }
  }

  text
}

// The editions are those of 1900, 1901 and so on.
pub fn index_of(lists: [Checklist]) -> List<u8> { history_file(lists.map(rows), years_apart: 1) }

pub fn species_for(list: Checklist, name: Int) -> List<Int> { those(n => leads_to(list, name, n)) }

pub fn species_and_parts(list: Checklist, name: Int) -> List<Int> {
  var found = species_for(list, name)
  for _ in names {
    found = those(n => found.any(whole => whole == n or moves_part(list, whole, n)))
  }

  found
}

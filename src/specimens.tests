// Checks a trace against the truth. Five populations are sorted into species again and again, each
// edition records what changed, and a specimen from each population is labeled and traced.
import ./checklist { Year }
import ./crossing { Step }
import ./index { Index }
import ./links { NameId }
import ./samples { history_file, id_of, short_form }
import ./span { Edition }
import ./walk

const population_count = 5

// Population n is the one that the name `n` was first given to.
type Population = Int where 0 <= it < population_count

type Act =
  | join(Population, Population)  // The first is moved to the species of the second.
  | separate(Population)          // It becomes a species of its own.
  | prefer(Population)            // Its name becomes the accepted one for its species.

data Revision { acts: [Act?; 2], lists_old_synonyms: Bool }

// Each population's accepted name.
type Naming = List<Int>

fn apply(edit naming: Naming, act: Act) {
  match act {
    :join(moved, other) => if moved != other {
      apply(edit naming, :separate(moved))
      naming[moved] = naming[other]
    }
    :separate(moved) => {
      // The others need a new name if theirs goes with it.
      if List
            .filled_by(population_count, p => p)
            .first_where(p => p != moved and naming[p] == moved)
          is some(heir) {
        rename(edit naming, moved, heir)
      }

      naming[moved] = moved
    }
    :prefer(chosen) => rename(edit naming, copy naming[chosen], chosen)
  }
}

fn rename(edit naming: Naming, from: Int, to: Int) {
  for edit name in naming {
    if name == from { name = to }
  }
}

fn rows(before: Naming, now: Naming, lists_old_synonyms: Bool) -> Set<Text> {
  var found = Set<Text>()
  for population, name in now {
    found.add("{name}")
    was = before[population]
    if was != name {
      found.add("{was} {if now.has(was) { "partly" } else { "synonym-of" }} {name}")
    }

    if lists_old_synonyms and population != name { found.add("{population} synonym-of {name}") }
  }

  found
}

// A divided name that's accepted again is taken to have part of each species that had it, whether
// or not it truly does. Returns each such species with the name, and with each of the name's parts.
fn presumed_ties(earlier: Set<Text>, later: Set<Text>) -> List<(Int, Int)> {
  all = List.filled_by(population_count, p => p)
  all.filter(name => later.has("{name}")).flat_map(name => {
    sharers = all.filter(species => earlier.has("{name} synonym-of {species}"))
    var parts: List<Int> = if sharers.size > 1 { [name] } else { [] }
    for _ in all {
      parts = all.filter(p => parts.any(whole => whole == p or later.has("{whole} partly {p}")))
    }

    sharers.flat_map(species => parts.map(part => (species, part)))
  })
}

fn check_specimens(revisions: [Revision]) {
  var naming: Naming = [0, 0, 0, 3, 3], namings = List<Naming>(), editions = List<Set<Text>>()
  for revision in revisions {
    before = copy naming
    for act in revision.acts {
      if act is some(done) { apply(edit naming, done) }
    }

    editions.push(rows(before, naming, revision.lists_old_synonyms))
    namings.push(naming)
  }

  file = history_file(editions.map(its_rows => its_rows.keys().join(";")), years_apart: 1)
  packed = index.open(file)
  for population in 0..population_count {
    for from, labeled in namings {
      label = id_of(packed, "{labeled[population]}") else panic("an accepted name is listed")
      for to, truth in namings {
        traced = walk.follow(packed, label, Year(1900 + from), Edition(to))
        names = traced.names.map(name => short_form(packed, name))
        expect names.has("{truth[population]}")
        expect names.all(name => truth.any(accepted => name == "{accepted}"))
        if traced.doubts.is_empty() { expect names == ["{truth[population]}"] }
        if from == to { expect traced.doubts == [] }
        for step in traced.steps[1..] { check_step(packed, step, namings, editions) }
        for later in from + 1..=to {
          (before, now) = (namings[later - 1], namings[later])
          parts = Set.of(members(before, before[population]).map(member => now[member]))
          if parts.size > 1 {
            expect not traced.doubts.is_empty()
            expect traced.steps.any(step => {
              step.edition == later
                and step.change == :split
                and number_of(packed, step.name) == before[population]
                and Set.of(step.names.map(name => number_of(packed, name))).has_all(parts)
            })
          }
        }
      }
    }
  }
}

fn members(naming: Naming, species: Int) -> Set<Int> {
  Set.of(List.filled_by(population_count, p => p).filter(p => naming[p] == species))
}

fn number_of(index: Index, name: NameId) -> Int {
  short_form(index, name).to_int() else panic("every name is a number")
}

// A renaming keeps just the same populations, and a merger adds others to them or is presumed to.
fn check_step(index: Index, step: Step, namings: [Naming], editions: [Set<Text>]) {
  if step.change is not :renamed | :merged | :renamed_from | :split_from { return }
  left = if step.change is :renamed | :merged { Int(step.edition) - 1 } else { step.edition + 1 }
  (from, to) = (number_of(index, step.name), number_of(index, step.names[0]))
  (before, now) = (members(namings[left], from), members(namings[step.edition], to))
  is_presumed = if left < step.edition {
    presumed_ties(editions[left], editions[step.edition]).any(tie => tie.0 != from and tie.1 == to)
  } else {
    presumed_ties(editions[step.edition], editions[left]).any(tie => tie.0 == to and tie.1 != from)
  }

  expect step.names.size == 1 and now.has_all(before)
  expect (now == before and not is_presumed) == (step.change is :renamed | :renamed_from)
}

test "a specimen's true name is always among the answers, and is the answer if there's no mark" (
  revisions: [Revision; 6],
) {
  check_specimens(revisions)
}

test "two editions running each move a part of one species to the same other" {
  moves: List<Act?> = [none, :join(1, 3), :join(2, 3)]
  check_specimens(moves.map(act => Revision { acts: [act, none], lists_old_synonyms: false }))
}

test "a divided name comes back as the new name of just one of its species" {
  moves: List<Act?> = [:separate(1), :join(0, 1), :prefer(0)]
  check_specimens(moves.map(act => Revision { acts: [act, none], lists_old_synonyms: false }))
}

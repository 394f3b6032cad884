// Which species a name stays with while the editions leave it out.
//
// A name is dormant from when it last stood for one species alone until it's listed again, and
// meanwhile passes from each species to its heir. Names that never come back are ignored. Only the
// links of a species' forerunners are read.
must not panic

import ./column { Damaged }
import ./index { Index }
import ./lineage { Revision, only_one }
import ./links { NameId }
import ./span { Edition }
import ./tie { Tie }

// A species as one edition has it.
pub data Holder { species: NameId, edition: Edition }

data HeldName { name: NameId, last_listed: Edition }

// The dormant names of each holder that's been worked out so far. Without this, a trace would read
// back to the first edition from every edition on its way. `heirs` remembers each heir that took a
// search of all its holder's names, or the search would be repeated for every one of them.
pub type Dormancy { known: Map<Holder, List<HeldName>>, heirs: Map<Holder, NameId?> }

// Whether each name stood for one species alone, in the edition that's given for it.
spec fn were_undivided(index: Index, names: [HeldName]) -> Bool {
  every held in names { lineage.has_one_meaning(index, held.name, held.last_listed) }
}

pub spec fn Dormancy.is_true(self, index: Index) -> Bool {
  every _, names in @known { were_undivided(index, names) }
}

pub fn Dormancy.new() -> Dormancy { Dormancy { known: Map(), heirs: Map() } }

// Returns a tie for each name that's dormant with the holder.
pub fn Dormancy.ties_of(edit self, index: Index, holder: Holder) -> List<Tie> fails Damaged {
  proved require @is_true(index)
  claim if succeeds {
    @is_true(index) and every tie in result { tie.species == holder.species and tie.is_true(index) }
  }

  // A holder only waits for those of earlier editions, so this ends.
  var pending = List<Holder>()
  while not @known.has(holder) {
    next = pending.pop() else holder
    if @known.has(next) { continue }
    sources = @sources_of(index, next)
    if sources.all(source => @known.has(source)) {
      @known[next] = @inherited(index, next, sources)
    } else {
      pending.push(next)
      pending.extend(sources)
    }
  }

  @known[holder].map(held => {
    Tie { kind: :dormant, name: held.name, species: holder.species, last_listed: held.last_listed }
  })
}

// Returns the earlier holders of the names that this one is listed under. Once they're all known,
// they're all of the edition before.
fn Dormancy.sources_of(edit self, index: Index, holder: Holder) -> List<Holder> fails Damaged {
  if holder.edition == 0 { return [] }
  names = lineage.names_of(index, holder.species, holder.edition)
  Set.of(names.filter_map(name => @holder_of(index, name, holder.edition - 1))).into_list()
}

// Follows a name from its last listing up to this edition. It stops short at a holder whose heir
// can't be told yet.
fn Dormancy.holder_of(edit self, index: Index, name: NameId, edition: Edition) -> Holder?
    fails Damaged {
  listed = try index.last_listing(name, edition)
  [species] = lineage.accepted_for(index, name, listed) else return none
  var holder = Holder { species, edition: listed }
  while holder.edition < edition {
    next: Edition = holder.edition + 1
    if not @known.has(holder) and not index.lists(holder.species, next) { break }
    holder = Holder { species: try @heir_of(index, holder, next), edition: next }
  }

  holder
}

// Returns the species that gets the holder's dormant names in the next edition: the one that its
// own name stands for, or if that's left out, the one that all its other names lead to.
fn Dormancy.heir_of(edit self, index: Index, holder: Holder, next: Edition) -> NameId?
    fails Damaged {
  proved require @known.has(holder) or index.lists(holder.species, next) returns true

  if index.lists(holder.species, next) {
    return only_one(lineage.accepted_for(index, holder.species, next))
  }

  if @heirs.get(holder) is some(heir) { return heir }

  // Dormant names count here too, or the heir would depend on whether a synonym was repeated.
  names = lineage.names_given(index, holder.species, holder.edition)
    + @known[holder].map(held => held.name)
  found = names.flat_map(name => lineage.accepted_for(index, name, next))
  heir = only_one(lineage.with_parts(index, Set.of(found), next).into_list())
  @heirs[holder] = heir
  heir
}

// Returns the names that the sources pass on to this holder, and that its edition leaves out.
fn Dormancy.inherited(edit self, index: Index, holder: Holder, sources: [Holder]) -> List<HeldName>
    fails Damaged {
  proved require every source in sources { @known.has(source) }
  claim if succeeds and @is_true(index) { were_undivided(index, result) }

  var names = List<HeldName>()
  for source in sources {
    // Of all the parts of a split, only the heir reads the source's names.
    is_heir =
      source.species == holder.species or @heir_of(index, source, holder.edition) == holder.species
    if not is_heir { continue }
    revision = Revision { earlier: source.edition, later: holder.edition }
    left_out = lineage.names_left_out(index, source.species, revision)
    held = left_out.map(name => HeldName { name, last_listed: source.edition }) + @known[source]
    names.append(held.filter(each => is_in_gap(index, each.name, holder.edition)))
  }

  names
}

// Whether the edition leaves the name out, and a later one lists it.
fn is_in_gap(index: Index, name: NameId, edition: Edition) -> Bool fails Damaged {
  not index.lists(name, edition)
    and index.last_listing(name, index.newest) is some(last)
    and last > edition
}

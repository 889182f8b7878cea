// Works out what an import would add and skip, given the part of the glossary that it names.
import json { Json }
import sql { Row }
import ./entries { Entries, Entry, Fault, Name, Reference, Side }
import ./links { Link, Relation }
import ./senses { Wording }

pub data Stored is Row { id: Int, wording: Wording, is_retired: Bool }

// The sense at one end of a link. An import adds each wording once, so that's enough to know a new
// sense by.
pub type End = stored(Int) | new(Wording)

pub data Origin is Json { row: Int, side: Side }
pub data NewLink { row: Int, from: End, relation: Relation, to: End }

pub type Reason = duplicate | rejected
pub data Skip is Json { row: Int, reason: Reason }

// Each part is in the sheet's order.
pub data Plan {
  senses: Map<Wording, Origin> = Map(),
  links: List<NewLink> = [],
  skipped: List<Skip> = [],
  faults: List<Fault> = [],
}

// `stored` has each sense that the entries could name or mean, once, and `existing` every link
// between those, apart from a rejected one whose words have changed since.
pub fn make(given: Entries, stored: [Stored], existing: [Link]) -> Plan {
  // Each link says what its row does, between the two different senses that the row names.
  claim every link in result.links {
    link.from != link.to and any entry in given.valid { link.is_asked_by(entry, stored) }
  }

  // No row is lost.
  claim result.links.size + result.skipped.size + result.faults.size
    == given.valid.size + given.faults.size

  var plan = Plan { faults: given.faults }, lookup = Lookup(stored), said = Said(existing)
  for entry in given.valid {
    invariant lookup.is_index_of(stored)

    link = lookup.link_for(entry) catch fault {
      plan.faults.push(fault)
      continue
    }

    match said.judge(link) {
      :add => {
        said.add_live(link.from, link.relation, link.to)
        plan.add(link, edit lookup)
      }
      :skip(reason) => plan.skipped.push(Skip { row: link.row, reason })
      :conflict(relation) => plan.faults.push(Fault {
        row: link.row,
        error: "a link or an earlier row already has these senses as {relation.name}: correct the relation, or have that link rejected or withdrawn",
      })
    }
  }

  plan.faults.sort_by(fault => fault.row)
  plan
}

spec fn NewLink.is_asked_by(self, entry: Entry, stored: [Stored]) -> Bool {
  @row == entry.row
    and @relation == entry.relation
    and @from.is_named_by(entry.from, stored)
    and @to.is_named_by(entry.to, stored)
}

// Spelling is never enough. Without an id, all of the wording has to be the same, and no other
// sense may have it. With one, the definition isn't that of another meaning of the same word.
spec fn End.is_named_by(self, name: Name, stored: [Stored]) -> Bool {
  match name {
    :by_id(reference) => self == :stored(reference.id) and any sense in stored {
      sense.id == reference.id and not sense.is_retired and every other in stored {
        if not other.is_retired
            and other.wording.language == sense.wording.language
            and other.wording.term_key == sense.wording.term_key
            and other.wording.definition == reference.definition {
          sense.wording.definition == reference.definition
        }
      }
    }
    :by_wording(wording) => (self == :new(wording)
        or any sense in stored { sense.has(wording) and self == :stored(sense.id) })
      and every sense in stored {
        if sense.has(wording) { self == :stored(sense.id) }
      }
  }
}

spec fn Stored.has(self, wording: Wording) -> Bool { @wording == wording and not @is_retired }

// Adds a link and its new senses, which later rows can then see in `lookup`. A row that's skipped
// has a link already, so it has no sense to add.
fn Plan.add(edit self, take link: NewLink, edit lookup: Lookup) {
  claim @links == old @links + [old link] and @skipped == old @skipped and @faults == old @faults
  claim every stored: [Stored] {
    if (old lookup).is_index_of(stored) { lookup.is_index_of(stored) }
  }

  for side in Side.all {
    :new(wording) = link.end(side) else continue
    _ = @senses.get_or_insert(wording, Origin { row: link.row, side })
    lookup.add_meaning(wording)
  }

  @links.push(link)
}

fn NewLink.end(self, side: Side) -> read End {
  match side {
    :from => @from
    :to => @to
  }
}

// ## Senses

// A definition that a lookup of a term finds.
data Meaning { language: Text, term_key: Text, definition: Text }

fn Meaning.of(wording: Wording) -> Meaning {
  Meaning { language: wording.language, term_key: wording.term_key, definition: wording.definition }
}

// Finds the senses that rows name. It leaves out the retired ones. Only `meanings` has those that
// earlier rows added.
type Lookup {
  by_id: Map<Int, Wording>,
  by_wording: Map<Wording, List<Int>>,
  meanings: Set<Meaning>,
}

spec fn Lookup.is_index_of(self, stored: [Stored]) -> Bool {
  (every id, wording in @by_id {
    any sense in stored { sense.id == id and sense.has(wording) }
  })
    and (every wording, ids in @by_wording {
      every id in ids {
        any sense in stored { sense.id == id and sense.has(wording) }
      }
    })
    and every sense in stored {
      sense.is_retired
        or (@by_wording.get(sense.wording) is some(ids)
          and ids.has(sense.id)
          and @meanings.has(Meaning.of(sense.wording)))
    }
}

fn Lookup.new(stored: [Stored]) -> Lookup {
  claim result.is_index_of(stored)

  var lookup = Lookup { by_id: Map(), by_wording: Map(), meanings: Set() }
  for at, sense in stored {
    invariant lookup.is_index_of(stored[..at])

    if sense.is_retired { continue }
    lookup.by_id[sense.id] = sense.wording
    lookup.by_wording.get_or_insert(sense.wording, []).push(sense.id)
    lookup.add_meaning(sense.wording)
  }

  lookup
}

fn Lookup.add_meaning(edit self, wording: Wording) { _ = @meanings.add(Meaning.of(wording)) }

fn Lookup.link_for(self, entry: Entry) -> NewLink {
  claim every stored: [Stored] {
    if succeeds and @is_index_of(stored) {
      result.from != result.to and result.is_asked_by(entry, stored)
    }
  }

  from = @find(entry.from, entry.row, :from)
  to = @find(entry.to, entry.row, :to)
  if from == to {
    fail Fault { row: entry.row, error: "both sides are the same sense, so change one of them" }
  }

  NewLink { row: entry.row, from, relation: entry.relation, to }
}

fn Lookup.find(self, name: Name, row: Int, side: Side) -> End {
  claim every stored: [Stored] {
    if succeeds and @is_index_of(stored) { result.is_named_by(name, stored) }
  }

  match name {
    :by_id(reference) => {
      id = reference.id
      wording = @by_id.get(id) else fail Fault {
        row,
        error: "{side.name}_id must be a sense that exists and isn't retired",
      }

      if reference.language is some(language) and language != wording.language {
        fail Fault { row, error: "{side.name}_language must be that of sense {id}, or empty" }
      }

      if reference.term_key is some(key) and key != wording.term_key {
        fail Fault { row, error: "{side.name}_term must be that of sense {id}, or empty" }
      }

      if reference.definition is some(definition)
          and definition != wording.definition
          and @meanings.has(Meaning { ..Meaning.of(wording), definition }) {
        fail Fault {
          row,
          error: "{side.name}_definition is that of another meaning of sense {id}'s term, so correct it or {side.name}_id",
        }
      }

      :stored(id)
    }
    :by_wording(wording) => {
      ids = @by_wording.get(wording) else return :new(wording)
      if ids.size > 1 {
        fail Fault {
          row,
          error: "{side.name}_id must say which sense is meant, since several are worded like that, such as {ids[0]} and {ids[1]}",
        }
      }

      :stored(ids[0])
    }
  }
}

// ## Links

// What links have said of each pair, from both of its ends.
type Said { live: Map<(End, End), Relation> = Map(), rejected: Set<(End, Relation, End)> = Set() }

fn Said.new(existing: [Link]) -> Said {
  var said = Said {}
  for link in existing {
    (from, to) = (End.stored(link.from_id), End.stored(link.to_id))
    match link.status {
      :pending | :approved => said.add_live(from, link.relation, to)
      :rejected =>
        said.rejected.extend([(from, link.relation, to), (to, link.relation.reversed(), from)])
      :withdrawn => {}
    }
  }

  said
}

fn Said.add_live(edit self, from: End, relation: Relation, to: End) {
  @live[(from, to)] = relation
  @live[(to, from)] = relation.reversed()
}

type Judgment = add | skip(Reason) | conflict(Relation)

fn Said.judge(self, link: NewLink) -> Judgment {
  if @live.get((link.from, link.to)) is some(relation) {
    return if relation == link.relation { :skip(:duplicate) } else { :conflict(relation) }
  }

  if @rejected.has((link.from, link.relation, link.to)) { :skip(:rejected) } else { :add }
}

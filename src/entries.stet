// What each row of a sheet asks for, as far as that can be told without the glossary.
import json { Json }
import ./links { Relation }
import ./senses { Definition, Language, NewSense, Register, Term, Wording }
import ./sheet { Cells }
import ./text

pub type Side = from | to
pub Side is Json

// How a side of a row names its sense.
pub type Name = by_id(Reference) | by_wording(Wording)

// The language, the key and the definition, if they're given, are only there to catch a wrong id.
pub data Reference { id: Int, language: Text?, term_key: Text?, definition: Text? }

pub data Entry { row: Int, from: Name, relation: Relation, to: Name }

pub data Fault is Json { row: Int, error: Text }

// Each row is in one of these lists, which are in the sheet's order.
pub data Entries { valid: List<Entry> = [], faults: List<Fault> = [] }

pub fn read(upload: Str) -> Entries {
  var entries = Entries {}
  for row in sheet.read(upload) {
    entries.valid.push(entry_of(row)) catch fault { entries.faults.push(fault) }
  }

  entries
}

fn entry_of(row: sheet.Row) -> Entry {
  Entry {
    row: row.number,
    from: name_of(row.from, row.number, :from),
    relation: Relation.from_name(row.relation)
      else fail Fault { row: row.number, error: "relation must be equal, broader or narrower" },
    to: name_of(row.to, row.number, :to),
  }
}

type BadCell = id | language | term | definition | register

table requirement(cell: BadCell) -> Str {
  :id         => "must be a sense's id, or empty"
  :language   => "must be a tag such as en or pt-BR"
  :term       => "must be one line of 1 to 200 characters"
  :definition => "must be one line of 1 to 1000 characters"
  :register   => "must be everyday or clinical"
}

fn name_of(cells: Cells, row: Int, side: Side) -> Name {
  (if cells.id.is_empty() {
    Name.by_wording(wording_of(cells))
  } else {
    Name.by_id(reference_of(cells))
  }) catch cell {
    fail Fault { row, error: "{side.name}_{cell.name} {requirement(cell)}" }
  }
}

fn wording_of(cells: Cells) -> Wording {
  NewSense {
    language: language_of(cells),
    term: term_of(cells),
    definition: Definition.of(cells.definition) else fail BadCell.definition,
    register: Register.from_name(cells.register) else fail BadCell.register,
  }.wording()
}

fn reference_of(cells: Cells) -> Reference {
  Reference {
    id: cells.id.to_int() else fail BadCell.id,
    language: if cells.language.is_empty() { none } else { language_of(cells).lower_ascii() },
    term_key: if cells.term.is_empty() { none } else { text.lookup_key(term_of(cells)) },
    // No sense has a NUL, and the database can't be asked for one.
    definition: if cells.definition.is_empty() or cells.definition.has(0) {
      none
    } else {
      cells.definition
    },
  }
}

fn language_of(cells: Cells) -> Language { Language.of(cells.language) else fail BadCell.language }
fn term_of(cells: Cells) -> Term { Term.of(cells.term) else fail BadCell.term }

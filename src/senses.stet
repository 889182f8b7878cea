// A sense is one meaning of one term in one language. A term with two meanings is entered twice.
import error
import json { Json }
import sql { Row }
import unicode
import server/db { Page, Tx }
import server/http { Created }
import server/owned
import server/row
import server/row_ids { Id }
import server/verbs { Verbs }
import ./access { Contributor, Reader, Senses }
import ./text

pub fn add_routes(edit router: http.Router<Text>) {
  router.change("POST /senses", add_sense)
  router.read("GET /senses", list_senses)
  router.read("GET /senses/:id", show_sense)
  router.change("POST /senses/:id/retire", retire_sense)
}

// Tags are stored in lower case, so that "pt-BR" and "pt-br" are one language.
pub type Language = Text where text.is_language_tag(it), "must be a tag such as en or pt-BR"

pub type Term = Text where text.is_line(it, 200), "must be one line of 1 to 200 characters"
pub type Definition = Text where text.is_line(it, 1000), "must be one line of 1 to 1000 characters"

pub type Register = everyday | clinical
pub Register is Json
pub Register is Row

pub data Sense is Json, Row {
  id: Id<Senses>,
  language: Text,
  term: Text,
  definition: Text,
  register: Register,
  author_id: Int,
  is_retired: Bool,
}

pub data NewSense is Json {
  language: Language,
  term: Term,
  definition: Definition,
  register: Register,
}

// What a sense says, as it's stored. Different senses may have the same wording.
pub data Wording is Row {
  language: Text,
  term: Text,
  term_key: Text,
  definition: Text,
  register: Register,
}

pub fn NewSense.wording(self) -> Wording {
  Wording {
    language: @language.lower_ascii(),
    term: unicode.trim(@term),
    term_key: text.lookup_key(@term),
    definition: unicode.trim(@definition),
    register: @register,
  }
}

// This always makes a new sense, however many are spelled the same.
fn add_sense(author: Contributor, edit tx: Tx, new: NewSense) -> Created<Sense> {
  wording = new.wording()
  Created(row.required(tx.execute_one<Sense>("""
    insert into {access.senses_to_write(author)}
      (language, term, term_key, definition, register, author_id)
    values (
      {wording.language}, {wording.term}, {wording.term_key}, {wording.definition},
      {wording.register}, {access.account_id(author.caller)})
    returning *
    """)))
}

// The database refuses this while the sense has a live link.
fn retire_sense(caller: Contributor, edit tx: Tx, id: Int) -> Sense {
  rows = access.senses_to_write(caller)
  sense = find_to_change(edit tx, caller, id, :retire)
  retired = Sense { ..copy sense, is_retired: true }
  tx.save(rows, sense, retired)
  retired
}

fn show_sense(reader: Reader, id: Int) -> Sense {
  error.found(db.find<Sense>(access.senses(reader), id))
}

pub fn find(edit tx: Tx, among: sql.Rows<Senses>, id: Int) -> Sense {
  error.found(tx.find<Sense>(among, id))
}

pub type Change = correct | retire

// Fails unless the caller is the sense's author or a reviewer.
pub fn find_to_change(edit tx: Tx, caller: Contributor, id: Int, change: Change) -> Sense {
  sense = find(edit tx, access.senses(caller.caller), id)
  if sense.author_id != access.account_id(caller.caller) and not access.is_reviewer(caller) {
    fail error.forbidden("only its author or a reviewer may {change} a sense", code: "not_author")
  }

  sense
}

// Some senses, by their ids.
pub type Loaded { by_id: Map<Int, Sense> }
  claim every id, sense in @by_id { sense.id.value == id }

// The query for a Loaded. `among` is the senses as they are now, or as they were worded earlier.
pub fn with_ids<T: sql.Named>(among: sql.Rows<T>, ids: [Int]) -> sql.Statement<Sense> {
  "select * from {among} where id = any({ids})"
}

pub fn Loaded.new(take senses: List<Sense>) -> Loaded {
  var by_id = Map<Int, Sense>()
  for sense in take senses {
    id = sense.id.value
    by_id[id] = sense
  }

  Loaded { by_id }
}

pub fn Loaded.get(self, id: Int) -> read Sense {
  @by_id.get(id) else panic("a sense is never deleted")
}

pub data Search is http.Query { language: Language? = none, term: Term? = none }

fn list_senses(reader: Reader, search: Search, paging: owned.Wanted<100>) -> Page<Sense> {
  db.page<Sense>(matching(reader, search), "id", paging.page())
}

pub fn matching(reader: Reader, search: Search) -> sql.Rows<Senses> {
  var rows = access.senses(reader).where("not is_retired")
  if search.language is some(tag) { rows = rows.where("language = {tag.lower_ascii()}") }
  if search.term is some(term) { rows = rows.where("term_key = {text.lookup_key(term)}") }
  rows
}

// Corrects a typo in a sense's term or definition. Each correction is stored with the words that it
// replaced, so this module can also say what has changed since a link was proposed or rejected, and
// how a sense was worded earlier.
import error
import json { Json }
import sql
import unicode
import server/db { Tx }
import server/http
import server/row
import server/verbs { Verbs }
import ./access { Contributor, Reader }
import ./senses { Definition, Sense, Term }
import ./text

pub fn add_routes(edit router: http.Router<Text>) {
  router.change("POST /senses/:id/correct", correct_sense)
}

// ## Correcting a sense

data NewWords { term: Term? = none, definition: Definition? = none }
NewWords is Json { null_is_none = false }

fn correct_sense(caller: Contributor, edit tx: Tx, id: Int, body: http.Later<NewWords>) -> Sense {
  // Only the sense that's named is corrected, by its author or a reviewer, and not once it's
  // retired.
  claim before save(_, _, saved, _) {
    any senses.find(_, _, found_id) returned found {
      found_id == id
        and saved == found
        and not found.is_retired
        and (caller.caller.id.to_int() == found.author_id
          or caller.caller.role >= Int(access.Role.reviewer))
    }
  }

  // The reply differs from that sense only in its words.
  claim if succeeds {
    any senses.find(_, _, found_id) returned found {
      found_id == id
        and result == Sense { ..found, term: result.term, definition: result.definition }
    }
  }

  claim never uses db.Db.write except [save]

  sense = senses.find_to_change(edit tx, caller, id, :correct)
  words = body.read()
  if words.term is none and words.definition is none {
    fail error.bad_request("send a term, a definition or both", code: "no_correction")
  }

  if sense.is_retired {
    fail error.conflict("a retired sense can't be corrected", code: "retired")
  }

  corrected = words.applied_to(sense)
  if corrected != sense { save(edit tx, caller, sense, corrected) }
  corrected
}

fn NewWords.applied_to(self, sense: Sense) -> Sense {
  claim if @term is none { result.term == sense.term }
  claim if @definition is none { result.definition == sense.definition }
  claim result == Sense { ..sense, term: result.term, definition: result.definition }

  var corrected = copy sense
  if @term is some(term) { corrected.term = unicode.trim(term) }
  if @definition is some(definition) { corrected.definition = unicode.trim(definition) }
  corrected
}

// The database refuses this while the sense has an approved link, even one that's approved
// meanwhile.
fn save(edit tx: Tx, caller: Contributor, sense: Sense, corrected: Sense) {
  // A sequence wouldn't do for the number, since its order isn't that of the commits.
  number = latest(edit tx, caller.caller) + 1
  tx.execute("""
    insert into {access.corrections_to_write(caller)}
      (number, sense_id, old_term, old_definition, author_id)
    values (
      {number}, {sense.id}, {sense.term}, {sense.definition}, {access.account_id(caller.caller)})
    """)

  var changes: sql.Assign<access.Senses, sql.Everyone> = "definition = {corrected.definition}"
  if corrected.term != sense.term {
    changes.add("term = {corrected.term}, term_key = {text.lookup_key(corrected.term)}")
  }

  tx.must_change("update {access.senses_to_write(caller)} set {changes} where id = {sense.id}")
}

// ## What has changed since
// A correction's number is its place in time. A link stores the `latest` number in `proposed_after`
// when it's proposed, and in `rejected_after` when it's rejected.

// The number of the last correction that this transaction sees, or 0 if there's none.
pub fn latest(edit tx: Tx, reader: Reader) -> Int {
  row.required(tx.one<Int>("select coalesce(max(number), 0) from {access.corrections(reader)}"))
}

// A stored correction, and a link whose words it changed. An old correction has no author, and may
// have been anyone's.
pub data Correction is sql.Row { number: Int, author_id: Int?, link_id: Int, import_id: Int? }

// Pairs each link with each correction that has changed one of its senses since it was proposed.
// Each end has its own join, since Postgres can't hash one whose condition has an `or`.
pub fn since_proposals(reader: Reader) -> sql.Rows<Correction> {
  """
    select link.id as link_id, link.import_id, correction.number, correction.author_id
    from {access.links(reader)} join {access.corrections(reader)}
      on correction.sense_id = link.from_id and correction.number > link.proposed_after
    union all
    select link.id, link.import_id, correction.number, correction.author_id
    from {access.links(reader)} join {access.corrections(reader)}
      on correction.sense_id = link.to_id and correction.number > link.proposed_after
    """
}

pub fn since_proposal(edit tx: Tx, reader: Reader, link_id: Int) -> List<Correction> {
  tx.all<Correction>("select * from {since_proposals(reader)} where link_id = {link_id}")
}

// Leaves out each rejected link with a sense that has been corrected since, because the rejection
// says nothing about the new words.
pub fn without_lapsed_rejections(reader: Reader) -> sql.Rows<access.Links> {
  access.links(reader).where("""
    status <> 'rejected' or not exists (
      select 1 from {access.corrections(reader)}
      where correction.sense_id in (link.from_id, link.to_id)
        and correction.number > link.rejected_after)
    """)
}

// The senses, worded as they were while `number` was the latest correction.
pub fn senses_as_of(reader: Reader, number: Int) -> sql.Rows<Sense> {
  """
    select id, language, register, author_id, is_retired,
      coalesce(old_term, term) as term, coalesce(old_definition, definition) as definition
    from {access.senses(reader)} left join lateral (
      select old_term, old_definition from {access.corrections(reader)}
      where correction.sense_id = sense.id and correction.number > {number}
      order by correction.number limit 1) as replaced on true
    """
}

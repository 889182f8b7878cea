// A link says how the meanings of two senses compare. It's the only thing that joins them.
import error
import format { Flat }
import json { Json }
import sql { Row }
import server/db { Page, Tx }
import server/http { Created }
import server/owned
import server/verbs { Verbs }
import ./access { Contributor, Reader }
import ./corrections
import ./senses { Sense }

pub fn add_routes(edit router: http.Router<Text>) {
  router.change("POST /links", propose_link)
  router.read("GET /links", list_links)
  router.read("GET /links/:id", show_link)
}

// What a link's `to` sense is, compared with its `from` sense. So a link from "migraine" to
// "headache" is `broader`.
pub type Relation = equal | broader | narrower
pub Relation is Json
pub Relation is Row

// The same fact, said from the link's other end.
pub fn Relation.reversed(self) -> Relation {
  match self {
    :equal => :equal
    :broader => :narrower
    :narrower => :broader
  }
}

pub type Status = pending | approved | rejected | withdrawn
pub Status is Json
pub Status is Row

pub data Link is Json, Row {
  id: Int,
  from_id: Int,
  to_id: Int,
  relation: Relation,
  status: Status,
  author_id: Int,
  approved_by: Int? = none,
  rejected_by: Int? = none,
}

// A link as it's shown outside a route. `corrections` counts those that have changed either of its
// senses since it was proposed.
pub data Counted is Json, Row { link: Flat<Link>, corrections: Int }

// R is a Counted, or a record that has one and some more of the link's columns.
pub fn counted<R: Row + record of Row>(reader: Reader) -> sql.Rows<R> {
  """
    select link.*, (
      select count(*) from {corrections.since_proposals(reader)} where link_id = link.id
    ) as corrections
    from {access.links(reader)}
    """
}

data NewLink is Json { from_id: Int, to_id: Int, relation: Relation }

fn propose_link(author: Contributor, edit tx: Tx, new: NewLink) -> Created<Counted> {
  if new.from_id == new.to_id {
    fail error.bad_request("a sense can't be linked to itself", code: "same_sense")
  }

  for id in [new.from_id, new.to_id] {
    _ = tx.find<Sense>(access.senses(author.caller), id) else fail error.not_found("no such sense")
  }

  proposed_after = corrections.latest(edit tx, author.caller)
  link = tx.execute_one<Link>("""
    insert into {access.links_to_write(author)} (from_id, to_id, relation, author_id, proposed_after)
    values (
      {new.from_id}, {new.to_id}, {new.relation}, {access.account_id(author.caller)},
      {proposed_after})
    on conflict do nothing returning *
    """)
    else fail error.conflict("those senses already have a link", code: "already_linked")
  Created(Counted { link: Flat(link), corrections: 0 })
}

fn show_link(reader: Reader, id: Int) -> Counted {
  error.found(db.find<Counted>(counted<Counted>(reader), id))
}

data Filter is http.Query { status: Status? = none, sense_id: Int? = none }

fn list_links(reader: Reader, filter: Filter, paging: owned.Wanted<100>) -> Page<Counted> {
  var rows = counted<Counted>(reader)
  if filter.status is some(status) { rows = rows.where("status = {status}") }
  if filter.sense_id is some(id) { rows = rows.where("from_id = {id} or to_id = {id}") }
  db.page<Counted>(rows, "id", paging.page())
}

// Stores what an import's plan adds.
import sql { Row }
import server/db { Tx }
import server/row
import ../access { Contributor }
import ../corrections
import ../links { Relation }
import ../plan { End, Plan }
import ../senses { Wording }

data SenseRow is Row { id: Int, wording: Wording, author_id: Int }

data LinkRow is Row {
  from_id: Int,
  to_id: Int,
  relation: Relation,
  author_id: Int,
  import_id: Int,
  import_row: Int,
  proposed_after: Int,
}

// Returns the import's id.
pub fn save(edit tx: Tx, author: Contributor, planned: Plan) -> Int {
  author_id = access.account_id(author.caller)
  import_id = row.required(
    tx.execute_one<Int>(
      "insert into {access.imports_to_write(author)} (author_id) values ({author_id}) returning id"
    )
  )

  // The ids are taken first, since a bulk insert doesn't say which row got which.
  ids = tx.execute_all<Int>("""
    select nextval('sense_id_seq') as id from generate_series(1, {planned.senses.size}::int)
    order by id
    """)

  var new_ids = Map<Wording, Int>(), new_senses = List<SenseRow>()
  for wording, _ in planned.senses {
    id = ids[new_senses.size]
    new_ids[wording] = id
    new_senses.push(SenseRow { id, wording, author_id })
  }

  proposed_after = corrections.latest(edit tx, author.caller)
  _ = tx.insert_all(access.senses_to_write(author), new_senses)
  _ = tx.insert_all(
    access.links_to_write(author),
    planned.links.map(link => LinkRow {
      from_id: id_of(link.from, new_ids),
      to_id: id_of(link.to, new_ids),
      relation: link.relation,
      author_id,
      import_id,
      import_row: link.row,
      proposed_after,
    }),
  )

  import_id
}

fn id_of(end: End, new_ids: Map<Wording, Int>) -> Int {
  match end {
    :stored(id) => id
    :new(wording) => new_ids.get(wording) else panic("a plan adds its links' new senses")
  }
}

// Lists the imports, and the links that each added, for a reviewer to read through.
import error
import format { Flat }
import json { Json }
import sql { Row }
import server/db { Page, Tx }
import server/http
import server/owned
import server/verbs { Verbs }
import ./access { Reader }
import ./corrections
import ./links { Counted, Status }
import ./senses { Sense }

pub fn add_routes(edit router: http.Router<Text>) {
  router.read("GET /imports", list_imports)
  router.query("GET /imports/:id/links", list_links)
}

// `corrections` counts those made to the senses of its links since it was uploaded.
pub data Import is Row { id: Int, author_id: Int, corrections: Int }

fn all_imports(reader: Reader) -> sql.Rows<Import> {
  """
    select id, author_id, (
      select count(distinct number) from {corrections.since_proposals(reader)}
      where import_id = import.id) as corrections
    from {access.imports(reader)}
    """
}

pub fn find(edit tx: Tx, reader: Reader, id: Int) -> Import {
  error.found(tx.find<Import>(all_imports(reader), id))
}

data Listed is Json, Row { id: Int, author_id: Int, pending: Int, corrections: Int }

fn list_imports(reader: Reader, paging: owned.Wanted<100>) -> Page<Listed> {
  rows: sql.Rows<Listed> = """
    select id, author_id, corrections, (
      select count(*) from {access.links(reader)}
      where link.import_id = import.id and link.status = 'pending') as pending
    from {all_imports(reader)}
    """

  db.page<Listed>(rows, "id", paging.page())
}

data Filter is http.Query { status: Status? = none }

// One of an import's links, as it's read and then as it's sent.
data InRow is Row { counted: Counted, import_id: Int?, import_row: Int? }
data WithSenses is Json { counted: Flat<Counted>, row: Int, from: Sense, to: Sense }

fn list_links(
  reader: Reader,
  edit tx: Tx,
  id: Int,
  filter: Filter,
  paging: owned.Wanted<100>,
) -> Page<WithSenses> {
  _ = find(edit tx, reader, id)
  var rows = links.counted<InRow>(reader).where("import_id = {id}")
  if filter.status is some(status) { rows = rows.where("status = {status}") }
  page = tx.page<InRow>(rows, "import_row", paging.page())

  listed = page.items.map(one => one.counted.link.value)
  ids = listed.flat_map(link => [link.from_id, link.to_id])
  ends = senses.Loaded(tx.all<Sense>(senses.with_ids(access.senses(reader), ids)))
  items = page.items.map(one => {
    link = one.counted.link.value
    WithSenses {
      counted: Flat(one.counted),
      row: one.import_row else panic("the database gives each imported link a row"),
      from: ends.get(link.from_id),
      to: ends.get(link.to_id),
    }
  })

  Page { items, next: page.next }
}

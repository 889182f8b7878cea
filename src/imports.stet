// Lists the imports, and the links that each added, for a reviewer to read through.
import error
import format { Flat }
import json { Json }
import sql { Row }
import server/db { Page, Tx }
import server/http
import server/owned
import server/verbs { Verbs }
import ./access { Reader }
import ./corrections
import ./links { Link, Status }
import ./senses { Sense }

pub fn add_routes(edit router: http.Router<Text>) {
  router.read("GET /imports", list_imports)
  router.query("GET /imports/:id/links", list_links)
}

// `corrections` counts those made to the senses of its links since it was uploaded.
pub data Import is Row { id: Int, author_id: Int, corrections: Int }

fn with_corrections(reader: Reader) -> sql.Rows<Import> {
  """
    select id, author_id, (
      select count(distinct number) from {corrections.rewordings(reader)}
      where import_id = import.id) as corrections
    from {access.imports(reader)}
    """
}

pub fn find(edit tx: Tx, reader: Reader, id: Int) -> Import {
  error.found(tx.find<Import>(with_corrections(reader), id))
}

data Listed is Json, Row { id: Int, author_id: Int, pending: Int, corrections: Int }

fn list_imports(reader: Reader, paging: owned.Wanted<100>) -> Page<Listed> {
  rows: sql.Rows<Listed> = """
    select id, author_id, corrections, (
      select count(*) from {access.links(reader)}
      where link.import_id = import.id and link.status = 'pending') as pending
    from {with_corrections(reader)}
    """

  db.page<Listed>(rows, "id", paging.page())
}

data Filter is http.Query { status: Status? = none }
data Imported is Row { link: Link, corrections: Int, import_row: Int }
data Shown is Json { link: Flat<Link>, corrections: Int, row: Int, from: Sense, to: Sense }

fn list_links(
  reader: Reader,
  edit tx: Tx,
  id: Int,
  filter: Filter,
  paging: owned.Wanted<100>,
) -> Page<Shown> {
  _ = find(edit tx, reader, id)
  var rows: sql.Rows<Imported> = "select * from {links.with_corrections(reader)} where import_id = {id} and import_row is not null"
  if filter.status is some(status) { rows = rows.where("status = {status}") }
  page = tx.page<Imported>(rows, "import_row", paging.page())

  ends =
    senses.load(edit tx, reader, page.items.flat_map(one => [one.link.from_id, one.link.to_id]))
  items = page.items.map(one => Shown {
    link: Flat(one.link),
    corrections: one.corrections,
    row: one.import_row,
    from: ends.get(one.link.from_id),
    to: ends.get(one.link.to_id),
  })

  Page { items, next: page.next }
}

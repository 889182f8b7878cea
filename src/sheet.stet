// Reads an uploaded spreadsheet as rows of trimmed cells, without asking what they mean.
import csv
import error
import unicode

// One side of a row. A cell is empty if the sheet lacks its column.
pub data Cells { id: Text, language: Text, term: Text, definition: Text, register: Text }

// `number` is the one that a spreadsheet shows beside the row.
pub data Row { number: Int, relation: Text, from: Cells, to: Cells }

const max_rows = 5000

const columns: List<Text> = [
  "relation",
  "from_id", "from_language", "from_term", "from_definition", "from_register",
  "to_id", "to_language", "to_term", "to_definition", "to_register",
]

pub fn read(text: Str) -> List<Row> {
  read_rows(text) catch csv.ParseError(e) { fail e.error() }
}

fn read_rows(text: Str) -> List<Row> {
  var reader = csv.reader(text, ',')
  if not reader.next() or reader.row_number != 1 {
    fail error.bad_request("row 1 has to name the columns", code: "no_header")
  }

  header = Header.read(reader.row)
  var rows = List<Row>()
  while reader.next() {
    (number, cells) = (reader.row_number, reader.row[..])
    if cells.all(cell => unicode.trim(cell).is_empty()) { continue }
    if cells.size != header.places.size {
      fail error.bad_request(
        "row {number} has {cells.size} cells, and the header has {header.places.size}",
        code: "wrong_cell_count",
      )
    }

    if rows.size == max_rows {
      fail error.new(413, "an import has up to {max_rows} rows of data", code: "too_many_rows")
    }

    rows.push(Row {
      number,
      relation: header.cell(cells, "relation"),
      from: header.side(cells, "from"),
      to: header.side(cells, "to"),
    })
  }

  rows
}

type Header { places: Map<Text, Int> }

fn Header.read(cells: [Text]) -> Header {
  var places = Map<Text, Int>()
  for place, cell in cells {
    name = unicode.trim(cell)
    if not columns.has(name) {
      fail error.bad_request("column {place + 1} has an unknown name", code: "unknown_column")
    }

    if places.has(name) {
      fail error.bad_request("column {place + 1} repeats a name", code: "repeated_column")
    }

    places[name] = place
  }

  Header { places }
}

fn Header.cell(self, cells: [Text], name: Str) -> Text {
  place = @places.get(name) else return ""
  unicode.trim(cells[place])
}

fn Header.side(self, cells: [Text], side: Str) -> Cells {
  Cells {
    id: @cell(cells, "{side}_id"),
    language: @cell(cells, "{side}_language"),
    term: @cell(cells, "{side}_term"),
    definition: @cell(cells, "{side}_definition"),
    register: @cell(cells, "{side}_register"),
  }
}

test "columns come in any order, cells are trimmed, and a missing column is empty" {
  (mark, ending) = (each("", "\u{feff}"), each("\n", "\r\n"))
  lines: List<Text> = [`"to_term", relation ,from_id`, "\" a, \"\"b\"\" \",\u{a0}equal\t,7"]
  empty = Cells { id: "", language: "", term: "", definition: "", register: "" }
  expect read("{mark}{lines.join(ending)}{each("", ending)}") == [
    Row {
      number: 2,
      relation: "equal",
      from: Cells { ..copy empty, id: "7" },
      to: Cells { ..copy empty, term: `a, "b"` },
    },
  ]
}

test "blank lines and empty rows are numbered, and a line break in a cell isn't" {
  rows = read("from_id,to_id\n\n1,\"a\nb\"\n,\n \n\"\", ,,\n,2\n\n")
  expect rows.map(row => row.number) == [3, 7]
  expect read("from_id,to_id").is_empty()
}

test "broken CSV and a bad header are refused" {
  text = each(
    "",
    "\nfrom_id\n1",
    "from_id,notes\n1,",
    "from_id,\n1,",
    "From_Id",
    "from_id,to_id, from_id",
    "from_id,to_id\n1,\"2",
    "from_id,to_id\n1,2\"",
    "from_id,to_id\n\"1\"1,2",
    "from_id,to_id\n1",
    "from_id,to_id\n1,2,3",
  )

  expect read(text) fails error.Error { status: 400, .. }
}

test "only rows of data count toward the limit" {
  full = "from_id,to_id\n" + "1,2\n,\n\n".repeat(5000)
  expect read(full).size == 5000
  expect read(full + "1,2") fails error.Error { status: 413, .. }
}

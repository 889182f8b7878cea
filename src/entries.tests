// The row's `to` side is these cells.
fn with_side(cells: Str, relation: Str = "equal") -> Entries {
  read("from_id,relation,to_id,to_language,to_term,to_definition,to_register\n1,{relation},{cells}")
}

test "a side with no id is worded as a new sense would be" {
  expect with_side(",PT-br, Dor  de Cabeça ,Uma dor,everyday").valid[0].to == :by_wording(Wording {
    language: "pt-br",
    term: "Dor  de Cabeça",
    term_key: "dor de cabeça",
    definition: "Uma dor",
    register: :everyday,
  })

  expect with_side(",zh,{"痛".repeat(200)},{"痛".repeat(1000)},clinical").faults.is_empty()
}

test "beside an id, the language, the term and the definition are optional, and the register is ignored" {
  expect with_side("7,,,\u{0},slang").valid[0].to
    == :by_id(Reference { id: 7, language: none, term_key: none, definition: none })
  expect with_side("7,EN,Crohn’s, Sore gut ,").valid[0].to
    == :by_id(Reference { id: 7, language: "en", term_key: "crohn's", definition: "Sore gut" })
}

test "a fault names the cell to correct" {
  cases: List<(Text, Text)> = [
    (",,,,", "to_language"),
    (",english,pain,Hurt,everyday", "to_language"),
    (",en,,Hurt,everyday", "to_term"),
    (",en,\u{200b},Hurt,everyday", "to_term"),
    (",en,{"x".repeat(201)},Hurt,everyday", "to_term"),
    (",en,pain,,everyday", "to_definition"),
    (",en,pain,\"Two\nlines\",everyday", "to_definition"),
    (",en,pain,{"x".repeat(1001)},everyday", "to_definition"),
    (",en,pain,Hurt,", "to_register"),
    (",en,pain,Hurt,slang", "to_register"),
    ("seven,en,pain,Hurt,everyday", "to_id"),
    ("99999999999999999999,,,,", "to_id"),
    ("7,english,,,", "to_language"),
    ("7,,a\u{0},,", "to_term"),
  ]

  for (cells, column) in cases {
    entries = with_side(cells)
    expect entries.valid.is_empty() and entries.faults.map(fault => fault.row) == [2]
    expect entries.faults[0].error.starts_with("{column} must be ")
  }

  expect with_side("7,,,,", relation: each("", "similar")).faults
    == [Fault { row: 2, error: "relation must be equal, broader or narrower" }]
}

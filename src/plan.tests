import ./links { Status }

fn worded(term: Str, definition: Str) -> Wording {
  Wording { language: "en", term, term_key: term.lower_ascii(), definition, register: :clinical }
}

// Senses 3 and 4 have one wording, and 5 is a retired twin of 1.
fn glossary() -> List<Stored> {
  [
    Stored { id: 1, wording: worded("cold", "An infection"), is_retired: false },
    Stored { id: 2, wording: worded("flu", "An infection"), is_retired: false },
    Stored { id: 3, wording: worded("rash", "Spots"), is_retired: false },
    Stored { id: 4, wording: worded("rash", "Spots"), is_retired: false },
    Stored { id: 5, wording: worded("cold", "An infection"), is_retired: true },
  ]
}

fn plan_of(rows: [Str], existing: [Link] = []) -> Plan {
  header = "from_id,relation,to_id,to_language,to_term,to_definition,to_register"
  make(entries.read("{header}\n{rows.join("\n")}"), glossary(), existing)
}

fn link(from_id: Int, relation: Relation, to_id: Int, status: Status) -> Link {
  Link { id: 1, from_id, to_id, relation, status, author_id: 1 }
}

test "a side with no id is a stored sense only if all of its wording is the same" {
  expect plan_of(["2,equal,,EN,cold,An infection,clinical"]).links[0].to == :stored(1)
  other = each(
    "en,Cold,An infection,clinical",
    "en,cold,an infection,clinical",
    "en,cold,An infection,everyday",
    "en-GB,cold,An infection,clinical",
  )

  plan = plan_of(["2,equal,,{other}", "1,equal,,{other}"])
  expect plan.senses.values() == [Origin { row: 2, side: :to }]
  expect plan.links.map(added => added.to is :new(_)) == [true, true]
}

test "an id names its sense, if what's beside it fits" {
  expect plan_of(["1,equal,4,EN,RASH,Other,slang"]).links[0].to == :stored(4)
  cases: List<(Text, Text)> = [
    ("9,,,,", "to_id must be a sense that exists"),
    ("5,,,,", "to_id must be a sense that exists"),
    ("4,de,rash,,", "to_language must be that of sense 4"),
    ("4,en,flu,,", "to_term must be that of sense 4"),
    (",en,rash,Spots,clinical", "to_id must say which sense"),
    (",en,cold,An infection,clinical", "both sides are the same sense"),
  ]

  for (cells, error) in cases {
    expect plan_of(["1,equal,{cells}"]).faults[0].error.starts_with(error)
  }
}

test "a link that has been made or rejected is skipped, from either end" {
  (same, other) =
    each(("1,broader,2,,,,", "1,narrower,2,,,,"), ("2,narrower,1,,,,", "2,broader,1,,,,"))

  live = link(1, :broader, 2, each(Status.pending, Status.approved))
  rejected = link(1, :broader, 2, :rejected)
  expect plan_of([same], [rejected, live]).skipped == [Skip { row: 2, reason: :duplicate }]
  expect plan_of([other], [live]).faults.size == 1
  expect plan_of([same], [rejected]).skipped == [Skip { row: 2, reason: :rejected }]
  expect plan_of([other], [rejected]).links.size == 1
  expect plan_of([same], [rejected, link(1, :equal, 2, :pending)]).faults.size == 1
  expect plan_of([same], [link(1, :broader, 2, :withdrawn)]).links.size == 1
}

test "a row sees what the earlier faultless rows added, and faults are in the sheet's order" {
  ache = ",en,ache,Pain,clinical"
  plan = plan_of([
    "9,equal,{ache}",
    "1,similar,{ache}",
    "1,broader,{ache}",
    "1,equal,{ache}",
    "1,broader,{ache}",
  ])

  expect plan.faults.map(fault => fault.row) == [2, 3, 5]
  expect plan.senses.values() == [Origin { row: 4, side: :to }]
  expect plan.skipped == [Skip { row: 6, reason: :duplicate }]
}

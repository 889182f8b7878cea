test "what older versions kept of an upload can be read" {
  before_corrections = `{"sound":{"id":1,"senses_added":2,"links_added":1,"skipped":[{"row":3,"reason":"duplicate"}],"found":[{"row":2,"side":"to","ids":[1]}]}}`
  :sound(summary) = json.decode<Outcome>(before_corrections) else panic("it was sound")
  expect summary.last_correction == 0 and summary.found[0].ids == [1]
}

test "what's kept of an upload stays in its released form" {
  kept = each(
    `{"sound":{"id":1,"senses_added":3,"links_added":2,"skipped":[{"row":3,"reason":"rejected"}],"found":[{"row":2,"side":"to","ids":[1],"later":[{"row":4,"side":"from"}]}],"last_correction":7}}`,
    `{"faulty":[{"row":2,"error":"relation must be equal, broader or narrower"}]}`,
  )

  expect json.encode(json.decode<Outcome>(kept)) == kept
}

import server/access_test { Customer }
import server/scenarios
import server/test_db
import ./scene { add_person, admin, enter_sense, propose, with_server }

with scenarios
with Keys, KeyChecks = scene.fake_keys()

fn set_up_team(name: Str) -> Customer {
  [reviewer, contributor, reader] = ["reviewer", "contributor", "reader"].map(role => {
    add_person("{name} the {role}", role)
  }) else panic("there are three roles")

  ids = ["en", "de", "fr", "es", "so", "uk"].map(
    language => enter_sense(contributor, language, name)
  )
  links = [1, 2, 3, 4].map(i => propose(contributor, ids[0], "equal", ids[i]).int_at("id"))
  _ = reviewer.post("/links/{links[0]}/approve", "")
  _ = reviewer.post("/links/{links[1]}/reject", "")
  _ = contributor.post("/links/{links[2]}/withdraw", "")
  _ = contributor.post("/senses/{ids[5]}/retire", "")
  _ = scene.correct_term(contributor, ids[4], "{name}s")
  row = "en,{name},Imported,clinical,equal,de,{name},Importiert,clinical"
  _ = scene.upload(contributor, scene.sheet_of([row]))
  _ = reader.get("/senses?after={reader.get("/senses?limit=1").text_at("next")}")
  _ = reader.get("/senses/{ids[0]}/translations?to=de")
  _ = reader.get("/translations?from=en&term={name}&to=de")

  hashes: Sql = """
    select unnest(array[encode(token_hash, 'hex'), encode(token_hash, 'base64')]) from account
    where token_hash is not null
    """

  Customer {
    people: [reviewer, contributor, reader],
    staff: [admin()],
    staff_only: ["/accounts/*"],
    refused: [(reader, "POST PUT PATCH DELETE /*")],
    never_changes: [([contributor], "select * from link where status in ('approved', 'rejected')")],
    never_sees: [([reviewer, contributor, reader, admin()], hashes)],
  }
}

// This finds each route by itself, including any that are added later. Everyone shares one
// glossary.
test "no route lets a role do more than it may" {
  set_time_limit(5m)
  access_test.run(with_server, set_up_team, [:shared("/*")], read_rows: test_db.rows)
}

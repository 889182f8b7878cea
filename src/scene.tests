// Helpers for the tests that run the real server beside an empty database.
import json
import keys { FakeKeys }
import sql
import unicode
import server/db { Schema }
import server/scenarios { Reply, TestClient, as_user }
import server/test_db
import ./database
import ./main as server

const admin_token: Str = "the admin's token for tests"

// The test database accepts any client, so its password is empty.
pub fn fake_keys() -> FakeKeys {
  FakeKeys.with_keys([("DATABASE_URL", "".bytes), ("ADMIN_TOKEN", admin_token.bytes)])
}

pub fn with_server(scene: fn()) { test_db.run(server.main, database.Migrations.steps, scene) }

pub fn with_token(name: Str, token: Str) -> TestClient {
  as_user(name).with_header("authorization", "Bearer {token}")
}

pub fn admin() -> TestClient { with_token("admin", admin_token) }

pub fn add_person(name: Str, role: Str) -> TestClient {
  body = json.object().put("name", name).put("role", role).finish()
  id = admin().post("/accounts", body).int_at("id")
  with_token(name, admin().post("/accounts/{id}/token", "").text_at("token"))
}

pub fn sense_body(language: Str, term: Str, register: Str = "clinical") -> Text {
  json.object()
    .put("language", language)
    .put("term", term)
    .put("register", register)
    .put("definition", "What {language} means by it")
    .finish()
}

pub fn enter_sense(
  author: TestClient,
  language: Str,
  term: Str,
  register: Str = "clinical",
) -> Int {
  author.post("/senses", sense_body(language, term, register)).int_at("id")
}

pub fn correct_term(caller: TestClient, id: Int, term: Str) -> Reply {
  caller.post("/senses/{id}/correct", json.object().put("term", term).finish())
}

pub fn propose(author: TestClient, from_id: Int, relation: Str, to_id: Int) -> Reply {
  body = json.object().put("from_id", from_id).put("to_id", to_id).put("relation", relation)
  author.post("/links", body.finish())
}

// Puts these rows under a header that names each side by its wording, and has no ids.
pub fn sheet_of(rows: [Str]) -> Text {
  from = "from_language,from_term,from_definition,from_register"
  "{from},relation,to_language,to_term,to_definition,to_register\n{rows.join("\n")}\n"
}

// Three senses and two links, from Ukrainian to Somali through English. Its last row repeats the
// one before, from the other end.
pub fn migraine_sheet() -> Text {
  sheet_of([
    `uk,мігрень,Напади головного болю,clinical,equal,en,migraine,"Throbbing, one-sided headache",clinical`,
    `EN,migraine,"Throbbing, one-sided headache",clinical,broader,so,madax xanuun,Any pain in the head,everyday`,
    `so,madax xanuun,Any pain in the head,everyday,narrower,en, migraine ,"Throbbing, one-sided headache",clinical`,
  ])
}

pub fn upload(author: TestClient, sheet: Str, is_dry_run: Bool = false) -> Reply {
  author.post(if is_dry_run { "/imports?dry_run=true" } else { "/imports" }, sheet, :text)
}

// Every character that has this Unicode property.
pub fn chars_that_are(property: Str) -> List<Char> {
  ranges = unicode.property_ranges(property) else panic("Unicode has that property")
  var found = List<Char>()
  for range in ranges.chunks(2) {
    for code in range[0]..=range[1] { found.push(Char(u32(code))) }
  }

  found
}

// Sends plain SQL to the scene's database. Returns "done", or else the refusal's words, which name
// the rule.
pub fn outcome(statement: sql.Statement) -> Text {
  with db.Pool = db.new_pool(), db.Db = test_db.of_scene() {
    changed = db.execute(statement) catch e {
      return "{e.detail()}".trim_prefix("it broke the rule ")
    }

    if changed > 0 { "done" } else { "no rows" }
  }
}
